// Carries out a plan. Removing and remembering take turns, in an order that lets a run be cut short
// anywhere, or find the disk full, without losing a result or bringing back a corrected one.
import io
import ./memory
import ./plan { Plan }
import ./removal
import ./survey { Survey }

// `removed` counts the builds that are wholly gone, and `problems` says what couldn't be done.
pub data Tally { removed: Int, problems: List<Text> }

// `found` is what the plan was made from.
pub fn carry_out(top: io.Folder, plan: Plan, found: Survey) -> Tally {
  // 1. The copies come first, in case the removals are cut short.
  var backlog = memory.update(top, found, plan.kept)

  // 2. A build whose copy is still out of date isn't hidden, since that copy would then count.
  var progress = removal.hide_unkept(top, plan, found, backlog.stale)

  // 3. A good copy is only deleted once its build is hidden, so that one that can't be hidden is
  // still remembered. But it has to go before the record reaches the archive, since a record
  // that's in both places is how a restored build is known.
  memory.forget_hidden(top, found, progress.hidden, edit backlog)

  // 4. Erasing the hidden builds frees their space, and moves their records to the archive.
  removal.finish(top, edit progress)

  // 5. So there may now be room for what couldn't be remembered before.
  unremembered = memory.retry(top, found, backlog)
  Tally { removed: progress.removed, problems: progress.problems + unremembered }
}
