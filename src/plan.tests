import ./lasting { Streak }
import ./record { Outcome, Record }
import ./space { Meter }
import ./support/model { sides_of_changes, stays_listed }
import ./support/samples { Numbers, Stretch, Stretches, history_of }

// Each build takes one byte.
fn plan_for(
  history: History,
  budget: Size,
  streaks: Streaks = Streaks { usual: 3 },
  recent_count: RecentCount = 0,
  pins: [Pin] = [],
) -> Plan {
  var meter = Meter.new()
  for _ in history.builds {
    meter.begin_build()
    meter.add(1)
  }

  measured = Contents { space: meter.finish(), inside: history.builds.map(_ => Inside {}) }
  Plan.new(history, measured, pins, budget, streaks, recent_count)
}

// A record for each night, with one test on one platform. Night n has n source changes, and its
// outcome is none if the record lists another test in its place.
fn records_with(outcomes: [Outcome?]) -> List<Record> {
  List.filled_by(outcomes.size, night => {
    var tests = Map<Text, Outcome>()
    if outcomes[night] is some(listed) { tests["t"] = listed } else { tests["other"] = :skipped }
    Record { branch: "main", changes: night, platforms: Map.of_pairs([(Text("x86"), tests)]) }
  })
}

// A history in which every build passes, and is still on the disk.
fn steady(nights: Size) -> History {
  history_of(records_with(List.filled(nights, some(Outcome.passed))), List.filled(nights, true))
}

test "a linked build is kept, and the others are spaced around it" {
  pin = Pin { build: 1, reason: :linked("pin") }
  plan = plan_for(steady(8), 4, pins: [pin])
  expect plan.kept == [true, true, false, false, true, false, false, true]
  expect plan.reasons[1] == [Reason.linked("pin")]
}

type Budget = Int where 0 <= it <= 8
type Length = Int where 1 <= it <= 5
type Lengths = List<Length> where it.size <= 10

// Thins after every `period` nights, and returns which nights are left at the end.
fn thin_regularly(
  outcomes: [Outcome?],
  budget: Size,
  streak: Streak = 3,
  period: Length = 1,
) -> List<Bool> {
  records = records_with(outcomes)
  var is_present = List<Bool>()
  for night in 0..outcomes.size {
    is_present.push(true)
    if (night + 1) % period != 0 { continue }
    plan = plan_for(history_of(records[..night + 1], is_present), budget, Streaks { usual: streak })
    for at, build in plan.builds { is_present[build.changes] = plan.kept[at] }
  }

  is_present
}

// The results pass and fail by turns, in streaks of these lengths.
test "thinning every night never loses a side of a lasting change" (
  lengths: Lengths,
  budget: Budget,
) {
  var results = List<Outcome?>()
  for turn, length in lengths {
    results.grow_by(length, if turn % 2 == 0 { Outcome.passed } else { Outcome.failed })
  }

  is_present = thin_regularly(results, budget)

  var start = 0, last_lasting: (Int, Int)? = none
  for turn, length in lengths {
    if length >= 3 {
      if last_lasting is some((earlier_turn, end)) and (turn - earlier_turn) % 2 == 1 {
        expect is_present[end - 1]
          and is_present[end]
          and is_present[start - 1]
          and is_present[start]
      }

      last_lasting = (turn, start + length)
    }

    start += length
  }

  // Nor does the folder depend on how often it's thinned, for what has to stay.
  at_once = plan_for(history_of(records_with(results), List.filled(results.size, true)), 0)
  for night, is_protected in at_once.kept { expect is_present[night] or not is_protected }
}

type Idle = Int where 0 <= it <= 9

// The test is left out of some builds, skipped in some more, and then has one result for a while.
data Spell { missing: Idle, skipped: Idle, passed: Bool, length: Length }
type Spells = List<Spell> where it.size <= 6

fn outcomes_of(spells: [Spell]) -> List<Outcome?> {
  var outcomes = List<Outcome?>()
  for spell in spells {
    outcomes.grow_by(spell.missing, none)
    outcomes.grow_by(spell.skipped, Outcome.skipped)
    outcomes.grow_by(spell.length, if spell.passed { Outcome.passed } else { Outcome.failed })
  }

  outcomes
}

test "however often it's thinned, a test that stays listed loses no side of a lasting change" (
  spells: Spells,
  streak: Length,
  period: Length,
  budget: Budget,
) {
  outcomes = outcomes_of(spells)
  is_present = thin_regularly(outcomes, budget, streak, period)
  for (before, after) in sides_of_changes(outcomes, streak) {
    expect is_present[after]
    if stays_listed(outcomes[before..after], streak) { expect is_present[before] }
  }
}

test "a test that has settled and been dropped holds no build for being its last" (
  spells: Spells,
  streak: Length,
  last_spell: Spell,
  skipped: Idle,
) {
  // The last result goes on for long enough to have lasted, and to be beside no change.
  var outcomes = outcomes_of(spells + [last_spell])
  last_result = outcomes[outcomes.size - 1]
  outcomes.grow_by(streak, last_result)
  last_to_run = outcomes.size - 1
  outcomes.grow_by(skipped, Outcome.skipped)
  outcomes.grow_by(streak, none)
  expect not thin_regularly(outcomes, 0, streak)[last_to_run]
}

type Room = Int where 0 <= it <= 24

test "with several tests, platforms and branches, each thinning keeps what a plain model says" (
  stretches: Stretches,
  numbers: Numbers,
  period: Length,
  budget: Room,
) {
  records = samples.records_of(stretches)
  var is_present = List<Bool>()
  for night in 0..records.size {
    is_present.push(true)
    if (night + 1) % period != 0 { continue }
    so_far = records[..night + 1]
    plan = plan_for(history_of(so_far, is_present), budget, numbers.streaks())
    expected = model.reasons_to_stay(so_far, is_present, numbers)
    for at, build in plan.builds {
      built_on = samples.night_of(build.name)
      reasons = expected.filter(each_one => each_one.0 == built_on).map(each_one => each_one.1)
      expect Set.of(plan.reasons[at]) == Set.of(reasons)
      is_present[built_on] = plan.kept[at]
    }

    protected = Set.of(expected.map(each_one => each_one.0))
    expect protected.all(each_one => is_present[each_one])
    expect plan.kept.count(is_kept => is_kept) == max(protected.size, min(budget, plan.builds.size))
  }

  expect model.lost_sides(records, is_present, numbers) == []
}

// The copy counts as a night, so a test is dropped a night sooner, and a change that wavers may
// seem to begin later. Where it settles doesn't depend on that.
test "a copy that's replaced each night loses neither that night's build, nor a change's sides" (
  stretches: Stretches,
  numbers: Numbers,
  budget: Room,
  is_copy_first: Bool,
) {
  copy_name = if is_copy_first { "-latest" } else { "latest" }
  records =
    samples.records_of(stretches.map(stretch => Stretch { ..stretch, step: max(stretch.step, 1) }))

  var is_present = List<Bool>()
  for night, record in records {
    is_present.push(true)
    history = history_of(records[..night + 1], is_present, copy_name)
    plan = plan_for(history, budget, numbers.streaks())
    for at, build in plan.builds {
      if build.name != copy_name { is_present[samples.night_of(build.name)] = plan.kept[at] }
    }

    expect is_present[night] or record.platforms.is_empty()
  }

  for series in model.all_series(records) {
    streak = numbers.for_check(series.check)
    for sides in sides_of_changes(series.outcomes, streak).chunks(2) {
      (before, after) = sides[1]
      expect is_present[series.nights[after]]
      if stays_listed(series.tested_outcomes(before, after), max(streak - 1, 1)) {
        expect is_present[series.nights[before]]
      }
    }
  }
}

type FewRecent = Int where 0 <= it <= 8

test "each thinning keeps the recent builds that a plain model has room for, and protects the same" (
  stretches: Stretches,
  numbers: Numbers,
  period: Length,
  budget: Room,
  recent_count: FewRecent,
) {
  records = samples.records_of(stretches)
  var is_present = List<Bool>()
  for night in 0..records.size {
    is_present.push(true)
    if (night + 1) % period != 0 { continue }
    so_far = records[..night + 1]
    history = history_of(so_far, is_present)
    plan = plan_for(history, budget, numbers.streaks(), recent_count)
    expect plan.reasons == plan_for(history, budget, numbers.streaks()).reasons

    recent = model.recent_nights(so_far, is_present, recent_count)
    var staying = Set.of(model.reasons_to_stay(so_far, is_present, numbers).map(why => why.0))
    for wanted in recent {
      if staying.size < budget { staying.add(wanted) }
    }

    nights = plan.builds.map(build => samples.night_of(build.name))
    for at, built_on in nights { is_present[built_on] = plan.kept[at] }
    expect plan.recent.map(build => nights[build]) == recent
    expect staying.all(each_one => is_present[each_one])
    expect plan.recent_left_out() == recent.count(wanted => not staying.has(wanted))
    expect plan.kept.count(is_kept => is_kept) == max(staying.size, min(budget, plan.builds.size))
  }

  expect model.lost_sides(records, is_present, numbers) == []
}

test "each test protects what it would with --lasting set to its own number" (
  stretches: Stretches,
  numbers: Numbers,
  is_present: [Bool; 64],
) {
  records = samples.records_of(stretches)
  history = history_of(records, is_present)
  mixed = plan_for(history, 0, numbers.streaks())
  for series in model.all_series(records) {
    alike = plan_for(history, 0, Streaks { usual: numbers.for_check(series.check) })
    for at, reasons in mixed.reasons {
      expect reasons.filter(reason => reason.check() == series.check)
        == alike.reasons[at].filter(reason => reason.check() == series.check)
    }
  }
}

// A tree that's made by `cp -rs` has a link for each file.
test "a build may be named by a great many links" {
  pins = List.filled(400_000, Pin { build: 1, reason: :linked("pin") })
  expect plan_for(steady(4), 0, pins: pins).kept == [true, true, false, true]
}
