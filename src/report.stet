// Shows which builds stay and why, the gaps that are left, and what each test costs.
import printf
import unicode
import ./costs { Cost }
import ./layout
import ./listing { Listing }
import ./plan { Plan }
import ./protection { Reason }
import ./space { Selection }
import ./timelines { Timeline }

const max_reasons_shown = 2
const bar_columns = 24

pub fn size_text(bytes: Int) -> Text { printf.format_size(bytes, :binary) }

fn describe(reason: Reason) -> Text {
  match reason {
    :linked(link) => "linked by {link}"
    :holds_links(folder) => "holds the links folder {folder}"
    :mounted(mount_point) => "has a mount at {mount_point}"
    :before_break(check) => "before {check.test_name} broke on {check.platform}"
    :after_break(check) => "after {check.test_name} broke on {check.platform}"
    :before_fix(check) => "before {check.test_name} was fixed on {check.platform}"
    :after_fix(check) => "after {check.test_name} was fixed on {check.platform}"
    :unsettled(check) => "{check.test_name} is unsettled on {check.platform}"
    :last_to_run(check) => "last to run {check.test_name} on {check.platform}"
    :oldest(platform) => "oldest on {platform}"
    :newest(platform) => "newest on {platform}"
  }
}

fn describe_all(reasons: [Reason]) -> Text {
  distinct = Set.of(reasons.map(reason => describe(reason))).keys()
  shown = distinct.first_items(max_reasons_shown).join("; ")
  if distinct.size > max_reasons_shown {
    "{shown}; and {distinct.size - max_reasons_shown} more"
  } else {
    shown
  }
}

fn builds_table(plan: Plan) -> Text {
  var rows: List<List<Text>> = [["", "build", "branch", "changes", "size", "why"]]
  recent = Set.of(plan.recent)
  for at, build in plan.builds {
    reasons = plan.reasons[at]
    var row: List<Text> = [
      if plan.kept[at] { "keep" } else { "remove" },
      build.name,
      build.branch,
      "{build.changes}",
      size_text(plan.space.bytes_of(at)),
    ]
    if plan.kept[at] {
      row.push(
        if not reasons.is_empty() {
          describe_all(reasons)
        } else if recent.has(at) {
          "recent"
        } else {
          "spacing"
        }
      )
    }

    rows.push(row)
  }

  unicode.format_table(rows, [:left, :left, :left, :right, :right])
}

// A bar of `full_bar` changes takes all of its columns.
fn gaps_table(plan: Plan, timeline: Timeline, full_bar: Int) -> Text {
  proved require plan.timelines.has(timeline)

  title = printf.replace_control_chars("{timeline.branch} on {timeline.platform}")
  gaps = plan.gaps_on(timeline)
  if gaps.is_empty() { return "{title}: one build, so no gaps\n" }

  largest = timelines.largest(gaps).with_noun("change", "changes")
  before = timelines.largest(plan.gaps_before(timeline))
  rows = gaps.map(gap => {
    var row: List<Text> = [
      "",
      plan.builds[gap.from].name,
      "..",
      plan.builds[gap.to].name,
      "{gap.changes}",
    ]
    if gap.changes > 0 {
      row.push("#".repeat(gap.changes.ceil_div(full_bar.ceil_div(bar_columns))))
    }

    row
  })

  "{title}: the largest gap is {largest} (it was {before})\n"
    + unicode.format_table(rows, [:left, :left, :left, :left, :right])
}

fn totals(plan: Plan) -> Text {
  all_bytes = Selection.of(plan.space, List.filled(plan.builds.size, true)).bytes
  kept_bytes = plan.kept_bytes()
  kept = plan.kept.count(is_kept => is_kept)
  protected = plan.reasons.count(reasons => not reasons.is_empty())
  "To keep: {kept.with_noun("build", "builds")} ({protected} protected), {size_text(kept_bytes)} of the {size_text(plan.budget)} budget.\n"
    + "To remove: {(plan.builds.size - kept).with_noun("build", "builds")}, {size_text(all_bytes - kept_bytes)}.\n"
}

fn left_alone(folders: [Text], having: Str) -> Text {
  if folders.is_empty() { return "" }
  "Left alone, with {having} build.json: {printf.replace_control_chars(folders.join(", "))}\n"
}

pub fn text(plan: Plan, folders: Listing) -> Text {
  var sections = List<Text>()
  if not plan.builds.is_empty() { sections.push(builds_table(plan)) }

  full_bar = plan.timelines.map(timeline => timeline.largest_gap(plan.kept)).max() else 0
  for timeline in plan.timelines { sections.push(gaps_table(plan, timeline, full_bar)) }

  sections.push(
    totals(plan)
      + left_alone(folders.others, "no")
      + left_alone(folders.incomplete.keys(), "an incomplete")
  )
  sections.join("\n")
}

// What a run of `thin` did, to go after its plan. `archived_bytes` is none if it couldn't be read.
pub fn outcome(removed: Int, archived_bytes: Int?) -> Text {
  var text = "Removed {removed.with_noun("build", "builds")}.\n"
  if archived_bytes is some(bytes) and bytes > 0 {
    text.add("The records in {layout.archive} take {size_text(bytes)}, on top of the budget.\n")
  }

  text
}

fn costs_table(costs: [Cost]) -> Text {
  if costs.is_empty() { return "No test holds a build.\n" }

  var rows: List<List<Text>> = [
    ["test", "platform", "lasting", "flips", "lasted", "holds", "alone", "size"],
  ]
  for Cost { check, streak, changes, holds, alone, bytes } in costs {
    rows.push([
      check.test_name,
      check.platform,
      "{streak}",
      "{changes.flips}",
      "{changes.lasted}",
      "{holds}",
      "{alone}",
      size_text(bytes),
    ])
  }

  unicode.format_table(rows, [:left, :left, :right, :right, :right, :right, :right, :right])
}

pub fn costs_text(plan: Plan, costs: [Cost]) -> Text {
  protected = Selection.of(plan.space, plan.protected())
  count = protected.kept.count(is_protected => is_protected).with_noun("build", "builds")
  "{costs_table(costs)}\nProtected: {count}, {size_text(protected.bytes)}.\n"
}
