import ./history { Collector }
import ./record { Outcome, Record }
import ./space { Meter }

// Night n has n source changes, and one test on one platform. Each build takes one byte.
fn plan_for(results: [Bool], is_present: [Bool], pins: [Pin], budget: Size) -> Plan {
  var collector = Collector.new(), meter = Meter.new(), inside = List<Inside>()
  for night, passed in results {
    outcome: Outcome = if passed { :passed } else { :failed }
    platforms = Map.of_pairs([(Text("x86"), Map.of_pairs([(Text("t"), outcome)]))])
    record = Record { branch: "main", changes: night, platforms }
    if is_present[night] {
      collector.add("{night}", record)
      meter.begin_build()
      meter.add(1)
      inside.push(Inside {})
    } else {
      collector.add_removed("{night}", record)
    }
  }

  Plan.new(collector.finish(), Contents { space: meter.finish(), inside }, pins, budget, 3)
}

test "a linked build is kept, and the others are spaced around it" {
  plan = plan_for([true; 8], [true; 8], [Pin { build: 1, link: "pin" }], 4)
  expect plan.kept == [true, true, false, false, true, false, false, true]
  expect plan.reasons[1] == [Reason.linked("pin")]
}

type Budget = Int where 0 <= it <= 8
type Length = Int where 1 <= it <= 5
type Lengths = List<Length> where it.size <= 10

// Thins after every night, and returns which nights are left at the end.
fn thin_nightly(results: [Bool], budget: Size) -> List<Bool> {
  var is_present = List<Bool>()
  for night in 0..results.size {
    is_present.push(true)
    plan = plan_for(results[..night + 1], is_present, [], budget)
    for at, build in plan.builds { is_present[build.changes] = plan.kept[at] }
  }

  is_present
}

// The results pass and fail by turns, in streaks of these lengths.
test "thinning every night never loses a side of a lasting change" (
  lengths: Lengths,
  budget: Budget,
) {
  var results = List<Bool>()
  for turn, length in lengths { results.grow_by(length, turn % 2 == 0) }
  is_present = thin_nightly(results, budget)

  var start = 0, last_lasting: (Int, Int)? = none
  for turn, length in lengths {
    if length >= 3 {
      if last_lasting is some((earlier_turn, end)) and (turn - earlier_turn) % 2 == 1 {
        expect is_present[end - 1]
          and is_present[end]
          and is_present[start - 1]
          and is_present[start]
      }

      last_lasting = (turn, start + length)
    }

    start += length
  }

  // Nor does the folder depend on how often it's thinned, for what has to stay.
  at_once = plan_for(results, List.filled(results.size, true), [], 0)
  for night, is_protected in at_once.kept { expect is_present[night] or not is_protected }
}
