// Evens out the gaps. The cheapest way to meet a limit of 60 may cut 61 changes into 60 and 1, but
// 30 and 31 is of more use to someone hunting a fault, and usually costs about the same.
import ./timelines { Stop, Timeline }

// Where a build is: a timeline, and a position among its stops.
data Place { timeline: Size, at: Size }

// The stops between a kept build's two kept neighbors, with those neighbors at the ends.
fn stretch_around(stops: [Stop], at: Size, kept: [Bool]) -> [Stop] {
  from =
    stops[..at].find_last_where(stop => kept[stop.build]) else panic("a timeline's ends are kept")
  ahead =
    stops[at + 1..].find_where(stop => kept[stop.build]) else panic("a timeline's ends are kept")
  stops[from..at + ahead + 2]
}

// The larger of the two gaps that a build at this count of changes leaves in the stretch.
fn larger_gap(stretch: [Stop], changes: Int) -> Int {
  max(changes - stretch[0].changes, stretch[stretch.size - 1].changes - changes)
}

// How much moving between two counts of changes narrows the larger gaps, or none if it widens one.
fn narrowing(stretches: [[Stop]], from: Int, to: Int) -> i128? {
  gains = stretches.map(stretch => larger_gap(stretch, from) - larger_gap(stretch, to))
  if gains.all(gain => gain >= 0) { gains.sum(gain => i128(gain)) } else { none }
}

// Returns the best build to keep in place of this one, if one is better on some platform, no worse
// on any, and costs at most `max_cost`.
fn replacement(
  build: Size,
  timelines: [Timeline],
  places: [List<Place>],
  kept: [Bool],
  costs: [Int],
  max_cost: Int,
) -> Size? {
  first = try places[build].first()
  changes = timelines[first.timeline].stops[first.at].changes
  stretches =
    places[build].map(place => stretch_around(timelines[place.timeline].stops, place.at, kept))
  var best: Size? = none, best_gain: i128 = 0
  for stop in stretches[0] {
    if kept[stop.build] or costs[stop.build] > max_cost { continue }
    has_same_platforms =
      places[build].all(place => places[stop.build].any(other => other.timeline == place.timeline))
    if has_same_platforms
        and narrowing(stretches, changes, stop.changes) is some(gain)
        and gain > best_gain {
      (best, best_gain) = (stop.build, gain)
    }
  }

  best
}

// Swaps kept builds for better placed ones, adding at most `spare_bytes` to the total of their
// costs. It ends because each swap lowers the sum of the gaps' squares.
pub fn even_out(
  edit kept: [Bool],
  timelines: [Timeline],
  required: [Bool],
  costs: [Int],
  spare_bytes: Int,
) {
  claim every build in 0..min(kept.size, required.size) {
    if required[build] and (old kept)[build] { kept[build] }
  }

  var places = List.filled(kept.size, List<Place>())
  for timeline, Timeline { stops, .. } in timelines {
    for at, stop in stops { places[stop.build].push(Place { timeline, at }) }
  }

  var spare = spare_bytes, has_moved = true
  while has_moved {
    has_moved = false
    for build in 0..kept.size {
      if required[build] or not kept[build] { continue }
      better =
        replacement(build, timelines, places, kept, costs, costs[build] + spare) else continue
      (kept[build], kept[better]) = (false, true)
      spare += costs[build] - costs[better]
      has_moved = true
    }
  }
}
