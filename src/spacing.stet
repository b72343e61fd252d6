// Finds the cheapest builds to keep so that no gap is over a limit.
//
// It goes through the builds in order, and follows the routes that keep or skip each one. All that
// matters about a route is what it has cost and how soon each timeline needs its next build, so
// most routes are beaten by another and can be dropped.
import graph { UnionFind }
import ./timelines { Stop, Timeline }

// The exact problem is as hard as set cover, so only this many routes go on from each kept build.
// One is enough where the builds all have the same platforms, and then the answer is exact.
const routes_per_build = 24

// `due` has, for each timeline, the latest build that can be the next one kept on it.
data Route { cost: Int, due: List<Size>, last: Size? }

// A build that a route keeps, and its pick before that. The routes share these chains of picks.
data Pick { build: Size, previous: Size? }

// Keeping a build puts off the next one that's due on a timeline.
data Renewal { timeline: Size, due: Size }

// Timelines that share no build can be solved apart, which keeps the routes few.
fn clusters(timelines: [Timeline]) -> List<List<Timeline>> {
  var joined = UnionFind.new(), first_timeline_of = Map<Size, Size>()
  for at, timeline in timelines {
    for stop in timeline.stops {
      _ = joined.union(at, first_timeline_of.get_or_insert(stop.build, at))
    }
  }

  var by_root = Map<Size, List<Timeline>>()
  for at, timeline in timelines { by_root.get_or_insert(joined.find(at), []).push(timeline) }
  by_root.values()
}

// The latest stop that can be the next one kept after `from`. Every build of the next newer source
// is in reach, whatever the limit, since nothing can narrow that gap.
fn last_in_reach(stops: [Stop], from: Stop, limit: Int) -> Stop {
  newer = stops.get(stops.partition_point(stop => stop.changes <= from.changes))
  reach = if newer is some(next) { max(limit, next.changes - from.changes) } else { limit }
  stops[stops.partition_point(stop => stop.changes - from.changes <= reach) - 1]
}

// Returns each build of the cluster, in order, with what keeping it renews.
fn renewals(cluster: [Timeline], limit: Int, never_due: Size) -> List<(Size, List<Renewal>)> {
  var by_build = Map<Size, List<Renewal>>()
  for timeline, Timeline { stops, .. } in cluster {
    for at, stop in stops {
      due = if at + 1 == stops.size { never_due } else { last_in_reach(stops, stop, limit).build }
      by_build.get_or_insert(stop.build, []).push(Renewal { timeline, due })
    }
  }

  by_build.map((build, renewed) => (build, renewed)).sorted_by(((build, _)) => build)
}

fn is_no_sooner(due: [Size], other: [Size]) -> Bool {
  for at, build in due {
    if build < other[at] { return false }
  }

  true
}

// Returns the best routes that go on by keeping a build. Both lists of routes are cheapest first.
fn keeping(
  routes: [Route],
  build: Size,
  cost: Int,
  renewed: [Renewal],
  edit picks: List<Pick>,
) -> List<Route> {
  var extended = List<Route>(), due = List<Size>()
  for route in routes {
    due.clear()
    due.extend(route.due)
    for renewal in renewed { due[renewal.timeline] = renewal.due }
    if extended.any(cheaper => is_no_sooner(cheaper.due, due)) { continue }

    extended.push(Route { cost: route.cost + cost, due, last: picks.size })
    picks.push(Pick { build, previous: route.last })
    if extended.size == routes_per_build { break }
  }

  extended
}

fn keep_cheapest_route(edit kept: [Bool], cluster: [Timeline], costs: [Int], limit: Int) {
  var picks = List<Pick>()
  var routes: List<Route> = [
    Route { cost: 0, due: cluster.map(timeline => timeline.stops[0].build), last: none },
  ]
  for (build, renewed) in renewals(cluster, limit, kept.size) {
    extended = keeping(routes, build, costs[build], renewed, edit picks)

    // The routes that are left are those that can skip this build, and aren't beaten by keeping it.
    routes.retain(
      route => not kept[build]
        and not route.due.has(build)
        and not extended.any(
          other => other.cost <= route.cost and is_no_sooner(other.due, route.due)
        )
    )
    for route in take extended {
      routes.insert(routes.partition_point(other => other.cost < route.cost), route)
    }
  }

  var next = routes[0].last
  while next is some(at) {
    kept[picks[at].build] = true
    next = picks[at].previous
  }
}

// Returns which builds to keep: the required ones, each timeline's ends, and enough others that
// each gap is within the limit or has no build that would narrow it.
pub fn cheapest_within(
  limit: Int,
  timelines: [Timeline],
  required: [Bool],
  costs: [Int],
) -> List<Bool> {
  claim result.size == required.size
  claim every build in 0..required.size {
    if required[build] { result[build] }
  }

  var kept = copy required
  for cluster in clusters(timelines) { keep_cheapest_route(edit kept, cluster, costs, limit) }
  kept
}
