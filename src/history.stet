// What the records say, in a compact form: years of nightly builds hold millions of test results.
import ./record { ChangeCount, Record }

// A position in `History.test_names`.
pub type TestId = u32

// One build's tests on one platform. A skipped test has no result, but it's still listed.
pub data Run { platform: Text, passed: List<TestId>, failed: List<TestId>, skipped: List<TestId> }

pub data Build { name: Text, branch: Text, changes: ChangeCount, runs: List<Run> }

// The order of builds in the source's history. Rebuilds of the same source go by name.
pub fn Build.order(self) -> (Str, Int, Str) { (@branch, @changes, @name) }

pub fn Build.run_on(self, platform: Str) -> read Run? {
  @runs.first_where(run => run.platform == platform)
}

pub data History {
  builds: List<Build>,   // the builds on the disk, in `Build.order`
  removed: List<Build>,  // the builds that earlier runs removed
  test_names: List<Text>,
}

// Gathers records, in any order, into a History.
pub type Collector {
  builds: List<Build> = [],
  removed: Map<Text, Build> = Map(),
  test_ids: Map<Text, TestId> = Map(),
}

pub fn Collector.new() -> Collector { Collector {} }

pub fn Collector.add(edit self, name: Str, record: Record) {
  build = @compact(name, record)
  @builds.push(build)
}

// Replaces any earlier record of a removed build of this name.
pub fn Collector.add_removed(edit self, name: Str, record: Record) {
  build = @compact(name, record)
  @removed[name] = build
}

fn Collector.compact(edit self, name: Str, record: Record) -> Build {
  var runs = List<Run>()
  for platform, outcomes in record.platforms {
    var run = Run { platform, passed: [], failed: [], skipped: [] }
    for test_name, outcome in outcomes {
      next_id = TestId(@test_ids.size)
      id = @test_ids.get_or_insert(test_name, next_id)
      match outcome {
        :passed => run.passed.push(id)
        :failed => run.failed.push(id)
        :skipped => run.skipped.push(id)
      }
    }

    runs.push(run)
  }

  Build { name, branch: record.branch, changes: record.changes, runs }
}

pub fn Collector.finish(take self) -> History {
  // A build that was restored from a backup mustn't count twice.
  for build in @builds { _ = @removed.swap_remove(build.name) }
  @builds.sort_by(build => build.order())
  History { builds: @builds, removed: @removed.values(), test_names: @test_ids.keys() }
}
