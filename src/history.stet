// What the records say, in a compact form: years of nightly builds hold millions of test results.
import ./layout
import ./record { ChangeCount, Outcome, Record }

// A position in `History.test_names`.
pub type TestId = u32

// One build's tests on one platform. A skipped test has no result, but it's still listed.
pub type Run {
  pub readonly platform: Text,
  pub readonly passed: List<TestId>,
  pub readonly failed: List<TestId>,
  pub readonly skipped: List<TestId>,
}
  // A test has at most one result.
  claim are_distinct(@passed)
    and are_distinct(@failed)
    and every id in @passed { not @failed.has(id) }

spec fn are_distinct(ids: [TestId]) -> Bool {
  every later in 0..ids.size {
    every earlier in 0..later { ids[earlier] != ids[later] }
  }
}

spec fn Run.tests_that(self, outcome: Outcome) -> [TestId] {
  match outcome {
    :passed => @passed
    :failed => @failed
    :skipped => @skipped
  }
}

// Whether the run has these outcomes, and no others.
spec fn Run.says(self, outcomes: Map<Text, Outcome>, test_names: [Text]) -> Bool {
  (every test_name, outcome in outcomes {
    any id in @tests_that(outcome) { id < test_names.size and test_names[id] == test_name }
  })
    and every outcome: Outcome {
      every id in @tests_that(outcome) {
        id < test_names.size and outcomes.get(test_names[id]) == outcome
      }
    }
}

pub type Build {
  pub readonly name: Text,
  pub readonly branch: Text,
  pub readonly changes: ChangeCount,
  pub readonly runs: List<Run>,
  name_key: List<u8>,
}
  // A platform has at most one run.
  claim every later in 0..@runs.size {
    every earlier in 0..later { @runs[earlier].platform != @runs[later].platform }
  }

// Whether the build has all that the record says, and no more.
spec fn Build.says(self, name: Str, record: Record, test_names: [Text]) -> Bool {
  @name == name
    and @branch == record.branch
    and @changes == record.changes
    and @runs.size == record.platforms.size
    and every at, entry in record.platforms.entry_list() {
      @runs[at].platform == entry.key and @runs[at].says(entry.value, test_names)
    }
}

// The order of builds in the source's history. Rebuilds of the same source go by name.
pub fn Build.order(self) -> (Str, Int, [u8], Str) { (@branch, @changes, @name_key, @name) }

pub fn Build.run_on(self, platform: Str) -> read Run? {
  @runs.first_where(run => run.platform == platform)
}

fn Run.has_results_of(self, other: Run) -> Bool {
  @passed.sorted() == other.passed.sorted()
    and @failed.sorted() == other.failed.sorted()
    and @skipped.sorted() == other.skipped.sorted()
}

// Whether two builds of one history have records that are `==`, without making those records again.
// The builds' own `==` won't do, since it goes by their names and the order of their tests too.
pub fn Build.has_record_of(self, other: Build) -> Bool {
  @changes == other.changes
    and @branch == other.branch
    and @runs.size == other.runs.size
    and @runs.all(run => other.run_on(run.platform) is some(same) and run.has_results_of(same))
}

fn Build.is_among(self, builds: [Build]) -> Bool {
  builds.any(other => other.name == @name and @has_record_of(other))
}

pub spec fn Build.is_on(self, branch: Str, platform: Str) -> Bool {
  @branch == branch and any run in @runs { run.platform == platform }
}

pub spec fn are_in_order(builds: [Build]) -> Bool {
  every later in 0..builds.size {
    every earlier in 0..later { builds[earlier].order() <= builds[later].order() }
  }
}

pub type History {
  pub readonly builds: List<Build>,  // the builds on the disk
  pub readonly gone: List<Build>,    // the others, whether `thin` removed them or someone else did
  pub readonly test_names: List<Text>,
}
  claim are_in_order(@builds)

// A record that reads back as this same build.
pub fn History.record_of(self, build: Build) -> Record {
  var platforms = Map<Text, Map<Text, Outcome>>()
  for run in build.runs {
    edit outcomes = platforms.get_or_insert(run.platform, Map())
    for id in run.passed { outcomes[@test_names[id]] = :passed }
    for id in run.failed { outcomes[@test_names[id]] = :failed }
    for id in run.skipped { outcomes[@test_names[id]] = :skipped }
  }

  Record { branch: build.branch, changes: build.changes, platforms }
}

// For each platform, the tests that any record lists on it, even as skipped.
pub fn History.tests_by_platform(self) -> Map<Text, Set<TestId>> {
  var by_platform = Map<Text, Set<TestId>>()
  for builds in [@builds[..], @gone[..]] {
    for build in builds {
      for run in build.runs {
        edit ids = by_platform.get_or_insert(run.platform, Set())
        ids.extend(run.passed)
        ids.extend(run.failed)
        ids.extend(run.skipped)
      }
    }
  }

  by_platform
}

// Gathers records, in any order, into a History.
pub type Collector {
  builds: List<Build> = [],
  gone: Set<Build> = Set(),
  test_ids: Map<Text, TestId> = Map(),
}
  claim are_positions(@test_ids)

spec fn are_positions(test_ids: Map<Text, TestId>) -> Bool {
  every at, entry in test_ids.entry_list() { entry.value == at }
}

pub fn Collector.new() -> Collector { Collector {} }

pub fn Collector.add(edit self, name: Str, record: Record) {
  claim @builds.last() is some(build)
    and @builds == old @builds + [build]
    and build.says(name, record, @test_ids.keys())
  claim (old @test_ids).keys().is_prefix_of(@test_ids.keys()) and identical(@gone, old @gone)

  build = @compact(name, record)
  @builds.push(build)
}

// Builds of the same name have to be added oldest first. A copy of a record only counts once.
pub fn Collector.add_gone(edit self, name: Str, record: Record) {
  claim any build: Build {
    build.says(name, record, @test_ids.keys()) and every other: Build {
      @gone.has(other) == (other == build or (old @gone).has(other))
    }
  }

  claim (old @test_ids).keys().is_prefix_of(@test_ids.keys()) and @builds == old @builds

  build = @compact(name, record)
  @gone.add(build)
}

fn Collector.compact(edit self, name: Str, record: Record) -> Build {
  claim result.says(name, record, @test_ids.keys())
  claim (old @test_ids).keys().is_prefix_of(@test_ids.keys())

  var runs = List<Run>()
  for platform, outcomes in record.platforms { runs.push(@compact_run(platform, outcomes)) }

  Build {
    name,
    branch: record.branch,
    changes: record.changes,
    runs,
    name_key: layout.sort_key(name),
  }
}

fn Collector.compact_run(edit self, platform: Str, outcomes: Map<Text, Outcome>) -> Run {
  claim result.platform == platform and result.says(outcomes, @test_ids.keys())
  claim (old @test_ids).keys().is_prefix_of(@test_ids.keys())

  var run = Run { platform, passed: [], failed: [], skipped: [] }
  for test_name, outcome in outcomes {
    invariant every as_listed: Outcome {
      every id in run.tests_that(as_listed) {
        id < @test_ids.size
          and outcomes.get(@test_ids.keys()[id]) == as_listed
          and not _rest.has(@test_ids.keys()[id])
      }
    }

    id = @id_for(test_name)
    match outcome {
      :passed => run.passed.push(id)
      :failed => run.failed.push(id)
      :skipped => run.skipped.push(id)
    }
  }

  run
}

fn Collector.id_for(edit self, test_name: Str) -> TestId {
  claim result < @test_ids.size and @test_ids.keys()[result] == test_name
  claim (old @test_ids).keys().is_prefix_of(@test_ids.keys())

  next_id = TestId(@test_ids.size)
  @test_ids.get_or_insert(test_name, next_id)
}

pub fn Collector.finish(take self) -> History {
  claim is_permutation(result.builds, (old self).builds)
    and result.test_names == (old self).test_ids.keys()

  // The record of a build that's gone is only left out if that same build counts already.
  claim every build in (old self).gone {
    result.gone.has(build) or build.is_among(result.gone) or build.is_among(result.builds)
  }

  // A build that was restored from a backup mustn't count twice. Few names are ever used again, so
  // looking them up first saves a search for each build.
  @builds.sort_by(build => build.order())
  var names = Set.of(@builds.map(build => build.name)), gone = List<Build>()
  for build in @gone {
    if names.has(build.name) and (build.is_among(@builds) or build.is_among(gone)) { continue }
    names.add(build.name)
    gone.push(build)
  }

  History { builds: @builds, gone, test_names: @test_ids.keys() }
}
