// Which build to check next, for the whole game and for one bug.
import ./builds { BuildId, Lineage, PlatformId }
import ./evidence { Evidence, Report, ReportId }
import ./lines { current_builds, open_candidates }
import ./reasons { Doubt, doubt_of, reason_for }
import ./register { Bug }
import ./release

// A build to install on one platform, with the retests that are waiting there.
pub data Session { build: BuildId, platform: PlatformId, retests: List<release.Retest> }

pub fn Session.points(self) -> Int { @retests.sum(retest => retest.points) }

// The current build and platform that have the most doubt. Open candidates go first, and what has
// shipped goes last.
pub fn next_session(lineage: Lineage, retired: [Text], bugs: [Bug]) -> Session? {
  var sessions = List<Session>()
  for build in current_builds(lineage, retired) {
    waiting = release.retests(lineage, bugs, build)
    for platform in build.platforms {
      retests = waiting.filter(retest => retest.platform == platform)
      if not retests.is_empty() {
        sessions.push(Session { build: build.id, platform, retests })
      }
    }
  }

  candidates = open_candidates(lineage, retired).map(build => build.id)
  shipped = lineage.builds.filter(build => build.stage == :shipped).map(build => build.id)
  sessions.min_by(it => (not candidates.has(it.build), shipped.has(it.build), -it.points()))
}

// `informs` is how many builds it's sure to make less doubtful, including its own.
pub data Check { build: BuildId, platform: PlatformId, points: Int, informs: Int }

// From here up, a mark is little more than a guess.
const serious_doubt = 3

// Tries both outcomes of each retest of a bug, and picks the one whose less useful outcome settles
// the most. Along a stretch of unknown builds, that's a binary search. Serious doubt on a platform
// where the bug is known to show itself comes first, and a tie goes to the newer build.
pub fn next_check(lineage: Lineage, retired: [Text], evidence: Evidence) -> Check? {
  current = current_builds(lineage, retired).map(build => build.id)
  platforms = Set.of(lineage.builds.flat_map(build => build.platforms)).into_list()
  sighted = platforms.filter(platform => evidence.sightings.any(it => it.platform == platform))
  best_check(lineage, evidence, current, sighted, serious_doubt)
    else best_check(lineage, evidence, current, platforms, 1)
}

fn best_check(
  lineage: Lineage,
  evidence: Evidence,
  current: [BuildId],
  platforms: [PlatformId],
  least_doubt: Doubt,
) -> Check? {
  var best: Check? = none
  for platform in platforms {
    doubts = doubts_on(lineage, evidence, platform, current)
    for build in worth_trying(doubts.filter(it => it.doubt >= least_doubt), current) {
      check = try_out(lineage, evidence, build, platform, doubts)
      if check.points > (best?.points else 0) { best = check }
    }
  }

  best
}

const most_tries = 16

// Trying every build of a long history takes seconds, so this takes the current ones and an even
// spread of the rest, with the newest first. The spread gets finer as retests narrow the search.
fn worth_trying(doubts: [InDoubt], current: [BuildId]) -> List<BuildId> {
  stride = doubts.size.ceil_div(most_tries)

  // The spread may fall wholly on builds that are worth nothing, so this one is tried too.
  newest_of_worth = doubts.last_where(it => it.weight > 0)?.build

  var builds = List<BuildId>()
  for at, it in doubts.reversed() {
    if at % stride == 0 or current.has(it.build) or it.build == newest_of_worth {
      builds.push(it.build)
    }
  }

  builds
}

data InDoubt { build: BuildId, doubt: Doubt, weight: Int }

fn doubts_on(
  lineage: Lineage,
  evidence: Evidence,
  platform: PlatformId,
  current: [BuildId],
) -> List<InDoubt> {
  lineage.builds
    .filter(build => build.platforms.has(platform))
    .map(build => InDoubt {
      build: build.id,
      doubt: doubt_of(reason_for(lineage, evidence, build.id, platform)),
      weight: weight_of(lineage, evidence, build.id, current),
    })
    .filter(it => it.doubt > 0)
}

// Doubt matters most in a build that someone may ship, and not at all in one that a fix has
// replaced.
fn weight_of(lineage: Lineage, evidence: Evidence, build: BuildId, current: [BuildId]) -> Int {
  if current.has(build) { return 3 }
  if evidence.fixes.any(fix => fix.was_made_after(lineage, build)) { 0 } else { 1 }
}

fn try_out(
  lineage: Lineage,
  evidence: Evidence,
  build: BuildId,
  platform: PlatformId,
  doubts: [InDoubt],
) -> Check {
  report = Report { id: ReportId(Int.max_value()), build, platform, at: Moment.from_ms(0) }
  pass = Report { ..report, had: evidence.sightings.map(it => it.origin) }
  if_passed = Evidence { ..evidence, passes: evidence.passes + [pass] }
  if_seen = Evidence { ..evidence, sightings: evidence.sightings + [report] }
  (pass_points, pass_informs) = settled(lineage, if_passed, platform, doubts)
  (seen_points, seen_informs) = settled(lineage, if_seen, platform, doubts)
  Check {
    build,
    platform,
    points: min(pass_points, seen_points),
    informs: min(pass_informs, seen_informs),
  }
}

// Returns how much of `doubts` this evidence takes away, and from how many builds.
fn settled(
  lineage: Lineage,
  evidence: Evidence,
  platform: PlatformId,
  doubts: [InDoubt],
) -> (Int, Int) {
  var points = 0, builds = 0
  for before in doubts {
    if before.weight == 0 { continue }
    drop = before.doubt - doubt_of(reason_for(lineage, evidence, before.build, platform))
    if drop > 0 {
      points += drop * before.weight
      builds += 1
    }
  }

  (points, builds)
}
