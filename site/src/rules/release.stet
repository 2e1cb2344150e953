// What stands between a build and its release.
import ./builds { Build, Lineage, PlatformId }
import ./marks { is_after, is_in_reach, mark_of, overall_mark }
import ./reasons { doubt_of, reason_for }
import ./register { Bug, BugId, Register }

spec fn blocks(lineage: Lineage, bug: Bug, build: Build) -> Bool {
  bug.severity == :blocker and any platform in build.platforms {
    mark_of(lineage, bug.evidence, build.id, platform).is_open
  }
}

spec fn is_unverified(lineage: Lineage, bug: Bug, build: Build) -> Bool {
  bug.severity == :blocker and any platform in build.platforms {
    mark_of(lineage, bug.evidence, build.id, platform) != :verified
  }
}

// Whether the bug was never seen in the build's history, or a fix holds there.
spec fn is_accounted_for(lineage: Lineage, bug: Bug, build: Build) -> Bool {
  upstream = bug.evidence.sightings.filter(it => lineage.contains(build.id, it.build))
  upstream.is_empty() or any fix in bug.evidence.fixes {
    is_in_reach(lineage, fix, build.id)
      and every sighting in upstream { not is_after(lineage, bug.evidence, sighting.build, fix) }
  }
}

spec fn has_merely_passed(lineage: Lineage, bug: Bug, build: Build) -> Bool {
  bug.severity == :blocker
    and not is_unverified(lineage, bug, build)
    and not is_accounted_for(lineage, bug, build)
}

// The blockers that are seen or presumed present on any of the build's platforms.
pub fn blockers(lineage: Lineage, bugs: [Bug], build: Build) -> List<Bug> {
  claim result == bugs.filter(bug => blocks(lineage, bug, build))

  bugs.filter(
    bug => bug.severity == :blocker and overall_mark(lineage, bug.evidence, build).is_open
  )
}

// The blockers that aren't open on any platform, but are only presumed gone on some.
pub fn still_to_verify(lineage: Lineage, bugs: [Bug], build: Build) -> List<Bug> {
  claim result
    == bugs.filter(bug => is_unverified(lineage, bug, build) and not blocks(lineage, bug, build))

  bugs.filter(
    bug => bug.severity == :blocker
      and overall_mark(lineage, bug.evidence, build) is :presumed_fixed | :presumed_absent
  )
}

// The blockers that are verified on every platform, but may only have failed to show.
pub fn passed_with_no_fix(lineage: Lineage, bugs: [Bug], build: Build) -> List<Bug> {
  claim result == bugs.filter(bug => has_merely_passed(lineage, bug, build))

  bugs.filter(
    bug => bug.severity == :blocker
      and overall_mark(lineage, bug.evidence, build) == :verified
      and lacks_fix(lineage, bug, build)
  )
}

fn lacks_fix(lineage: Lineage, bug: Bug, build: Build) -> Bool {
  claim result != is_accounted_for(lineage, bug, build)

  bug.evidence.is_seen_by(lineage, build.id) and not bug.evidence.is_fixed_in(lineage, build.id)
}

// A blocker is in at most one of those three lists, and in none only if it's really been settled.
pub proof fn no_blocker_drops_out(lineage: Lineage, bugs: [Bug], build: Build, bug: Bug) {
  require bugs.has(bug) and bug.severity == :blocker

  claim if blockers(lineage, bugs, build) returns open
      and still_to_verify(lineage, bugs, build) returns presumed
      and passed_with_no_fix(lineage, bugs, build) returns unfixed {
    is_settled = not is_unverified(lineage, bug, build) and is_accounted_for(lineage, bug, build)
    [open.has(bug), presumed.has(bug), unfixed.has(bug), is_settled].count(it => it) == 1
  }
}

// Each holds the number of blockers that are in that state.
pub type Verdict = blocked(Int) | unproven(Int) | clear(with_no_fix: Int)

pub fn verdict(lineage: Lineage, bugs: [Bug], build: Build) -> Verdict {
  claim (result is :blocked(_)) == any bug in bugs { blocks(lineage, bug, build) }

  claim if result is :blocked(count) { count == bugs.count(bug => blocks(lineage, bug, build)) }
  claim if result is :unproven(count) {
    count == bugs.count(bug => is_unverified(lineage, bug, build))
  }

  claim if result is :clear(count) {
    count == bugs.count(bug => has_merely_passed(lineage, bug, build))
  }

  // Nobody is told that a build is clear on the strength of a presumption.
  claim (result is :clear(_)) == every bug in bugs {
    bug.severity != :blocker or every platform in build.platforms {
      mark_of(lineage, bug.evidence, build.id, platform) == :verified
    }
  }

  // Nor does a blocker that merely failed to show leave it reading as if that had been fixed.
  claim if result == :clear(0) {
    every bug in bugs {
      bug.severity != :blocker or is_accounted_for(lineage, bug, build)
    }
  }

  var open = 0, presumed = 0, unfixed = 0
  for at, bug in bugs {
    // Without this, the proof of the second count is a long search.
    invariant open + presumed == bugs[..at].count(it => is_unverified(lineage, it, build))

    if bug.severity != :blocker { continue }
    mark = overall_mark(lineage, bug.evidence, build)
    if mark.is_open {
      open += 1
    } else if mark != :verified {
      presumed += 1
    } else if lacks_fix(lineage, bug, build) {
      unfixed += 1
    }
  }

  if open > 0 {
    :blocked(open)
  } else if presumed > 0 {
    :unproven(presumed)
  } else {
    :clear(unfixed)
  }
}

// `points` is the doubt that it would settle, weighted by the bug's severity.
pub data Retest { bug: BugId, platform: PlatformId, points: Int }

pub fn points_of(lineage: Lineage, bug: Bug, build: Build, platform: PlatformId) -> Int {
  spec weight = match bug.severity {
    :blocker => 5
    :major => 2
    :minor => 1
  }

  claim result >= 0
  claim result == weight * doubt_of(reason_for(lineage, bug.evidence, build.id, platform))
  claim (result == 0) == (mark_of(lineage, bug.evidence, build.id, platform) is :seen | :verified)

  doubt_of(reason_for(lineage, bug.evidence, build.id, platform)) * Int(bug.severity.weight)
}

// Every retest that would settle some doubt about this build, with the most valuable first.
pub fn retests(lineage: Lineage, bugs: [Bug], build: Build) -> List<Retest> {
  claim every at in 1..result.size { result[at - 1].points >= result[at].points }
  claim every retest in result {
    retest.points > 0 and build.platforms.has(retest.platform) and any bug in bugs {
      bug.id == retest.bug and retest.points == points_of(lineage, bug, build, retest.platform)
    }
  }

  claim every bug in bugs {
    every platform in build.platforms {
      points_of(lineage, bug, build, platform) == 0
        or any retest in result { retest.bug == bug.id and retest.platform == platform }
    }
  }

  // No retest is there twice, unless a bug or a platform is.
  claim if bugs.all_distinct(bug => bug.id) and build.platforms.all_distinct(it => it) {
    result.all_distinct(retest => (retest.bug, retest.platform))
  }

  var found = List<Retest>()
  for bug in bugs {
    for platform in build.platforms {
      points = points_of(lineage, bug, build, platform)
      if points > 0 { found.push(Retest { bug: bug.id, platform, points }) }
    }
  }

  found.sort_by(retest => -retest.points)
  found
}

// A register never has a bug or a build's platform twice, so it never has a retest twice.
pub proof fn no_retest_is_listed_twice(register: Register, lineage: Lineage, build: Build) {
  require register.builds.has(build)

  claim if retests(lineage, register.bugs, build) returns listed {
    listed.all_distinct(retest => (retest.bug, retest.platform))
  }
}
