// Works out where a bug stands in each build. The claims here are the brief's three rules.
import ./builds { Build, BuildId, Lineage, PlatformId }
import ./evidence { Evidence, Fix, Report }

// These run from the worst news to the best.
pub table Mark     | label: Str         | is_open: Bool {
  seen             | "Seen"             | true
  presumed_present | "Presumed present" | true
  presumed_fixed   | "Presumed fixed"   | false
  presumed_absent  | "Presumed absent"  | false
  verified         | "Verified"         | false
}

// The other claims say "open" by that column, so this holds it to its meaning.
claim every mark: Mark { mark.is_open == (mark is :seen | :presumed_present) }

// One notice's own build, that build's descendants, and the builds that it names as copies.
pub spec fn is_in_reach(lineage: Lineage, fix: Fix, build: BuildId) -> Bool {
  lineage.contains(build, fix.build) or any copied in fix.copies { copied == build }
}

// Whether a build has this fix, or a copy of it, in its history. That takes in the descendants of a
// copy, where the fix doesn't count, so a sighting there is held against the fix too. The copy may
// be on any notice that names the same first build.
pub spec fn is_after(lineage: Lineage, evidence: Evidence, build: BuildId, fix: Fix) -> Bool {
  lineage.contains(build, fix.build) or any notice in evidence.fixes {
    notice.build == fix.build and any copied in notice.copies { lineage.contains(build, copied) }
  }
}

// Whether `passed` has no fix or sighting in its history, is related to `build`, and has every
// ancestor of `build` at which the bug could have come in.
spec fn clears(lineage: Lineage, evidence: Evidence, passed: BuildId, build: BuildId) -> Bool {
  opaque

  (every fix in evidence.fixes { not is_after(lineage, evidence, passed, fix) })
    and (every sighting in evidence.sightings { not lineage.contains(passed, sighting.build) })
    and if evidence.sightings.is_empty() {
      lineage.contains(passed, build)
    } else {
      (any it in lineage.builds {
        lineage.contains(build, it.id) and lineage.contains(passed, it.id)
      })
        and every it in lineage.builds {
          every sighting in evidence.sightings {
            if lineage.contains(build, it.id) and lineage.contains(sighting.build, it.id) {
              lineage.contains(passed, it.id)
            }
          }
        }
    }
}

pub fn mark_of(lineage: Lineage, evidence: Evidence, build: BuildId, platform: PlatformId) -> Mark {
  spec upstream = evidence.sightings.filter(it => lineage.contains(build, it.build))
  spec in_reach = evidence.fixes.filter(fix => is_in_reach(lineage, fix, build))
  spec passes = evidence.passes.filter(it => it.build == build and it.platform == platform)

  claim (result == :seen) == any sighting in evidence.sightings {
    sighting.build == build and sighting.platform == platform
  }

  // A fix counts where it reaches, unless the bug has been seen after it.
  claim every fix in in_reach {
    if every sighting in upstream { not is_after(lineage, evidence, sighting.build, fix) } {
      result == :seen or result == if passes.is_empty() { :presumed_fixed } else { :verified }
    }
  }

  // And it counts nowhere else. It takes one fix that reaches here, and has never been seen to fail
  // on the way. So a merge of two lines, each with a fix that failed, isn't fixed.
  claim if result == :presumed_fixed {
    any fix in in_reach {
      every sighting in upstream { not is_after(lineage, evidence, sighting.build, fix) }
    }
  }

  // Only a pass of this very build, on this very platform, verifies it.
  claim if result == :verified { not passes.is_empty() }

  // And it does so just if it was logged with every sighting upstream, or there's such a fix.
  claim (result == :verified)
    == (result != :seen and any pass in passes {
      (every sighting in upstream { pass.had.has(sighting.origin) }) or any fix in in_reach {
        every sighting in upstream { not is_after(lineage, evidence, sighting.build, fix) }
      }
    })

  // A sighting leaves the bug open until there's a newer fix or a newer pass.
  claim every sighting in upstream {
    if (every fix in in_reach { is_after(lineage, evidence, sighting.build, fix) })
        and (every pass in passes { not pass.had.has(sighting.origin) }) {
      result.is_open
    }
  }

  // A bug is never presumed away in a build that descends from a sighting, or with no pass to go
  // on.
  claim if result == :presumed_absent {
    upstream.is_empty() and any pass in evidence.passes { pass.platform == platform }
  }

  // Where nothing else marks it, it's presumed absent just if such a pass clears it.
  claim if result is :presumed_absent | :presumed_present {
    (result == :presumed_absent)
      == (upstream.is_empty() and any pass in evidence.passes {
        pass.platform == platform and clears(lineage, evidence, pass.build, build)
      })
  }

  proof is_fixed_by_one_notice(lineage, evidence, build)
  if evidence.sightings.any(it => it.is_of(build, platform)) { return :seen }
  if evidence.passes.any(it => it.is_of(build, platform) and evidence.is_up_to_date(lineage, it)) {
    return :verified
  }

  if evidence.is_fixed_in(lineage, build) { return :presumed_fixed }
  if evidence.passes.any(it => it.platform == platform and evidence.rules_out(lineage, it, build)) {
    return :presumed_absent
  }

  :presumed_present
}

// The code goes by a fix's first build, and the claims by a notice that reaches `build`. Without
// this, finding that they agree is a long search.
proof fn is_fixed_by_one_notice(lineage: Lineage, evidence: Evidence, build: BuildId) {
  claim evidence.is_fixed_in(lineage, build) == any fix in evidence.fixes {
    is_in_reach(lineage, fix, build) and every sighting in evidence.sightings {
      not (lineage.contains(build, sighting.build)
        and is_after(lineage, evidence, sighting.build, fix))
    }
  }
}

// Whether a pass has failed to verify its build on its platform.
pub fn is_outweighed(lineage: Lineage, evidence: Evidence, pass: Report) -> Bool {
  // Only a sighting can do that. It's in the same place, or upstream and newer than the pass.
  claim if result and evidence.passes.has(pass) {
    any sighting in evidence.sightings {
      sighting.is_of(pass.build, pass.platform)
        or lineage.contains(pass.build, sighting.build) and not pass.had.has(sighting.origin)
    }
  }

  mark_of(lineage, evidence, pass.build, pass.platform) != :verified
}

spec fn is_worse(mark: Mark, than: Mark) -> Bool {
  match mark {
    :seen => than != :seen
    :presumed_present => than is :presumed_fixed | :presumed_absent | :verified
    :presumed_fixed => than is :presumed_absent | :verified
    :presumed_absent => than == :verified
    :verified => false
  }
}

// A build as a whole gets the worst of its platforms' marks.
pub fn overall_mark(lineage: Lineage, evidence: Evidence, build: Build) -> Mark {
  claim (result == :verified) == every platform in build.platforms {
    mark_of(lineage, evidence, build.id, platform) == :verified
  }

  claim result.is_open
    == any platform in build.platforms { mark_of(lineage, evidence, build.id, platform).is_open }
  claim result == :verified
    or any platform in build.platforms { mark_of(lineage, evidence, build.id, platform) == result }
  claim every platform in build.platforms {
    not is_worse(mark_of(lineage, evidence, build.id, platform), result)
  }

  var worst = Mark.verified
  for platform in build.platforms {
    mark = mark_of(lineage, evidence, build.id, platform)
    if Int(mark) < Int(worst) { worst = mark }
  }

  worst
}

// A pass on one platform changes no mark on another.
pub proof fn platforms_are_independent(
  lineage: Lineage,
  evidence: Evidence,
  pass: Report,
  after: Evidence,
  build: BuildId,
  platform: PlatformId,
) {
  require after.sightings == evidence.sightings and after.fixes == evidence.fixes
  require after.passes == evidence.passes + [pass] and pass.platform != platform

  claim mark_of(lineage, after, build, platform) == mark_of(lineage, evidence, build, platform)
}

// A new fix never closes a bug in a build that it doesn't reach.
pub proof fn fixes_stay_in_reach(
  lineage: Lineage,
  evidence: Evidence,
  fix: Fix,
  after: Evidence,
  build: BuildId,
  platform: PlatformId,
) {
  require after.sightings == evidence.sightings and after.passes == evidence.passes
  require after.fixes == evidence.fixes + [fix] and not is_in_reach(lineage, fix, build)
  require mark_of(lineage, evidence, build, platform).is_open

  claim mark_of(lineage, after, build, platform) == mark_of(lineage, evidence, build, platform)
}

// A new copy of a fix closes the bug in no build but the one that it was copied to.
pub proof fn copies_are_not_passed_on(
  lineage: Lineage,
  evidence: Evidence,
  at: Int,
  to: BuildId,
  after: Evidence,
  build: BuildId,
  platform: PlatformId,
) {
  require after.sightings == evidence.sightings and after.passes == evidence.passes
  require 0 <= at < evidence.fixes.size and after.fixes.size == evidence.fixes.size
  require after.fixes == evidence.fixes.with_item_at(at, after.fixes[at])
  require after.fixes[at].build == evidence.fixes[at].build
  require after.fixes[at].copies == evidence.fixes[at].copies + [to] and build != to
  require mark_of(lineage, evidence, build, platform).is_open

  claim mark_of(lineage, after, build, platform) == mark_of(lineage, evidence, build, platform)
}

// Whether each of `notices` has its first build among `others`, and each of its copies on one of
// them that names that build.
spec fn are_within(notices: [Fix], others: [Fix]) -> Bool {
  every fix in notices {
    (any it in others { it.build == fix.build }) and every copied in fix.copies {
      any it in others { it.build == fix.build and it.copies.has(copied) }
    }
  }
}

// A fix gives the same marks whether its copies are on one notice or spread over several.
pub proof fn notices_count_as_one(
  lineage: Lineage,
  one: Evidence,
  other: Evidence,
  build: BuildId,
  platform: PlatformId,
) {
  require one.sightings == other.sightings and one.passes == other.passes
  require are_within(one.fixes, other.fixes) and are_within(other.fixes, one.fixes)

  claim mark_of(lineage, one, build, platform) == mark_of(lineage, other, build, platform)

  keeps_fixes(lineage, one, other, build)
  keeps_fixes(lineage, other, one, build)
}

proof fn keeps_fixes(lineage: Lineage, one: Evidence, other: Evidence, build: BuildId) {
  require one.sightings == other.sightings
  require are_within(one.fixes, other.fixes) and are_within(other.fixes, one.fixes)

  claim if one.is_fixed_in(lineage, build) { other.is_fixed_in(lineage, build) }
  claim every pass: Report {
    if one.rules_out(lineage, pass, build) { other.rules_out(lineage, pass, build) }
  }

  prove every fixed_in: BuildId {
    every id: BuildId {
      one.comes_before(lineage, fixed_in, id) == other.comes_before(lineage, fixed_in, id)
        and one.counts_in(lineage, fixed_in, id) == other.counts_in(lineage, fixed_in, id)
    }
  }
}

// A sighting on one line leaves what's fixed or verified on the others as it was.
pub proof fn other_lines_stay_fixed(
  lineage: Lineage,
  evidence: Evidence,
  sighting: Report,
  after: Evidence,
  build: BuildId,
  platform: PlatformId,
) {
  require after.passes == evidence.passes and after.fixes == evidence.fixes
  require after.sightings == evidence.sightings + [sighting]
  require build != sighting.build and not lineage.contains(build, sighting.build)
  require mark_of(lineage, evidence, build, platform) is :presumed_fixed | :verified

  claim mark_of(lineage, after, build, platform) == mark_of(lineage, evidence, build, platform)
}

// Say that the bug came in at `origin`, and that the reports are true: it's been seen only in
// builds that descend from there, and those have passed only after a fix. Then none of them is
// presumed absent, which would take it off their blockers.
pub proof fn absence_is_never_wrong(
  lineage: Lineage,
  evidence: Evidence,
  origin: Build,
  build: BuildId,
  platform: PlatformId,
) {
  require lineage.builds.has(origin) and lineage.contains(build, origin.id)
  require every sighting in evidence.sightings { lineage.contains(sighting.build, origin.id) }
  require every pass in evidence.passes {
    if pass.platform == platform and lineage.contains(pass.build, origin.id) {
      any fix in evidence.fixes { is_after(lineage, evidence, pass.build, fix) }
    }
  }

  claim mark_of(lineage, evidence, build, platform) != :presumed_absent
}
