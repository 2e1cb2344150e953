// Why a bug has the mark that it has, and how much doubt that leaves.
import ./builds { BuildId, Lineage, PlatformId }
import ./evidence { Evidence, Fix, Report }
import ./marks { Mark, mark_of }

pub type Doubt = Int where 0 <= it <= 4

// "Here" is the build and the platform in question. A case holds the build that's its evidence.
pub type Reason =
  | seen_here
  | passed_here
  | passed_without_fix
  | seen_earlier(BuildId)
  | seen_on_other_platform(BuildId, PlatformId)
  | passed_earlier_without_fix(BuildId)
  | never_seen_on_line
  | fix_passed_nearby(BuildId)
  | fix_untested(BuildId)
  | fix_failed_elsewhere(BuildId)
  | ruled_out(BuildId)

// The numbers are a judgment, and only rank retests. No mark depends on them.
pub table doubt_of(reason: Reason) -> Doubt {
  :seen_here or :passed_here or :passed_without_fix          => 0
  :seen_earlier(_) or :fix_passed_nearby(_) or :ruled_out(_) => 1
  :seen_on_other_platform(_, _)                              => 2
  :passed_earlier_without_fix(_) or :fix_untested(_)         => 3
  :never_seen_on_line or :fix_failed_elsewhere(_)            => 4
}

// Whether a reason suits the mark, and the report that it cites is there.
spec fn is_true_of(
  reason: Reason,
  lineage: Lineage,
  evidence: Evidence,
  build: BuildId,
  platform: PlatformId,
) -> Bool {
  mark = mark_of(lineage, evidence, build, platform)
  Evidence { sightings, passes, fixes } = evidence
  match reason {
    :seen_here => mark == :seen
    :passed_here | :passed_without_fix => mark == :verified
    :seen_earlier(earlier) => mark == :presumed_present
      and lineage.contains(build, earlier)
      and has_report(sightings, earlier, platform)
    :seen_on_other_platform(earlier, other) => mark == :presumed_present
      and other != platform
      and lineage.contains(build, earlier)
      and has_report(sightings, earlier, other)
    :passed_earlier_without_fix(earlier) => mark == :presumed_present
      and lineage.contains(build, earlier)
      and has_report(passes, earlier, platform)
    :never_seen_on_line => mark == :presumed_present
      and every it in sightings { not lineage.contains(build, it.build) }
    :fix_passed_nearby(nearby) => mark == :presumed_fixed and has_report(passes, nearby, platform)
    :fix_untested(fixed) => mark == :presumed_fixed and any fix in fixes { fix.build == fixed }
    :fix_failed_elsewhere(other) => mark == :presumed_fixed
      and any it in sightings { it.build == other }
    :ruled_out(passed) => mark == :presumed_absent and has_report(passes, passed, platform)
  }
}

spec fn has_report(reports: [Report], build: BuildId, platform: PlatformId) -> Bool {
  any it in reports { it.build == build and it.platform == platform }
}

pub fn reason_for(
  lineage: Lineage,
  evidence: Evidence,
  build: BuildId,
  platform: PlatformId,
) -> Reason {
  // A panic here would blank a build's retests.
  claim never panics

  claim is_true_of(result, lineage, evidence, build, platform)

  // There's doubt just where nobody has looked.
  claim (doubt_of(result) == 0)
    == (mark_of(lineage, evidence, build, platform) is :seen | :verified)

  match mark_of(lineage, evidence, build, platform) {
    :seen => :seen_here
    :verified => if evidence.is_fixed_in(lineage, build) {
      :passed_here
    } else {
      :passed_without_fix
    }
    :presumed_present => why_present(lineage, evidence, build, platform)
    :presumed_fixed => why_fixed(lineage, evidence, build, platform)
    :presumed_absent => why_absent(lineage, evidence, build, platform)
  }
}

fn why_present(
  lineage: Lineage,
  evidence: Evidence,
  build: BuildId,
  platform: PlatformId,
) -> Reason {
  proved require mark_of(lineage, evidence, build, platform) == :presumed_present
  claim is_true_of(result, lineage, evidence, build, platform)

  sightings = sightings_that_stand(lineage, evidence, build)
  latest = sightings.last() else return :never_seen_on_line

  for pass in evidence.passes {
    if pass.platform != platform or not lineage.contains(build, pass.build) { continue }
    if mark_of(lineage, evidence, pass.build, platform) != :verified { continue }
    if sightings.all(it => lineage.contains(pass.build, it.build)) {
      return :passed_earlier_without_fix(pass.build)
    }
  }

  if sightings.last_where(it => it.platform == platform) is some(sighting) {
    return :seen_earlier(sighting.build)
  }

  :seen_on_other_platform(latest.build, latest.platform)
}

// The sightings in a build's history that explain why it's open. If a fix has failed, those are the
// ones that came after it.
fn sightings_that_stand(lineage: Lineage, evidence: Evidence, build: BuildId) -> List<Report> {
  upstream = evidence.sightings.filter(it => lineage.contains(build, it.build))
  failed = evidence.fixes.last_where(it => evidence.counts_in(lineage, it.build, build))
    else return upstream
  upstream.filter(it => evidence.comes_before(lineage, failed.build, it.build))
}

fn why_fixed(lineage: Lineage, evidence: Evidence, build: BuildId, platform: PlatformId) -> Reason {
  proved require mark_of(lineage, evidence, build, platform) == :presumed_fixed
  claim is_true_of(result, lineage, evidence, build, platform)

  fixed_in = evidence.fixes.last_where(it => evidence.holds(lineage, it.build, build))?.build
    else panic("a bug is only presumed fixed where a fix holds")
  passes = evidence.passes.filter(
    it => it.platform == platform and evidence.holds(lineage, fixed_in, it.build)
  )
  failures = evidence.sightings.filter(it => evidence.comes_before(lineage, fixed_in, it.build))

  // A later pass vouches for this build. An earlier one doesn't if the bug comes back further on,
  // since it may have come back here.
  if passes.first_where(it => lineage.contains(it.build, build)) is some(later) {
    return :fix_passed_nearby(later.build)
  }

  if failures.first_where(it => lineage.contains(it.build, build)) is some(failure) {
    return :fix_failed_elsewhere(failure.build)
  }

  if passes.last_where(it => lineage.contains(build, it.build)) is some(earlier) {
    return :fix_passed_nearby(earlier.build)
  }

  if failures.last() is some(failure) { return :fix_failed_elsewhere(failure.build) }
  :fix_untested(fixed_in)
}

fn why_absent(
  lineage: Lineage,
  evidence: Evidence,
  build: BuildId,
  platform: PlatformId,
) -> Reason {
  proved require mark_of(lineage, evidence, build, platform) == :presumed_absent
  claim is_true_of(result, lineage, evidence, build, platform)

  pass = evidence.passes.last_where(
    it => it.platform == platform and evidence.rules_out(lineage, it, build)
  ) else panic("a bug is only presumed absent where a pass rules it out")
  :ruled_out(pass.build)
}

// What a developer needs to know about a build in which a bug has no fix that holds.
pub type FixNews =
  | no_fix
  | failed(fixed_in: BuildId, seen_in: BuildId)
  | not_copied_on(Fix)  // A copy of it is in the build's history, but not in the build.
  | not_here(Fix)
  | fixed_later(BuildId)

// Returns none if a fix holds in `build`. A fix that could still help comes before one that failed.
pub fn fix_news(lineage: Lineage, evidence: Evidence, build: BuildId) -> FixNews? {
  if evidence.is_fixed_in(lineage, build) { return none }

  for _, fix in reverse evidence.fixes {
    if evidence.failure_of(lineage, fix.build, build) is not none { continue }
    if fix.was_made_after(lineage, build) { return :fixed_later(fix.build) }
    return if evidence.comes_before(lineage, fix.build, build) {
      :not_copied_on(fix)
    } else {
      :not_here(fix)
    }
  }

  for _, fix in reverse evidence.fixes {
    if evidence.failure_of(lineage, fix.build, build) is some(sighting) {
      return :failed(fix.build, sighting.build)
    }
  }

  :no_fix
}
