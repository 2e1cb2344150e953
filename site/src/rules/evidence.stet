// What testers and developers have reported about one bug.
import json { Json }
import ./builds { BuildId, Lineage, PlatformId }
import ./origins { Origin, no_origin }

// These count up, so a greater id was logged or merged into this register later.
pub type ReportId = distinct Int

// Someone tried one build on one platform.
pub data Report is Json {
  key id: ReportId,
  build: BuildId,
  platform: PlatformId,
  note: Text = "",
  at: Moment,
  by: Text = "",
  origin: Origin = no_origin,

  // For a pass, the bug's sightings that the register had when it was logged. It's newer than
  // those, and older than every other.
  had: List<Origin> = [],
}

// One notice that a bug was fixed in `build`, and copied by hand to each of `copies`. A bug's
// notices that name the same `build` count together, so the methods that ask about them all take
// that build, as `fixed_in`.
pub data Fix is Json {
  key id: ReportId,
  build: BuildId,
  copies: List<BuildId> = [],
  note: Text = "",
  at: Moment,
  by: Text = "",
  origin: Origin = no_origin,
}

// A retest that finds the bug is a sighting, and one that doesn't is a pass.
pub data Evidence is Json {
  sightings: List<Report> = [],
  passes: List<Report> = [],
  fixes: List<Fix> = [],
}

pub fn Evidence.origins(self) -> List<Origin> {
  @sightings.map(it => it.origin) + @passes.map(it => it.origin) + @fixes.map(it => it.origin)
}

pub fn Evidence.origin_of(self, id: ReportId) -> Origin? {
  @sightings.first_where(it => it.id == id)?.origin
    else @passes.first_where(it => it.id == id)?.origin
    else @fixes.first_where(it => it.id == id)?.origin
}

pub fn Report.is_of(self, build: BuildId, platform: PlatformId) -> Bool {
  @build == build and @platform == platform
}

fn notice_counts_in(lineage: Lineage, notice: Fix, build: BuildId) -> Bool {
  lineage.contains(build, notice.build) or notice.copies.has(build)
}

fn notice_comes_before(lineage: Lineage, notice: Fix, build: BuildId) -> Bool {
  lineage.contains(build, notice.build) or notice.copies.any(it => lineage.contains(build, it))
}

// Whether what was fixed in `fixed_in` counts in `build`. A copy counts in the build that it was
// copied to, and isn't passed on from there.
pub fn Evidence.counts_in(self, lineage: Lineage, fixed_in: BuildId, build: BuildId) -> Bool {
  @fixes.any(it => it.build == fixed_in and notice_counts_in(lineage, it, build))
}

// Whether it, or a copy of it, is anywhere in a build's history. That's wider than where it counts,
// so that a sighting downstream of a copy is held against it too.
pub fn Evidence.comes_before(self, lineage: Lineage, fixed_in: BuildId, build: BuildId) -> Bool {
  @fixes.any(it => it.build == fixed_in and notice_comes_before(lineage, it, build))
}

pub fn Fix.was_made_after(self, lineage: Lineage, build: BuildId) -> Bool {
  @build != build and lineage.contains(@build, build)
}

// The first sighting that reopens the bug in `build`, in spite of what was fixed in `fixed_in`. A
// sighting does so in its own build and that build's descendants. It makes no difference which was
// logged first, since a build never changes.
pub fn Evidence.failure_of(
  self,
  lineage: Lineage,
  fixed_in: BuildId,
  build: BuildId,
) -> read Report? {
  @sightings.first_where(
    it => lineage.contains(build, it.build) and @comes_before(lineage, fixed_in, it.build)
  )
}

// Whether what was fixed in `fixed_in` counts in `build`, and hasn't failed on the way there.
pub fn Evidence.holds(self, lineage: Lineage, fixed_in: BuildId, build: BuildId) -> Bool {
  @counts_in(lineage, fixed_in, build) and @failure_of(lineage, fixed_in, build) is none
}

pub fn Evidence.is_fixed_in(self, lineage: Lineage, build: BuildId) -> Bool {
  @fixes.any(fix => @holds(lineage, fix.build, build))
}

// A pass is out of date once its build's history has a sighting that it was logged without, unless
// a newer fix stands between the two.
pub fn Evidence.is_up_to_date(self, lineage: Lineage, pass: Report) -> Bool {
  if @is_fixed_in(lineage, pass.build) { return true }

  // Such a sighting is most likely one of the last, so a search from the end is much quicker.
  @sightings.find_last_where(
    it => lineage.contains(pass.build, it.build) and not pass.had.has(it.origin)
  ) is none
}

// Whether this pass shows that the bug hadn't yet come into the code that `build` has. The pass
// has to be of a build that was never fixed or seen to have the bug, and has to cover all the
// history that `build` shares with any sighting.
pub fn Evidence.rules_out(self, lineage: Lineage, pass: Report, build: BuildId) -> Bool {
  // Any notice in the pass's history could explain it, so it makes no difference which of them
  // count together. Asking `comes_before` of each would give the same answer, more slowly.
  if @fixes.any(it => notice_comes_before(lineage, it, pass.build)) { return false }
  if @is_seen_by(lineage, pass.build) or @is_seen_by(lineage, build) { return false }

  // With no sighting to go by, the bug could have come in anywhere after the pass.
  if @sightings.is_empty() { return lineage.contains(pass.build, build) }

  lineage.are_related(build, pass.build)
    and lineage.covers_shared(pass.build, build, @sightings.map(seen => seen.build))
}

// Whether the bug has been seen in `build` or one of its ancestors.
pub fn Evidence.is_seen_by(self, lineage: Lineage, build: BuildId) -> Bool {
  @sightings.any(sighting => lineage.contains(build, sighting.build))
}

pub fn Evidence.mentions_platform(self, platform: PlatformId) -> Bool {
  @sightings.any(it => it.platform == platform) or @passes.any(it => it.platform == platform)
}

// A copy of a fix isn't counted, since it's no loss when its build goes.
pub fn Evidence.mentions_build(self, build: BuildId) -> Bool {
  @sightings.any(it => it.build == build)
    or @passes.any(it => it.build == build)
    or @fixes.any(it => it.build == build)
}

pub fn Evidence.without_copies_in(self, build: BuildId) -> Evidence {
  fixes = @fixes.map(fix => Fix { ..fix, copies: fix.copies.filter(it => it != build) })
  Evidence { ..self, fixes }
}
