// What testers and developers have reported about one bug.
import json { Json }
import ./builds { BuildId, Lineage, PlatformId }
import ./origins { Origin, no_origin }

// These count up, so a greater id was logged or merged into this register later.
pub type ReportId = distinct Int

// Someone tried one build on one platform.
pub data Report is Json {
  key id: ReportId,
  build: BuildId,
  platform: PlatformId,
  note: Text = "",
  at: Moment,
  by: Text = "",
  origin: Origin = no_origin,

  // For a pass, the bug's sightings that the register had when it was logged. It's newer than
  // those, and older than every other.
  had: List<Origin> = [],
}

// A fix notice. The fix was made in `build`, and copied by hand to each of `copies`. A bug's
// notices that name the same `build` are one fix, with all their copies, and any of them stands for
// it.
pub data Fix is Json {
  key id: ReportId,
  build: BuildId,
  copies: List<BuildId> = [],
  note: Text = "",
  at: Moment,
  by: Text = "",
  origin: Origin = no_origin,
}

// A retest that finds the bug is a sighting, and one that doesn't is a pass.
pub data Evidence is Json {
  sightings: List<Report> = [],
  passes: List<Report> = [],
  fixes: List<Fix> = [],
}

pub fn Evidence.origins(self) -> List<Origin> {
  @sightings.map(it => it.origin) + @passes.map(it => it.origin) + @fixes.map(it => it.origin)
}

pub fn Evidence.origin_of(self, id: ReportId) -> Origin? {
  @sightings.first_where(it => it.id == id)?.origin
    else @passes.first_where(it => it.id == id)?.origin
    else @fixes.first_where(it => it.id == id)?.origin
}

pub fn Report.is_of(self, build: BuildId, platform: PlatformId) -> Bool {
  @build == build and @platform == platform
}

// These two go by one notice alone, so they're private.
fn Fix.reaches(self, lineage: Lineage, build: BuildId) -> Bool {
  lineage.contains(build, @build) or @copies.has(build)
}

fn Fix.is_in_history(self, lineage: Lineage, build: BuildId) -> Bool {
  lineage.contains(build, @build) or @copies.any(copied => lineage.contains(build, copied))
}

// A copy counts in the build that it was copied to, and isn't passed on from there.
pub fn Evidence.counts_in(self, lineage: Lineage, fix: Fix, build: BuildId) -> Bool {
  @fixes.any(it => it.build == fix.build and it.reaches(lineage, build))
}

// Whether the fix or a copy of it is anywhere in a build's history. That's wider than where it
// counts, so that a sighting downstream of a copy is held against the fix too.
pub fn Evidence.comes_before(self, lineage: Lineage, fix: Fix, build: BuildId) -> Bool {
  @fixes.any(it => it.build == fix.build and it.is_in_history(lineage, build))
}

pub fn Fix.was_made_after(self, lineage: Lineage, build: BuildId) -> Bool {
  @build != build and lineage.contains(@build, build)
}

// The first sighting that reopens the bug in `build`, in spite of the fix. A sighting does so in
// its own build and that build's descendants. It makes no difference whether the sighting or the
// fix was logged first, since a build never changes.
pub fn Evidence.failure_of(self, lineage: Lineage, fix: Fix, build: BuildId) -> read Report? {
  @sightings.first_where(
    it => lineage.contains(build, it.build) and @comes_before(lineage, fix, it.build)
  )
}

// Whether the fix counts in `build`, and hasn't been seen to fail on the way there.
pub fn Evidence.holds(self, lineage: Lineage, fix: Fix, build: BuildId) -> Bool {
  @counts_in(lineage, fix, build) and @failure_of(lineage, fix, build) is none
}

pub fn Evidence.is_fixed_in(self, lineage: Lineage, build: BuildId) -> Bool {
  @fixes.any(fix => @holds(lineage, fix, build))
}

// A pass is out of date once its build's history has a sighting that it was logged without, unless
// a newer fix stands between the two.
pub fn Evidence.is_up_to_date(self, lineage: Lineage, pass: Report) -> Bool {
  if @is_fixed_in(lineage, pass.build) { return true }

  // Such a sighting is most likely one of the last, so a search from the end is much quicker.
  @sightings.find_last_where(
    it => lineage.contains(pass.build, it.build) and not pass.had.has(it.origin)
  ) is none
}

// Whether this pass shows that the bug hadn't yet come into the code that `build` has. The pass
// has to be of a build that was never fixed or seen to have the bug, and has to cover all the
// history that `build` shares with any sighting.
pub fn Evidence.rules_out(self, lineage: Lineage, pass: Report, build: BuildId) -> Bool {
  if @fixes.any(fix => fix.is_in_history(lineage, pass.build)) { return false }
  if @is_seen_by(lineage, pass.build) or @is_seen_by(lineage, build) { return false }

  // With no sighting to go by, the bug could have come in anywhere after the pass.
  if @sightings.is_empty() { return lineage.contains(pass.build, build) }

  lineage.are_related(build, pass.build)
    and lineage.covers_shared(pass.build, build, @sightings.map(seen => seen.build))
}

// Whether the bug has been seen in `build` or one of its ancestors.
pub fn Evidence.is_seen_by(self, lineage: Lineage, build: BuildId) -> Bool {
  @sightings.any(sighting => lineage.contains(build, sighting.build))
}

pub fn Evidence.mentions_platform(self, platform: PlatformId) -> Bool {
  @sightings.any(it => it.platform == platform) or @passes.any(it => it.platform == platform)
}

// A copy of a fix isn't counted, since it's no loss when its build goes.
pub fn Evidence.mentions_build(self, build: BuildId) -> Bool {
  @sightings.any(it => it.build == build)
    or @passes.any(it => it.build == build)
    or @fixes.any(it => it.build == build)
}

pub fn Evidence.without_copies_in(self, build: BuildId) -> Evidence {
  fixes = @fixes.map(fix => Fix { ..fix, copies: fix.copies.filter(it => it != build) })
  Evidence { ..self, fixes }
}
