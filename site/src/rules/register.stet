// Everything that a team keeps: its platforms, its builds, and its bugs with their evidence.
import json { Json }
import unicode
import ./builds {
  Build, BuildId, Lineage, PlatformId, has_build, has_parents_first, put_parents_first,
}
import ./evidence { Evidence, Fix, Report, ReportId }
import ./lines { first_spelling, has_line, is_retired, is_same_line, lines_among }
import ./marks
import ./matching { Named, Roster, match_up }
import ./origins { DeletedBug, Ledger, Origin, ReportOf, first_stamp, no_origin }
import ./pooling { Pool, is_pooled }

part register_bugs
part register_builds
part register_lines
part register_merging
part register_upgrade

pub type BugId = distinct Int

// `weight` is how much a doubt about such a bug matters.
pub table Severity | label: Str | weight: u8 {
  blocker          | "Blocker"  | 5
  major            | "Major"    | 2
  minor            | "Minor"    | 1
}

pub data Platform is Json { key id: PlatformId, name: Text }

pub data Bug is Json {
  key id: BugId,
  title: Text,
  severity: Severity,
  details: Text = "",
  evidence: Evidence = Evidence {},
  origin: Origin = no_origin,
}

// Who is making a change. The name may be empty. The stamp is drawn afresh for each change, since
// after Undo, or in another copy, the same numbers are given out again.
pub data Author { name: Text, stamp: Int }

// A change that's refused leaves the register as it was.
pub table Refusal   | message: Str {
  no_name           | "Give it a name."
  no_title          | "Give it a title."
  name_taken        | "That name is already in use."
  no_line           | "Say which line it's on."
  no_platform       | "Choose at least one platform."
  platform_twice    | "Choose each platform only once."
  cycle             | "A build can't descend from itself."
  has_children      | "Other builds descend from this one, so it has to stay."
  has_reports       | "There are reports about it, so it has to stay until they're withdrawn."
  platform_reported | "A platform that this build has reports on has to stay ticked."
  only_platform     | "It's the only platform of a build or of the game, so it has to stay."
  gone              | "Something that this refers to has been changed or removed."
}

// Bugs are numbered by themselves, since people quote their numbers. All else shares `next_id`.
pub type Register {
  pub readonly game: Text,
  pub readonly platforms: List<Platform>,
  pub readonly builds: List<Build> = [],
  pub readonly bugs: List<Bug> = [],
  pub readonly retired_lines: List<Text> = [],
  next_bug: Int = 1,
  next_id: Int,

  // All the copies of a game share this. It's none in one that has yet to be upgraded.
  pub readonly identity: Int? = none,
  pub readonly ledger: Ledger = Ledger {},
  next_origin: Int = 1,
}
  claim has_parents_first(@builds)

  // allow(slow-guard): a game has a handful of platforms.
  claim every i, a in @platforms {
    Int(a.id) < @next_id and every b in @platforms[..i] { a.id != b.id }
  }

  // allow(slow-guard): a browser's storage holds a few thousand bugs at most.
  claim every i, a in @bugs {
    Int(a.id) < @next_bug and every b in @bugs[..i] { a.id != b.id }
  }

  // Nothing refers to a build or a platform that isn't there.
  // allow(slow-guard): a game has a handful of platforms.
  claim every build in @builds {
    Int(build.id) < @next_id and is_made_for_known(build, @platforms)
  }

  // So no retest is listed or scored twice.
  // allow(slow-guard): a game has a handful of platforms.
  claim every build in @builds { has_distinct_platforms(build) }

  // Some build is on each retired line, and spells it so. A new line thus never starts out retired
  // because an old one had its name.
  // allow(slow-guard): a game has far fewer lines than builds.
  claim every line in @retired_lines { @builds.any(it => it.line == line) }

  // allow(slow-guard): a browser's storage holds too few builds and reports for this to be felt.
  claim every bug in @bugs { is_about(bug.evidence, @builds) }

  // So whatever is logged next is newer than every report, and shares its id with none.
  claim every bug in @bugs { is_older_than(bug.evidence, @next_id) }

  // So withdrawing one report can't take another with it.
  // allow(slow-guard): each report is compared only with the others of its own bug.
  claim every bug in @bugs { has_distinct_ids(bug.evidence) }

  // So whatever is made next has an origin of its own, and no pass has had it.
  claim every bug in @bugs { was_made_before(bug, @next_origin) }

  // No bug is here twice, and no bug has a report twice.
  // allow(slow-guard): these compare no more pairs than the checks of the ids do.
  claim @identity is none or has_nothing_twice(@bugs)

  // A report is lost only when someone withdraws it or deletes its bug. This and the next claim
  // cover changes that are added later, too.
  claim every method except [withdraw, remove_bug] { keeps_reports(old @bugs, @bugs) }

  // So a number isn't given out again after what had it has gone.
  claim every method { @next_bug >= old @next_bug and @next_id >= old @next_id }

  claim every method { @identity == old @identity }

  // So a merge holds back only what was really withdrawn or deleted in this register.
  claim every method except [withdraw] { @ledger.withdrawn == old @ledger.withdrawn }
  claim every method except [remove_bug] { @ledger.deleted_bugs == old @ledger.deleted_bugs }

  // A line stays retired until it's brought back, or no build is on it.
  claim every method except [bring_back_line] {
    every line in old @retired_lines {
      if has_line(@builds, line) { @is_retired(line) }
    }
  }

  // And nothing retires one but asking for that, or a merge that brings it in.
  claim every method except [retire_line, merge] {
    every line in @retired_lines { (old self).is_retired(line) }
  }

pub Register is Json

spec fn keeps_reports(was: [Bug], now: [Bug]) -> Bool {
  now.size >= was.size and every at, bug in was {
    now[at].id == bug.id
      and (every it in bug.evidence.sightings { now[at].evidence.sightings.has(it) })
      and (every it in bug.evidence.passes { now[at].evidence.passes.has(it) })
      and every fix in bug.evidence.fixes {
        any kept in now[at].evidence.fixes { kept.id == fix.id and kept.build == fix.build }
      }
  }
}

fn is_made_for_known(build: Build, platforms: [Platform]) -> Bool {
  not build.platforms.is_empty() and build.platforms.all(id => platforms.any(it => it.id == id))
}

fn has_distinct_platforms(build: Build) -> Bool {
  every at, id in build.platforms { not build.platforms[..at].has(id) }
}

fn is_made(builds: [Build], id: BuildId, platform: PlatformId) -> Bool {
  builds.any(build => build.id == id and build.platforms.has(platform))
}

fn is_about(evidence: Evidence, builds: [Build]) -> Bool {
  evidence.sightings.all(it => is_made(builds, it.build, it.platform))
    and evidence.passes.all(it => is_made(builds, it.build, it.platform))
    and evidence.fixes.all(
      fix => has_build(builds, fix.build) and fix.copies.all(id => has_build(builds, id))
    )
}

fn is_older_than(evidence: Evidence, next_id: Int) -> Bool {
  evidence.sightings.all(it => Int(it.id) < next_id)
    and evidence.passes.all(it => Int(it.id) < next_id)
    and evidence.fixes.all(it => Int(it.id) < next_id)
}

fn has_distinct_ids(evidence: Evidence) -> Bool {
  Evidence { sightings, passes, fixes } = evidence
  (every at, it in sightings { not has_report(sightings[..at], it.id) })
    and (every at, it in passes { not has_report(passes[..at], it.id) })
    and (every at, fix in fixes { not fixes[..at].any(it => it.id == fix.id) })
    and passes.all(it => not has_report(sightings, it.id))
    and fixes.all(it => not has_report(sightings, it.id) and not has_report(passes, it.id))
}

fn has_report(reports: [Report], id: ReportId) -> Bool { reports.any(it => it.id == id) }

fn was_made_before(bug: Bug, next_origin: Int) -> Bool {
  bug.origin.1 < next_origin
    and bug.evidence.sightings.all(it => it.origin.1 < next_origin)
    and bug.evidence.passes.all(it => it.origin.1 < next_origin)
    and bug.evidence.passes.all(pass => pass.had.all(it => it.1 < next_origin))
    and bug.evidence.fixes.all(it => it.origin.1 < next_origin)
}

fn has_nothing_twice(bugs: [Bug]) -> Bool {
  every at, bug in bugs {
    has_distinct_origins(bug.evidence) and not bugs[..at].any(it => it.origin == bug.origin)
  }
}

fn has_distinct_origins(evidence: Evidence) -> Bool {
  Evidence { sightings, passes, fixes } = evidence
  (every at, report in sightings { not sightings[..at].any(it => it.origin == report.origin) })
    and (every at, report in passes { not passes[..at].any(it => it.origin == report.origin) })
    and every at, fix in fixes { not fixes[..at].any(it => it.origin == fix.origin) }
}

pub fn Register.new(game: Str, identity: Int) -> Register {
  pc = Platform { id: PlatformId(1), name: "PC" }
  ledger = Ledger { platforms: Map.of([pc], it => ((first_stamp, 1), it.id)) }
  Register { game, platforms: [pc], next_id: 2, identity, ledger, next_origin: 2 }
}

fn Register.new_origin(edit self, by: Author) -> Origin {
  @next_origin += 1
  (by.stamp, @next_origin - 1)
}

// No team could count this far, or from there to where an Int overflows.
const highest_number = Int.max_value() / 2

pub fn Register.has_numbers_left(self) -> Bool {
  max(max(@next_id, @next_bug), @next_origin) <= highest_number
}

pub fn Register.lineage(self) -> Lineage {
  claim result.builds == @builds

  Lineage(@builds)
}

pub fn Register.bug(self, id: BugId) -> read Bug? { @bugs.first_where(it => it.id == id) }
pub fn Register.build(self, id: BuildId) -> read Build? { @builds.first_where(it => it.id == id) }

pub fn Register.build_name(self, id: BuildId) -> Text {
  @build(id)?.name else panic("the register refers only to its own builds")
}

pub fn Register.platform_name(self, id: PlatformId) -> Text {
  @platforms.first_where(it => it.id == id)?.name
    else panic("the register refers only to its own platforms")
}

// The platforms that a build is made for, in the register's order.
pub fn Register.platforms_of(self, build: Build) -> List<Platform> {
  @platforms.filter(platform => build.platforms.has(platform.id))
}

pub fn Register.rename_game(edit self, name: Str) {
  claim identical(self, Register { ..old self, game: @game })
  claim @game == if succeeds { unicode.trim(name) } else { old @game }

  @game = tidy_name(name)
}

fn tidy_name(typed: Str, taken: [Text] = []) -> Text {
  name = unicode.trim(typed)
  if name.is_empty() { fail Refusal.no_name }
  if taken.any(other => unicode.name_key(other) == unicode.name_key(name)) {
    fail Refusal.name_taken
  }

  name
}
