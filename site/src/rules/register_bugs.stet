// Changes to a register's bugs and their evidence.
part of register

// The parts of a bug that someone types.
pub data Description { title: Text, severity: Severity, details: Text = "" }

// What a tester found on one build and platform.
pub data Finding { build: BuildId, platform: PlatformId, note: Text = "", at: Moment, by: Author }

spec fn has_bug(register: Register, id: BugId) -> Bool {
  any bug in register.bugs { bug.id == id }
}

spec fn Register.evidence_of(self, id: BugId) -> Evidence {
  @bugs.first_where(it => it.id == id)?.evidence else Evidence {}
}

spec fn changes_only_bugs(was: Register, now: Register) -> Bool {
  now.game == was.game and now.platforms == was.platforms and now.builds == was.builds
}

// Whether all is as it was, but for one bug's evidence.
spec fn changes_only_evidence(was: Register, now: Register, id: BugId) -> Bool {
  changes_only_bugs(was, now) and now.bugs.size == was.bugs.size and every at, bug in was.bugs {
    now.bugs[at] == if bug.id == id { Bug { ..bug, evidence: now.bugs[at].evidence } } else { bug }
  }
}

spec fn is_described_by(bug: Bug, description: Description) -> Bool {
  bug.title == unicode.trim(description.title)
    and bug.severity == description.severity
    and bug.details == unicode.trim(description.details)
}

pub fn Register.add_bug(edit self, description: Description, by: Author) -> BugId {
  claim if fails { identical(self, old self) }
  claim fails == unicode.trim(description.title).is_empty()
  claim changes_only_bugs(old self, self)
  claim if succeeds {
    @bugs.last() is some(added)
      and @bugs == old @bugs + [added]
      and added.id == result
      and Int(result) == old @next_bug
      and is_described_by(added, description)
      and added.evidence == Evidence {}
  }

  id = BugId(@next_bug)
  Description { title, severity, details } = description.tidied()
  origin = @new_origin(by)
  @next_bug += 1
  @bugs.push(Bug { id, title, severity, details, origin })
  id
}

pub fn Register.change_bug(edit self, id: BugId, description: Description) {
  claim if fails { identical(self, old self) }
  claim succeeds == (has_bug(old self, id) and not unicode.trim(description.title).is_empty())

  // It keeps its number and its evidence, and no other bug changes.
  claim changes_only_bugs(old self, self) and @bugs.size == old @bugs.size
  claim if succeeds {
    every at, was in old @bugs {
      if was.id == id {
        @bugs[at].id == id
          and @bugs[at].evidence == was.evidence
          and is_described_by(@bugs[at], description)
      } else {
        @bugs[at] == was
      }
    }
  }

  Description { title, severity, details } = description.tidied()
  edit bug = @bugs[@position_of(id)]
  bug.title = title
  bug.severity = severity
  bug.details = details
}

fn Description.tidied(self) -> Description {
  title = unicode.trim(@title)
  if title.is_empty() { fail Refusal.no_title }
  Description { title, severity: @severity, details: unicode.trim(@details) }
}

pub fn Register.remove_bug(edit self, id: BugId) {
  claim if fails { identical(self, old self) }
  claim succeeds == has_bug(old self, id)
  claim changes_only_bugs(old self, self) and @bugs == (old @bugs).filter(it => it.id != id)
  claim every gone in @ledger.deleted_bugs {
    (old @ledger.deleted_bugs).has(gone) or gone.origin == (old @bug(id))?.origin
  }

  bug = @bugs.remove(@position_of(id))
  @ledger.deleted_bugs.push(DeletedBug { origin: bug.origin, reports: bug.evidence.origins() })
}

// Whether `now` is `was`, and then a report of this finding.
spec fn adds_report(was: [Report], now: [Report], finding: Finding) -> Bool {
  now.last() is some(added)
    and now == was + [added]
    and added.build == finding.build
    and added.platform == finding.platform
    and added.note == unicode.trim(finding.note)
    and added.at == finding.at
    and added.by == unicode.trim(finding.by.name)
}

pub fn Register.log_sighting(edit self, id: BugId, finding: Finding) {
  spec was = old @evidence_of(id)

  claim if fails { identical(self, old self) }

  // It's refused only if the bug, the build or the platform isn't there.
  claim succeeds == (has_bug(old self, id) and is_made(@builds, finding.build, finding.platform))

  claim changes_only_evidence(old self, self, id)
  claim @evidence_of(id).passes == was.passes and @evidence_of(id).fixes == was.fixes
  claim if succeeds {
    adds_report(was.sightings, @evidence_of(id).sightings, finding)
  }

  // Whatever was fixed or verified before, the bug is now open on every platform of every build
  // that descends from this one, but for those with a fix that's nowhere in this one's history,
  // even as a copy.
  claim if succeeds {
    any bug in @bugs { bug.id == id and is_open_from(bug.evidence, finding.build) }
  }

  at = @position_of(id)
  sighting = @new_report(finding)
  @bugs[at].evidence.sightings.push(sighting)
}

spec fn is_open_from(evidence: Evidence, seen_in: BuildId) -> Bool {
  every lineage: Lineage {
    every build: BuildId {
      every platform: PlatformId {
        if lineage.contains(build, seen_in)
            and not has_newer_fix(lineage, evidence, seen_in, build) {
          marks.mark_of(lineage, evidence, build, platform).is_open
        }
      }
    }
  }
}

spec fn has_newer_fix(
  lineage: Lineage,
  evidence: Evidence,
  seen_in: BuildId,
  build: BuildId,
) -> Bool {
  any fix in evidence.fixes {
    marks.is_in_reach(lineage, fix, build) and not marks.is_after(lineage, evidence, seen_in, fix)
  }
}

pub fn Register.log_pass(edit self, id: BugId, finding: Finding) {
  spec was = old @evidence_of(id)

  claim if fails { identical(self, old self) }
  claim succeeds == (has_bug(old self, id) and is_made(@builds, finding.build, finding.platform))

  // It adds one pass, of just the build and the platform that were tried.
  claim changes_only_evidence(old self, self, id)
  claim @evidence_of(id).sightings == was.sightings and @evidence_of(id).fixes == was.fixes
  claim if succeeds { adds_report(was.passes, @evidence_of(id).passes, finding) }

  // It's newer than the sightings that are here now, and than no others.
  claim if succeeds {
    @evidence_of(id).passes.last() is some(added)
      and added.had == was.sightings.map(it => it.origin)
  }

  // That build is now verified on that platform, unless the bug has been seen there.
  claim if succeeds {
    every lineage: Lineage {
      marks.mark_of(lineage, @evidence_of(id), finding.build, finding.platform) is :seen | :verified
    }
  }

  at = @position_of(id)
  had = @bugs[at].evidence.sightings.map(it => it.origin)
  pass = Report { ..@new_report(finding), had }
  @bugs[at].evidence.passes.push(pass)
}

pub fn Register.log_fix(
  edit self,
  id: BugId,
  build: BuildId,
  copies: [BuildId],
  note: Str,
  at: Moment,
  by: Author,
) -> ReportId {
  spec was = old @evidence_of(id)
  spec are_known = has_build(old @builds, build)
    and every it in copies { has_build(old @builds, it) }

  claim if fails { identical(self, old self) }
  claim succeeds == (has_bug(old self, id) and are_known)

  // It adds one fix, with just the build and the copies that were named.
  claim changes_only_evidence(old self, self, id)
  claim @evidence_of(id).sightings == was.sightings and @evidence_of(id).passes == was.passes
  claim if succeeds {
    @evidence_of(id).fixes.last() is some(logged)
      and @evidence_of(id).fixes == was.fixes + [logged]
      and logged.id == result
      and logged.build == build
      and logged.copies == copies
      and logged.note == unicode.trim(note)
      and logged.at == at
      and logged.by == unicode.trim(by.name)
  }

  position = @position_of(id)
  if not (has_build(@builds, build) and copies.all(it => has_build(@builds, it))) {
    fail Refusal.gone
  }

  origin = @new_origin(by)
  fix = Fix {
    id: ReportId(@next_id),
    build,
    copies,
    note: unicode.trim(note),
    at,
    by: unicode.trim(by.name),
    origin,
  }

  @next_id += 1
  @bugs[position].evidence.fixes.push(fix)
  fix.id
}

spec fn has_fix(evidence: Evidence, id: ReportId) -> Bool {
  any fix in evidence.fixes { fix.id == id }
}

spec fn copies_of(evidence: Evidence, id: ReportId) -> [BuildId] {
  evidence.fixes.first_where(it => it.id == id)?.copies else []
}

// Whether all is as it was, but for where one fix is copied.
spec fn changes_only_copies(was: Evidence, now: Evidence, id: ReportId) -> Bool {
  now == Evidence { ..was, fixes: now.fixes }
    and now.fixes.size == was.fixes.size
    and every at, fix in was.fixes {
      now.fixes[at] == if fix.id == id { Fix { ..fix, copies: now.fixes[at].copies } } else { fix }
    }
}

// Copying a fix twice to one build is the same as copying it once.
pub fn Register.copy_fix(edit self, id: BugId, fix: ReportId, to: BuildId) {
  spec was = old @evidence_of(id)
  spec had = copies_of(was, fix)

  claim if fails { identical(self, old self) }
  claim succeeds == (has_fix(was, fix) and has_build(@builds, to))
  claim changes_only_evidence(old self, self, id)
  claim changes_only_copies(was, @evidence_of(id), fix)
  claim if succeeds {
    copies_of(@evidence_of(id), fix) == if had.has(to) { had } else { had + [to] }
  }

  at = @position_of(id)
  fix_at = @bugs[at].evidence.fixes.find_where(it => it.id == fix) else fail Refusal.gone
  if not has_build(@builds, to) { fail Refusal.gone }
  edit copies = @bugs[at].evidence.fixes[fix_at].copies
  if not copies.has(to) { copies.push(to) }
}

pub fn Register.withdraw_copy(edit self, id: BugId, fix: ReportId, from: BuildId, by: Author) {
  spec was = old @evidence_of(id)

  claim if fails { identical(self, old self) }
  claim succeeds == has_fix(was, fix)
  claim changes_only_evidence(old self, self, id)
  claim changes_only_copies(was, @evidence_of(id), fix)
  claim copies_of(@evidence_of(id), fix) == copies_of(was, fix).filter(it => it != from)

  at = @position_of(id)
  fix_at = @bugs[at].evidence.fixes.find_where(it => it.id == fix) else fail Refusal.gone
  copied = @bugs[at].evidence.fixes[fix_at]
  if copied.copies.has(from) {
    @ledger.drop_copy(ReportOf { bug: @bugs[at].origin, report: copied.origin }, from, by.stamp)
  }

  @bugs[at].evidence.fixes[fix_at].copies.retain(it => it != from)
}

spec fn report_count(evidence: Evidence) -> Int {
  evidence.sightings.size + evidence.passes.size + evidence.fixes.size
}

// Takes back a sighting, a pass or a fix notice that was logged by mistake.
pub fn Register.withdraw(edit self, id: BugId, report: ReportId) {
  spec was = old @evidence_of(id)

  claim if fails { identical(self, old self) }
  claim succeeds == has_bug(old self, id)
  claim changes_only_evidence(old self, self, id)
  claim @evidence_of(id).sightings == was.sightings.filter(it => it.id != report)
  claim @evidence_of(id).passes == was.passes.filter(it => it.id != report)
  claim @evidence_of(id).fixes == was.fixes.filter(it => it.id != report)

  // A merge won't hold back any other report on account of it.
  claim every gone in @ledger.withdrawn {
    (old @ledger.withdrawn).has(gone)
      or gone.bug == (old @bug(id))?.origin and gone.report == was.origin_of(report)
  }

  // No other report goes with it.
  claim report_count(@evidence_of(id)) >= report_count(was) - 1

  proof one_id_names_one_report(was, report)
  at = @position_of(id)
  if @bugs[at].evidence.origin_of(report) is some(origin) {
    @ledger.withdrawn.push(ReportOf { bug: @bugs[at].origin, report: origin })
  }

  edit evidence = @bugs[at].evidence
  evidence.sightings.retain(it => it.id != report)
  evidence.passes.retain(it => it.id != report)
  evidence.fixes.retain(it => it.id != report)
  proof stays_distinct_without((old @bugs)[at].evidence, @bugs[at].evidence, report)
}

// Without this, finding that shorter lists have no repeats either is a long search.
proof fn stays_distinct_without(was: Evidence, now: Evidence, id: ReportId) {
  require now.sightings == was.sightings.filter(it => it.id != id)
  require now.passes == was.passes.filter(it => it.id != id)
  require now.fixes == was.fixes.filter(it => it.id != id)

  claim if has_distinct_ids(was) { has_distinct_ids(now) }
  claim if has_distinct_origins(was) { has_distinct_origins(now) }
}

proof fn one_id_names_one_report(evidence: Evidence, id: ReportId) {
  require has_distinct_ids(evidence)

  claim evidence.sightings.count(it => it.id != id)
      + evidence.passes.count(it => it.id != id)
      + evidence.fixes.count(it => it.id != id)
    >= report_count(evidence) - 1
}

fn Register.position_of(self, id: BugId) -> Size {
  @bugs.find_where(it => it.id == id) else fail Refusal.gone
}

fn Register.new_report(edit self, finding: Finding) -> Report {
  Finding { build, platform, note, at, by } = finding
  if not is_made(@builds, build, platform) { fail Refusal.gone }
  origin = @new_origin(by)
  @next_id += 1
  Report {
    id: ReportId(@next_id - 1),
    build,
    platform,
    note: unicode.trim(note),
    at,
    by: unicode.trim(by.name),
    origin,
  }
}
