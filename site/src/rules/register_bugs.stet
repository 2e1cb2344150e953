// Changes to a register's bugs and their evidence.
part of register

// The parts of a bug that someone types.
pub data Description { title: Text, severity: Severity, details: Text = "" }

// What a tester found on one build and platform.
pub data Finding { build: BuildId, platform: PlatformId, note: Text = "", at: Moment }

pub fn Register.add_bug(edit self, description: Description) -> BugId {
  claim if fails { identical(self, old self) }

  id = BugId(@next_bug)
  Description { title, severity, details } = description.tidied()
  @next_bug += 1
  @bugs.push(Bug { id, title, severity, details })
  id
}

pub fn Register.change_bug(edit self, id: BugId, description: Description) {
  claim if fails { identical(self, old self) }

  Description { title, severity, details } = description.tidied()
  edit bug = @bugs[@position_of(id)]
  bug.title = title
  bug.severity = severity
  bug.details = details
}

fn Description.tidied(self) -> Description {
  title = unicode.trim(@title)
  if title.is_empty() { fail Refusal.no_title }
  Description { title, severity: @severity, details: unicode.trim(@details) }
}

pub fn Register.remove_bug(edit self, id: BugId) { _ = @bugs.remove(@position_of(id)) }

pub fn Register.log_sighting(edit self, id: BugId, finding: Finding) {
  claim if fails { identical(self, old self) }

  // It's refused only if the bug, the build or the platform isn't there.
  claim succeeds
    == ((old @bugs).any(bug => bug.id == id) and is_made(@builds, finding.build, finding.platform))

  // Whatever was fixed or verified before, the bug is now open on every platform of every build
  // that descends from this one, but for those with a fix that this one didn't have.
  claim if succeeds {
    any bug in @bugs { bug.id == id and is_open_from(bug.evidence, finding.build) }
  }

  at = @position_of(id)
  sighting = @new_report(finding)
  @bugs[at].evidence.sightings.push(sighting)
}

spec fn is_open_from(evidence: Evidence, seen_in: BuildId) -> Bool {
  every lineage: Lineage {
    every build: BuildId {
      every platform: PlatformId {
        if lineage.contains(build, seen_in)
            and not has_newer_fix(lineage, evidence, seen_in, build) {
          marks.mark_of(lineage, evidence, build, platform).is_open
        }
      }
    }
  }
}

spec fn has_newer_fix(
  lineage: Lineage,
  evidence: Evidence,
  seen_in: BuildId,
  build: BuildId,
) -> Bool {
  any fix in evidence.fixes {
    marks.is_in_reach(lineage, fix, build) and not marks.is_after(lineage, seen_in, fix)
  }
}

pub fn Register.log_pass(edit self, id: BugId, finding: Finding) {
  claim if fails { identical(self, old self) }

  // It adds one pass, of just the build and the platform that were tried.
  claim if succeeds {
    every at, bug in @bugs {
      if bug.id == id {
        bug.evidence.passes.size == (old @bugs)[at].evidence.passes.size + 1
          and bug.evidence.passes.last() is some(pass)
          and pass.build == finding.build
          and pass.platform == finding.platform
      }
    }
  }

  at = @position_of(id)
  pass = @new_report(finding)
  @bugs[at].evidence.passes.push(pass)
}

pub fn Register.log_fix(
  edit self,
  id: BugId,
  build: BuildId,
  copies: [BuildId],
  note: Str,
  at: Moment,
) -> ReportId {
  claim if fails { identical(self, old self) }

  // The fix has just the build and the copies that were named.
  claim if succeeds {
    any bug in @bugs {
      bug.id == id
        and bug.evidence.fixes.last() is some(logged)
        and logged.build == build
        and logged.copies == copies
    }
  }

  position = @position_of(id)
  if not (has_build(@builds, build) and copies.all(it => has_build(@builds, it))) {
    fail Refusal.gone
  }

  fix = Fix { id: ReportId(@next_id), build, copies, note: unicode.trim(note), at }
  @next_id += 1
  @bugs[position].evidence.fixes.push(fix)
  fix.id
}

// Copying a fix twice to one build is the same as copying it once.
pub fn Register.copy_fix(edit self, id: BugId, fix: ReportId, to: BuildId) {
  claim if fails { identical(self, old self) }

  at = @position_of(id)
  fix_at = @bugs[at].evidence.fixes.find_where(it => it.id == fix) else fail Refusal.gone
  if not has_build(@builds, to) { fail Refusal.gone }
  edit copies = @bugs[at].evidence.fixes[fix_at].copies
  if not copies.has(to) { copies.push(to) }
}

pub fn Register.withdraw_copy(edit self, id: BugId, fix: ReportId, from: BuildId) {
  claim if fails { identical(self, old self) }

  at = @position_of(id)
  fix_at = @bugs[at].evidence.fixes.find_where(it => it.id == fix) else fail Refusal.gone
  @bugs[at].evidence.fixes[fix_at].copies.retain(it => it != from)
}

// Takes back a sighting, a pass or a fix notice that was logged by mistake.
pub fn Register.withdraw(edit self, id: BugId, report: ReportId) {
  edit evidence = @bugs[@position_of(id)].evidence
  evidence.sightings.retain(it => it.id != report)
  evidence.passes.retain(it => it.id != report)
  evidence.fixes.retain(it => it.id != report)
}

fn Register.position_of(self, id: BugId) -> Size {
  @bugs.find_where(it => it.id == id) else fail Refusal.gone
}

fn Register.new_report(edit self, finding: Finding) -> Report {
  Finding { build, platform, note, at } = finding
  if not is_made(@builds, build, platform) { fail Refusal.gone }
  @next_id += 1
  Report { id: ReportId(@next_id - 1), build, platform, note: unicode.trim(note), at }
}
