// Adds what a file knows about one bug to what I know.
import ./builds { BuildId, PlatformId }
import ./evidence { Evidence, Fix, Report, ReportId }
import ./matching { Matching }
import ./origins { Ledger, Origin, ReportOf }

// All that it takes to judge one of a file's reports, and to put it in my terms. The ledgers are
// from before the merge, and the reports that come in are numbered from `first_id`.
pub data Pool {
  ledger: Ledger,
  file_ledger: Ledger,
  platforms: Matching<PlatformId>,
  builds: Matching<BuildId>,
  first_id: Int,
}

pub fn Pool.was_withdrawn(self, bug: Origin, report: Origin) -> Bool {
  @ledger.withdrawn.has(ReportOf { bug, report })
}

// Whether I deleted this bug, and none of the file's reports about it is new to me.
pub fn Pool.stays_deleted(self, bug: Origin, theirs: Evidence) -> Bool {
  @ledger.deleted_bugs.any(it => it.origin == bug)
    and theirs.origins().all(
      report => @was_withdrawn(bug, report)
        or @ledger.deleted_bugs.any(it => it.origin == bug and it.reports.has(report))
    )
}

// A file that descends from my withdrawal of a copy, and has the copy anyway, has logged it anew.
pub fn Pool.stays_dropped(self, fix: ReportOf, build: BuildId) -> Bool {
  @ledger.dropped_copies.any(
    dropped => dropped.fix == fix
      and dropped.build.any(origin => @builds.origins.get(origin) == build)
      and not @file_ledger.dropped_copies.any(it => it.fix == fix and it.stamp == dropped.stamp)
  )
}

pub fn Pool.pooled(self, bug: Origin, own: Evidence, theirs: Evidence) -> Evidence {
  sightings = @new_reports(bug, own.sightings, theirs.sightings)
  passes = @new_reports(bug, own.passes, theirs.passes)
  fixes = theirs.fixes.filter(
    fix => not own.fixes.any(it => it.origin == fix.origin) and not @was_withdrawn(bug, fix.origin)
  )

  ids = sightings.map(it => it.id) + passes.map(it => it.id) + fixes.map(it => it.id)
  all_fixes = own.fixes + fixes.map(it => @placed_fix(it, ids))
  Evidence {
    sightings: own.sightings + sightings.map(it => @placed(it, ids)),
    passes: own.passes + passes.map(it => @placed(it, ids)),
    fixes: all_fixes.map(fix => Fix { ..fix, copies: fix.copies + @new_copies(bug, fix, theirs) }),
  }
}

fn Pool.new_reports(self, bug: Origin, own: [Report], theirs: [Report]) -> List<Report> {
  theirs.filter(
    report => not own.any(it => it.origin == report.origin)
      and not @was_withdrawn(bug, report.origin)
  )
}

fn Pool.placed(self, report: Report, new_ids: [ReportId]) -> Report {
  Report {
    ..report,
    id: @renumbered(report.id, new_ids),
    build: @builds.id_of(report.build),
    platform: @platforms.id_of(report.platform),
  }
}

// Its copies are judged one by one, as those of a fix that I have are.
fn Pool.placed_fix(self, fix: Fix, new_ids: [ReportId]) -> Fix {
  Fix { ..fix, id: @renumbered(fix.id, new_ids), build: @builds.id_of(fix.build), copies: [] }
}

// The new reports keep the order that they have in the file.
fn Pool.renumbered(self, id: ReportId, new_ids: [ReportId]) -> ReportId {
  ReportId(@first_id + new_ids.count(it => it < id))
}

fn Pool.new_copies(self, bug: Origin, fix: Fix, theirs: Evidence) -> List<BuildId> {
  in_file = theirs.fixes.first_where(it => it.origin == fix.origin) else return []
  of = ReportOf { bug, report: fix.origin }
  Set.of(in_file.copies.map(it => @builds.id_of(it)))
    .into_list()
    .filter(build => not fix.copies.has(build) and not @stays_dropped(of, build))
}
