// Adds what a file knows about one bug to what I know.
import ./builds { BuildId, PlatformId }
import ./evidence { Evidence, Fix, Report, ReportId }
import ./matching { Matching }
import ./origins { Ledger, Origin, ReportOf }

// All that it takes to judge one of a file's reports, and to put it in my terms. The ledgers are
// from before the merge, and the reports that come in are numbered from `first_id`.
pub data Pool {
  ledger: Ledger,
  file_ledger: Ledger,
  platforms: Matching<PlatformId>,
  builds: Matching<BuildId>,
  first_id: Int,
}

pub fn Pool.was_withdrawn(self, bug: Origin, report: Origin) -> Bool {
  @ledger.withdrawn.has(ReportOf { bug, report })
}

// Whether I deleted this bug, and none of the file's reports about it is new to me.
pub fn Pool.stays_deleted(self, bug: Origin, theirs: Evidence) -> Bool {
  @ledger.deleted_bugs.any(it => it.origin == bug)
    and theirs.origins().all(
      report => @was_withdrawn(bug, report)
        or @ledger.deleted_bugs.any(it => it.origin == bug and it.reports.has(report))
    )
}

// A file that descends from my withdrawal of a copy, and has the copy anyway, has logged it anew.
pub fn Pool.stays_dropped(self, fix: ReportOf, build: BuildId) -> Bool {
  @ledger.dropped_copies.any(
    dropped => dropped.fix == fix
      and dropped.build.any(origin => @builds.origins.get(origin) == build)
      and not @file_ledger.dropped_copies.any(it => it.fix == fix and it.stamp == dropped.stamp)
  )
}

// Whether `now` is the file's report, on the build and the platform that its own were matched to.
// All else is as it was logged, including the sightings that a pass had.
spec fn is_report(pool: Pool, now: Report, theirs: Report) -> Bool {
  now == Report { ..theirs, id: now.id, build: now.build, platform: now.platform }
    and pool.builds.matches.get(theirs.build)?.id == now.build
    and pool.platforms.matches.get(theirs.platform)?.id == now.platform
}

spec fn is_fix(pool: Pool, now: Fix, theirs: Fix) -> Bool {
  now == Fix { ..theirs, id: now.id, build: now.build, copies: now.copies }
    and pool.builds.matches.get(theirs.build)?.id == now.build
}

// Whether `now` has mine, each of the file's that I neither had nor withdrew, and no others.
spec fn are_pooled(
  pool: Pool,
  bug: Origin,
  own: [Report],
  theirs: [Report],
  now: [Report],
) -> Bool {
  (every it in own { now.has(it) })
    and (every report in theirs {
      pool.ledger.withdrawn.has(ReportOf { bug, report: report.origin })
        or (any it in own { it.origin == report.origin })
        or any it in now { is_report(pool, it, report) }
    })
    and every it in now {
      own.has(it)
        or not pool.ledger.withdrawn.has(ReportOf { bug, report: it.origin })
          and any report in theirs { is_report(pool, it, report) }
    }
}

// The same for fixes, though one of mine may gain copies.
spec fn are_pooled_fixes(pool: Pool, bug: Origin, own: [Fix], theirs: [Fix], now: [Fix]) -> Bool {
  (every fix in own {
    any it in now { extends(it, fix) }
  })
    and (every fix in theirs {
      pool.ledger.withdrawn.has(ReportOf { bug, report: fix.origin })
        or (any it in own { it.origin == fix.origin })
        or any it in now { is_fix(pool, it, fix) }
    })
    and every it in now {
      (any fix in own { extends(it, fix) })
        or not pool.ledger.withdrawn.has(ReportOf { bug, report: it.origin })
          and any fix in theirs { is_fix(pool, it, fix) }
    }
}

spec fn extends(now: Fix, was: Fix) -> Bool {
  now == Fix { ..was, copies: now.copies } and every it in was.copies { now.copies.has(it) }
}

pub spec fn is_pooled(
  pool: Pool,
  bug: Origin,
  own: Evidence,
  theirs: Evidence,
  now: Evidence,
) -> Bool {
  are_pooled(pool, bug, own.sightings, theirs.sightings, now.sightings)
    and are_pooled(pool, bug, own.passes, theirs.passes, now.passes)
    and are_pooled_fixes(pool, bug, own.fixes, theirs.fixes, now.fixes)
}

pub fn Pool.pooled(self, bug: Origin, own: Evidence, theirs: Evidence) -> Evidence {
  claim is_pooled(self, bug, own, theirs, result)

  sightings = @new_reports(bug, own.sightings, theirs.sightings)
  passes = @new_reports(bug, own.passes, theirs.passes)
  fixes = theirs.fixes.filter(
    fix => not own.fixes.any(it => it.origin == fix.origin) and not @was_withdrawn(bug, fix.origin)
  )

  ids = sightings.map(it => it.id) + passes.map(it => it.id) + fixes.map(it => it.id)
  all_fixes = own.fixes + fixes.map(it => @placed_fix(it, ids))
  copied = all_fixes.map(fix => @with_new_copies(bug, fix, theirs))
  prove every at, fix in all_fixes { extends(copied[at], fix) }
  prove every at, fix in own.fixes { extends(copied[at], fix) }
  prove every at, fix in fixes { is_fix(self, copied[own.fixes.size + at], fix) }
  prove every fix in fixes {
    any it in copied { is_fix(self, it, fix) }
  }

  prove are_pooled_fixes(self, bug, own.fixes, theirs.fixes, copied)
  Evidence {
    sightings: own.sightings + sightings.map(it => @placed(it, ids)),
    passes: own.passes + passes.map(it => @placed(it, ids)),
    fixes: copied,
  }
}

fn Pool.new_reports(self, bug: Origin, own: [Report], theirs: [Report]) -> List<Report> {
  theirs.filter(
    report => not own.any(it => it.origin == report.origin)
      and not @was_withdrawn(bug, report.origin)
  )
}

fn Pool.placed(self, report: Report, new_ids: [ReportId]) -> Report {
  Report {
    ..report,
    id: @renumbered(report.id, new_ids),
    build: @builds.id_of(report.build),
    platform: @platforms.id_of(report.platform),
  }
}

// Its copies are judged one by one, as those of a fix that I have are.
fn Pool.placed_fix(self, fix: Fix, new_ids: [ReportId]) -> Fix {
  Fix { ..fix, id: @renumbered(fix.id, new_ids), build: @builds.id_of(fix.build), copies: [] }
}

// The new reports keep the order that they have in the file.
fn Pool.renumbered(self, id: ReportId, new_ids: [ReportId]) -> ReportId {
  ReportId(@first_id + new_ids.count(it => it < id))
}

fn Pool.with_new_copies(self, bug: Origin, fix: Fix, theirs: Evidence) -> Fix {
  claim extends(result, fix)

  in_file = theirs.fixes.first_where(it => it.origin == fix.origin) else return fix
  of = ReportOf { bug, report: fix.origin }
  copies = Set.of(in_file.copies.map(it => @builds.id_of(it)))
    .into_list()
    .filter(build => not fix.copies.has(build) and not @stays_dropped(of, build))
  Fix { ..fix, copies: fix.copies + copies }
}
