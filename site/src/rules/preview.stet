// What a merge would bring, which is worked out by comparing the register before and after it.
import ./builds { BuildId, PlatformId }
import ./lines { open_candidates }
import ./register { Bug, BugId, MergeRefusal, Register, count_reports }
import ./release { Verdict, verdict }

pub data Counts {
  platforms: Int = 0,
  builds: Int = 0,
  bugs: Int = 0,
  reports: Int = 0,
  copies: Int = 0,
}

// Each case but a refusal has the register that the merge would give. With nothing new, that
// differs from mine only in what it has matched.
pub type Outcome = refused(MergeRefusal) | nothing_new(Register) | brings(Counts, Register)

pub fn outcome_of(mine: Register, file: Register) -> Outcome {
  after = mine.merged_with(file) catch refusal { return :refused(refusal) }
  coming = counts(mine, after)
  if coming == Counts {} { :nothing_new(after) } else { :brings(coming, after) }
}

fn counts(before: Register, after: Register) -> Counts {
  Counts {
    platforms: after.platforms.size - before.platforms.size,
    builds: after.builds.size - before.builds.size,
    bugs: after.bugs.size - before.bugs.size,
    reports: count_reports(after.bugs) - count_reports(before.bugs),
    copies: count_copies(after.bugs) - count_copies(before.bugs),
  }
}

fn count_copies(bugs: [Bug]) -> Int {
  bugs.sum(bug => bug.evidence.fixes.sum(fix => fix.copies.size))
}

pub data NewBug { key id: BugId, in_file: BugId, title: Text, was_deleted: Bool }

pub fn new_bugs(before: Register, after: Register, file: Register) -> List<NewBug> {
  after.bugs[before.bugs.size..].map(bug => NewBug {
    id: bug.id,
    in_file: file.bug_from(bug.origin)?.id else panic("a new bug comes from the file"),
    title: bug.title,
    was_deleted: before.ledger.deleted_bugs.any(it => it.origin == bug.origin),
  })
}

// The platforms that my builds gain, because new reports need them.
pub fn gains(before: Register, after: Register) -> List<(BuildId, PlatformId)> {
  before.builds.flat_map(was => {
    now = after.build(was.id) else panic("a merge keeps my builds")
    now.platforms.filter(it => not was.platforms.has(it)).map(it => (was.id, it))
  })
}

// `before` is none for a build that comes in.
pub data VerdictChange { key build: BuildId, before: Verdict?, after: Verdict }

// It covers the candidates that are open before the merge, and those that are open after it.
pub fn verdict_changes(before: Register, after: Register) -> List<VerdictChange> {
  (was, now) = (before.lineage(), after.lineage())
  candidates =
    open_candidates(was, before.retired_lines) + open_candidates(now, after.retired_lines)
  open = candidates.map(it => it.id)
  after.builds
    .filter(it => open.has(it.id))
    .reversed()
    .map(build => VerdictChange {
      build: build.id,
      before: before.build(build.id).map(it => verdict(was, before.bugs, it)),
      after: verdict(now, after.bugs, build),
    })
    .filter(it => it.before != it.after)
}
