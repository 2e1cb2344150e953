// Merges another copy of a register into it.
part of register

// A clash has the file's names for each group of its builds, or its platforms, that would be one.
pub type MergeRefusal =
  | damaged
  | too_old
  | other_game
  | builds_clash(List<List<Text>>)
  | platforms_clash(List<List<Text>>)

// What a merge would give, for a look before it's made.
pub fn Register.merged_with(self, file: Register) -> Register fails MergeRefusal {
  var merged = copy self
  merged.merge(file)
  merged
}

pub fn Register.merge(edit self, file: Register) fails MergeRefusal {
  claim if fails { identical(self, old self) }
  claim if succeeds { file.identity is not none and file.identity == @identity }
  claim @game == old @game

  claim keeps_bugs(old self, @bugs)
  claim if succeeds { has_bugs_of(file, old @ledger, @bugs) }
  claim if succeeds and (old self).pool_with(file) returns pool {
    identical(pool.ledger, old @ledger)
      and every at, bug in @bugs { has_pooled(pool, file, own_evidence(old @bugs, at), bug) }
  }

  // What I'd retired stays so. Any other line is retired just if it's new to me, and the file has
  // retired it.
  claim every line in old @retired_lines { @retired_lines.has(line) }
  claim every line in @retired_lines {
    (old @retired_lines).has(line) or not has_line(old @builds, line) and file.is_retired(line)
  }

  claim every line in file.retired_lines {
    if succeeds and has_line(@builds, line) and not has_line(old @builds, line) {
      @is_retired(line)
    }
  }

  if file.identity is none { fail MergeRefusal.too_old }
  if file.identity != @identity { fail MergeRefusal.other_game }

  pool = @pool_with(file)
  bugs = @pooled_bugs(file, pool)
  builds = @builds_for(bugs, file, pool)
  self = @with_contents(Contents {
    platforms: @platforms_for(builds, file, pool),
    retired_lines: @retired_lines_for(builds, file),
    ledger: Ledger {
      ..copy @ledger,
      platforms: pool.platforms.origins,
      builds: pool.builds.origins,
    },
    next_bug: @next_bug + (bugs.size - @bugs.size),
    next_id: pool.first_id + (count_reports(bugs) - count_reports(@bugs)),
    next_origin: if bugs == @bugs { @next_origin } else { max(@next_origin, file.next_origin) },
    builds,
    bugs,
  }) else fail MergeRefusal.damaged
}

// Whether my bugs keep their numbers and their words, and any new ones take my next numbers.
spec fn keeps_bugs(was: Register, now: [Bug]) -> Bool {
  now.size >= was.bugs.size
    and (every at, bug in was.bugs { now[at] == Bug { ..bug, evidence: now[at].evidence } })
    and every at in was.bugs.size..now.size { Int(now[at].id) == was.next_bug + at - was.bugs.size }
}

// Whether each of the file's bugs is there, unless I deleted it.
spec fn has_bugs_of(file: Register, ledger: Ledger, bugs: [Bug]) -> Bool {
  every theirs in file.bugs {
    (any it in bugs { it.origin == theirs.origin })
      or any it in ledger.deleted_bugs { it.origin == theirs.origin }
  }
}

spec fn own_evidence(bugs: [Bug], at: Int) -> Evidence { bugs.get(at)?.evidence else Evidence {} }

// Whether a bug has my reports and the file's, and no others.
spec fn has_pooled(pool: Pool, file: Register, own: Evidence, now: Bug) -> Bool {
  (every theirs in file.bugs {
    if theirs.origin == now.origin {
      is_pooled(pool, now.origin, own, theirs.evidence, now.evidence)
    }
  }) and (now.evidence == own or any theirs in file.bugs { theirs.origin == now.origin })
}

pub fn Register.pool_with(self, file: Register) -> Pool {
  claim identical(result.ledger, @ledger)

  platforms = match_up(@platform_roster(), file.platform_roster(), @next_id, it => PlatformId(it))
  builds = match_up(@build_roster(), file.build_roster(), platforms.next_id, it => BuildId(it))
  Pool { ledger: @ledger, file_ledger: file.ledger, first_id: builds.next_id, platforms, builds }
}

fn Register.platform_roster(self) -> Roster<PlatformId> {
  Roster {
    things: @platforms.map(it => Named { id: it.id, name: it.name }),
    origins: @ledger.platforms,
  }
}

fn Register.build_roster(self) -> Roster<BuildId> {
  Roster { things: @builds.map(it => Named { id: it.id, name: it.name }), origins: @ledger.builds }
}

pub fn Register.bug_from(self, origin: Origin) -> read Bug? {
  @bugs.first_where(it => it.origin == origin)
}

// My bugs and then those that come in, each with the reports of both registers.
fn Register.pooled_bugs(self, file: Register, pool: Pool) -> List<Bug> {
  proved require file.identity is not none

  claim keeps_reports(@bugs, result) and keeps_bugs(self, result)
  claim has_bugs_of(file, pool.ledger, result)
  claim every at, bug in result { has_pooled(pool, file, own_evidence(@bugs, at), bug) }

  numbered = @bugs + @new_bugs(file, pool)
  numbered.map(bug => with_reports_from(file, pool, bug))
}

// The bugs that come in, with my next numbers and no reports yet.
fn Register.new_bugs(self, file: Register, pool: Pool) -> List<Bug> {
  claim every at, bug in result {
    Int(bug.id) == @next_bug + at and bug.evidence == Evidence {}
  }

  claim has_bugs_of(file, pool.ledger, @bugs + result)

  coming = file.bugs.filter(
    bug => @bug_from(bug.origin) is none and not pool.stays_deleted(bug.origin, bug.evidence)
  )
  List.filled_by(coming.size, at => Bug {
    ..coming[at],
    id: BugId(@next_bug + at),
    evidence: Evidence {},
  })
}

fn with_reports_from(file: Register, pool: Pool, bug: Bug) -> Bug {
  proved require file.identity is not none

  claim result == Bug { ..bug, evidence: result.evidence }
  claim has_pooled(pool, file, bug.evidence, result)
  claim keeps_reports([bug], [result])

  theirs = file.bug_from(bug.origin) else return bug
  Bug { ..bug, evidence: pool.pooled(bug.origin, bug.evidence, theirs.evidence) }
}

// My builds and then those that come in, each with the platforms that its reports need.
fn Register.builds_for(self, bugs: [Bug], file: Register, pool: Pool) -> List<Build> {
  var reported_on = Map<BuildId, Set<PlatformId>>(), needed = Set<BuildId>()
  for bug in bugs {
    for it in bug.evidence.sightings + bug.evidence.passes {
      reported_on.get_or_insert(it.build, Set()).add(it.platform)
      needed.add(it.build)
    }

    for fix in bug.evidence.fixes { needed.extend(fix.copies + [fix.build]) }
  }

  // Children come first this way round, so a build that comes back brings its own parents too.
  for _, build in reverse file.builds {
    if pool.builds.comes_in(build.id, needed) {
      needed.extend(build.parents.map(it => pool.builds.id_of(it)))
    }
  }

  clashes = pool.builds.clashes(needed)
  if not clashes.is_empty() { fail MergeRefusal.builds_clash(clashes) }

  coming = file.builds.filter(it => pool.builds.comes_in(it.id, needed))
  (@builds + coming.map(it => @placed_build(it, pool))).map(build => {
    reported = reported_on.get(build.id).map(it => it.into_list()) else []
    Build {
      ..build,
      platforms: build.platforms + reported.filter(it => not build.platforms.has(it)),
    }
  })
}

// One of the file's builds, in my ids and with my spelling of its line.
pub fn Register.placed_build(self, build: Build, pool: Pool) -> Build {
  Build {
    ..build,
    id: pool.builds.id_of(build.id),
    line: first_spelling(@builds, build.line) else build.line,
    parents: build.parents.map(it => pool.builds.id_of(it)),
    platforms: build.platforms.map(it => pool.platforms.id_of(it)),
  }
}

fn Register.platforms_for(self, builds: [Build], file: Register, pool: Pool) -> List<Platform> {
  needed = Set.of(builds.flat_map(it => it.platforms))
  clashes = pool.platforms.clashes(needed)
  if not clashes.is_empty() { fail MergeRefusal.platforms_clash(clashes) }

  coming = file.platforms.filter(it => pool.platforms.comes_in(it.id, needed))
  @platforms + coming.map(it => Platform { ..it, id: pool.platforms.id_of(it.id) })
}

fn Register.retired_lines_for(self, builds: [Build], file: Register) -> List<Text> {
  claim every line in @retired_lines { result.has(line) }
  claim every line in result {
    @retired_lines.has(line) or not has_line(@builds, line) and file.is_retired(line)
  }

  claim every line in file.retired_lines {
    if has_line(builds, line) and not has_line(@builds, line) { is_retired(result, line) }
  }

  @retired_lines + lines_among(builds, file.retired_lines.filter(it => not has_line(@builds, it)))
}

pub fn count_reports(bugs: [Bug]) -> Int { bugs.sum(it => it.evidence.origins().size) }

data Contents {
  platforms: List<Platform>,
  builds: List<Build>,
  bugs: List<Bug>,
  retired_lines: List<Text>,
  ledger: Ledger,
  next_bug: Int,
  next_id: Int,
  next_origin: Int,
}

// Returns none if they break one of a register's rules, as only a file that's been tampered with
// should make them do.
fn Register.with_contents(self, take contents: Contents) -> Register? {
  claim if result is some(now) {
    identical(now.bugs, contents.bugs)
      and identical(now.builds, contents.builds)
      and identical(now.retired_lines, contents.retired_lines)
      and identical(now.ledger, contents.ledger)
      and now.game == @game
      and now.identity == @identity
      and now.next_bug >= @next_bug
      and now.next_id >= @next_id
  }

  Contents { platforms, builds, bugs, retired_lines, ledger, next_bug, next_id, next_origin } =
    take contents
  if next_bug < @next_bug or next_id < @next_id { return none }
  if not has_parents_first(builds) { return none }
  if not has_sound_ids(platforms, bugs, next_id, next_bug) { return none }
  if not has_nothing_twice(bugs) { return none }
  if not builds.all(it => is_sound_build(it, platforms, next_id)) { return none }
  if not bugs.all(it => is_sound_bug(it, builds, next_id, next_origin)) { return none }
  if not retired_lines.all(line => builds.any(it => it.line == line)) { return none }
  Register {
    ..copy self,
    platforms,
    builds,
    bugs,
    retired_lines,
    ledger,
    next_bug,
    next_id,
    next_origin,
  }
}

fn has_sound_ids(platforms: [Platform], bugs: [Bug], next_id: Int, next_bug: Int) -> Bool {
  (every at, a in platforms {
    Int(a.id) < next_id and platforms[..at].all(b => a.id != b.id)
  }) and every at, a in bugs { Int(a.id) < next_bug and bugs[..at].all(b => a.id != b.id) }
}

fn is_sound_build(build: Build, platforms: [Platform], next_id: Int) -> Bool {
  Int(build.id) < next_id and is_made_for_known(build, platforms) and has_distinct_platforms(build)
}

fn is_sound_bug(bug: Bug, builds: [Build], next_id: Int, next_origin: Int) -> Bool {
  is_about(bug.evidence, builds)
    and is_older_than(bug.evidence, next_id)
    and has_distinct_ids(bug.evidence)
    and was_made_before(bug, next_origin)
}
