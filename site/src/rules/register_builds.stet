// Changes to a register's platforms and builds.
part of register

pub fn Register.add_platform(edit self, typed: Str, by: Author) -> PlatformId {
  claim if fails { identical(self, old self) }
  claim @game == old @game and @builds == old @builds and @bugs == old @bugs
  claim if succeeds {
    @platforms == old @platforms + [Platform { id: result, name: unicode.trim(typed) }]
  }

  name = tidy_name(typed, taken: @platforms.map(it => it.name))
  id = PlatformId(@next_id)
  origin = @new_origin(by)
  @next_id += 1
  @platforms.push(Platform { id, name })
  @ledger.platforms[origin] = id
  id
}

pub fn Register.rename_platform(edit self, id: PlatformId, typed: Str) {
  claim if fails { identical(self, old self) }
  claim identical(self, Register { ..old self, platforms: @platforms })
  claim @platforms.size == old @platforms.size
  claim if succeeds {
    every at, was in old @platforms {
      @platforms[at] == if was.id == id { Platform { id, name: unicode.trim(typed) } } else { was }
    }
  }

  at = @platforms.find_where(it => it.id == id) else fail Refusal.gone
  others = @platforms.filter(it => it.id != id).map(it => it.name)
  @platforms[at].name = tidy_name(typed, taken: others)
}

pub fn Register.remove_platform(edit self, id: PlatformId) {
  claim if fails { identical(self, old self) }
  claim identical(@bugs, old @bugs)

  // Each build loses that platform, and nothing else.
  claim @game == old @game and @builds.size == old @builds.size
  claim if succeeds { @platforms == (old @platforms).filter(it => it.id != id) }
  claim if succeeds {
    every at, was in old @builds {
      @builds[at] == Build { ..was, platforms: @builds[at].platforms }
        and @builds[at].platforms == was.platforms.filter(it => it != id)
    }
  }

  at = @platforms.find_where(it => it.id == id) else fail Refusal.gone
  if @bugs.any(bug => bug.evidence.mentions_platform(id)) { fail Refusal.has_reports }
  if @platforms.size == 1 or @builds.any(build => build.platforms.all(it => it == id)) {
    fail Refusal.only_platform
  }

  _ = @platforms.remove(at)
  @builds =
    @builds.map(build => Build { ..build, platforms: build.platforms.filter(it => it != id) })

  // Without this step, finding that a shorter list has no repeats either is a long search.
  prove every i in 0..@builds.size { has_distinct_platforms(@builds[i]) } by {
    keeps_distinct_platforms((old @builds)[i], @builds[i], id)
  }
}

proof fn keeps_distinct_platforms(was: Build, now: Build, removed: PlatformId) {
  require has_distinct_platforms(was) and now.platforms == was.platforms.filter(it => it != removed)

  claim has_distinct_platforms(now)
}

// Whether a build has all that was asked for. Its line may be spelled as an older build's is.
spec fn is_as_drafted(build: Build, draft: Build) -> Bool {
  build.parents == draft.parents
    and build.platforms == draft.platforms
    and build.stage == draft.stage
    and build.name == unicode.trim(draft.name)
    and unicode.name_key(build.line) == unicode.name_key(unicode.trim(draft.line))
}

// Whether a draft has a name that no build but `id` has, a line, and known parents and platforms.
spec fn is_complete(register: Register, draft: Build, id: BuildId) -> Bool {
  name = unicode.trim(draft.name)
  not (name.is_empty() or unicode.trim(draft.line).is_empty() or draft.platforms.is_empty())
    and (every it in register.builds {
      it.id == id or unicode.name_key(it.name) != unicode.name_key(name)
    })
    and (every parent in draft.parents {
      any it in register.builds { it.id == parent }
    })
    and (every platform in draft.platforms {
      any it in register.platforms { it.id == platform }
    })
    and draft.platforms.all_distinct(it => it)
}

// The new build has all of `draft` but its id.
pub fn Register.add_build(edit self, draft: Build, by: Author) -> BuildId {
  claim if fails { identical(self, old self) }
  claim succeeds == is_complete(old self, draft, BuildId(old @next_id))
  claim @game == old @game and @platforms == old @platforms and @bugs == old @bugs
  claim if succeeds {
    @builds.last() is some(added)
      and @builds == old @builds + [added]
      and added.id == result
      and is_as_drafted(added, draft)
  }

  id = BuildId(@next_id)
  build = @tidy_build(Build { ..draft, id })
  origin = @new_origin(by)
  @next_id += 1
  @builds.push(build)
  @ledger.builds[origin] = id
  id
}

pub fn Register.change_build(edit self, draft: Build) {
  claim if fails { identical(self, old self) }
  claim identical(@bugs, old @bugs)

  // It gets what was asked for. The other builds may move, but don't change.
  claim @game == old @game and @platforms == old @platforms and @builds.size == old @builds.size
  claim if succeeds {
    any it in @builds { it.id == draft.id and is_as_drafted(it, draft) }
  }

  claim every was in old @builds { was.id == draft.id or @builds.has(was) }

  // A complete draft is accepted if it has only older builds as parents, and drops no platform.
  claim every at, was in old @builds {
    if was.id == draft.id
        and is_complete(old self, draft, draft.id)
        and (every parent in draft.parents { has_build((old @builds)[..at], parent) })
        and (every platform in was.platforms { draft.platforms.has(platform) }) {
      succeeds
    }
  }

  at = @builds.find_where(it => it.id == draft.id) else fail Refusal.gone
  var changed = copy @builds
  changed[at] = @tidy_build(draft)
  ordered = put_parents_first(changed) else fail Refusal.cycle
  prove ordered.has(changed[at])
  prove every it in @builds { it.id == draft.id or ordered.has(it) }
  prove if every platform in @builds[at].platforms { draft.platforms.has(platform) } {
    every id: BuildId {
      (if has_build(@builds, id) { has_build(ordered, id) }) and every platform: PlatformId {
        if is_made(@builds, id, platform) { is_made(ordered, id, platform) }
      }
    }
  }

  if not @bugs.all(bug => is_about(bug.evidence, ordered)) { fail Refusal.platform_reported }
  @retired_lines = lines_among(ordered, @retired_lines)
  @builds = ordered
}

fn Register.tidy_build(self, draft: Build) -> Build {
  claim succeeds == is_complete(self, draft, draft.id)
  claim if succeeds { result.id == draft.id and is_as_drafted(result, draft) }

  others = @builds.filter(it => it.id != draft.id)
  name = tidy_name(draft.name, taken: others.map(it => it.name))
  line = unicode.trim(draft.line)
  if line.is_empty() { fail Refusal.no_line }
  if draft.platforms.is_empty() { fail Refusal.no_platform }
  if not has_distinct_platforms(draft) { fail Refusal.platform_twice }
  if not is_made_for_known(draft, @platforms) { fail Refusal.gone }
  if not draft.parents.all(parent => has_build(@builds, parent)) { fail Refusal.gone }

  // Its own old spelling doesn't count, so a line's only build can change that.
  Build { ..draft, name, line: first_spelling(others, line) else line }
}

// A build with reports can't be removed, since losing a sighting could close a bug unnoticed.
pub fn Register.remove_build(edit self, id: BuildId, by: Author) {
  claim if fails { identical(self, old self) }
  claim @bugs.size == old @bugs.size

  // The build goes, with the copies of fixes that were made to it, and nothing else does.
  claim @game == old @game and @platforms == old @platforms
  claim if succeeds { @builds == (old @builds).filter(it => it.id != id) }
  claim if succeeds {
    every at, was in old @bugs { loses_only_copies(was, @bugs[at], id) }
  }

  at = @builds.find_where(it => it.id == id) else fail Refusal.gone
  if @builds.any(build => build.parents.has(id)) { fail Refusal.has_children }
  if @bugs.any(bug => bug.evidence.mentions_build(id)) { fail Refusal.has_reports }

  for fix in fixes_copied_to(@bugs, id) { @ledger.drop_copy(fix, id, by.stamp) }
  proof stays_in_order_without(@builds, at)
  _ = @builds.remove(at)
  @retired_lines = lines_among(@builds, @retired_lines)
  @bugs = @bugs.map(bug => Bug { ..bug, evidence: bug.evidence.without_copies_in(id) })

  // A fix keeps its id when it loses a copy. Without these steps, finding that is a long search.
  prove every i in 0..@bugs.size { loses_only_copies((old @bugs)[i], @bugs[i], id) }
  prove every i in 0..@bugs.size { has_distinct_ids(@bugs[i].evidence) } by {
    keeps_distinct_ids((old @bugs)[i], @bugs[i], id)
  }

  prove every i in 0..@bugs.size {
    @identity is none or has_distinct_origins(@bugs[i].evidence)
  } by {
    keeps_distinct_origins((old @bugs)[i], @bugs[i], id)
  }

  // And so is finding that every other build is still there.
  prove every other: BuildId {
    if other != id {
      has_build(@builds, other) == has_build(old @builds, other) and every platform: PlatformId {
        is_made(@builds, other, platform) == is_made(old @builds, other, platform)
      }
    }
  }
}

proof fn stays_in_order_without(builds: [Build], at: Int) {
  require has_parents_first(builds) and 0 <= at < builds.size
  require every build in builds { not build.parents.has(builds[at].id) }

  claim has_parents_first(builds[..at] + builds[at + 1..])
}

fn fixes_copied_to(bugs: [Bug], build: BuildId) -> List<ReportOf> {
  bugs.flat_map(bug => bug.evidence.fixes
    .filter(fix => fix.copies.has(build))
    .map(fix => ReportOf { bug: bug.origin, report: fix.origin }))
}

spec fn loses_only_copies(was: Bug, now: Bug, build: BuildId) -> Bool {
  fixes = now.evidence.fixes
  now == Bug { ..was, evidence: Evidence { ..was.evidence, fixes } }
    and fixes.size == was.evidence.fixes.size
    and every at, fix in was.evidence.fixes {
      fixes[at] == Fix { ..fix, copies: fixes[at].copies }
        and fixes[at].copies == fix.copies.filter(it => it != build)
    }
}

proof fn keeps_distinct_ids(was: Bug, now: Bug, build: BuildId) {
  require has_distinct_ids(was.evidence) and loses_only_copies(was, now, build)

  claim has_distinct_ids(now.evidence)
}

proof fn keeps_distinct_origins(was: Bug, now: Bug, build: BuildId) {
  require loses_only_copies(was, now, build)

  claim if has_distinct_origins(was.evidence) { has_distinct_origins(now.evidence) }
}
