// Changes to a register's platforms and builds.
part of register

pub fn Register.add_platform(edit self, typed: Str) -> PlatformId {
  claim if fails { identical(self, old self) }

  name = tidy_name(typed, taken: @platforms.map(it => it.name))
  id = PlatformId(@next_id)
  @next_id += 1
  @platforms.push(Platform { id, name })
  id
}

pub fn Register.rename_platform(edit self, id: PlatformId, typed: Str) {
  claim if fails { identical(self, old self) }

  at = @platforms.find_where(it => it.id == id) else fail Refusal.gone
  others = @platforms.filter(it => it.id != id).map(it => it.name)
  @platforms[at].name = tidy_name(typed, taken: others)
}

pub fn Register.remove_platform(edit self, id: PlatformId) {
  claim if fails { identical(self, old self) }
  claim identical(@bugs, old @bugs)

  at = @platforms.find_where(it => it.id == id) else fail Refusal.gone
  if @bugs.any(bug => bug.evidence.mentions_platform(id)) { fail Refusal.has_reports }
  if @platforms.size == 1 or @builds.any(build => build.platforms.all(it => it == id)) {
    fail Refusal.only_platform
  }

  _ = @platforms.remove(at)
  @builds =
    @builds.map(build => Build { ..build, platforms: build.platforms.filter(it => it != id) })
}

// The new build has all of `draft` but its id.
pub fn Register.add_build(edit self, draft: Build) -> BuildId {
  claim if fails { identical(self, old self) }

  id = BuildId(@next_id)
  build = @tidy_build(Build { ..draft, id })
  @next_id += 1
  @builds.push(build)
  id
}

pub fn Register.change_build(edit self, draft: Build) {
  claim if fails { identical(self, old self) }
  claim identical(@bugs, old @bugs)

  at = @builds.find_where(it => it.id == draft.id) else fail Refusal.gone
  var changed = copy @builds
  changed[at] = @tidy_build(draft)
  ordered = put_parents_first(changed) else fail Refusal.cycle
  if not @bugs.all(bug => is_about(bug.evidence, ordered)) { fail Refusal.platform_reported }
  @builds = ordered
}

fn Register.tidy_build(self, draft: Build) -> Build {
  others = @builds.filter(it => it.id != draft.id)
  name = tidy_name(draft.name, taken: others.map(it => it.name))
  line = unicode.trim(draft.line)
  if line.is_empty() { fail Refusal.no_line }
  if draft.platforms.is_empty() { fail Refusal.no_platform }
  if not has_distinct_platforms(draft) { fail Refusal.platform_twice }
  if not is_made_for_known(draft, @platforms) { fail Refusal.gone }
  if not draft.parents.all(parent => has_build(@builds, parent)) { fail Refusal.gone }

  // "Main" and "main" are one line, which keeps the spelling that it had first.
  namesake: read Build? =
    others.first_where(it => unicode.name_key(it.line) == unicode.name_key(line))
  Build { ..draft, name, line: namesake?.line else line }
}

// A build with reports can't be removed, since losing a sighting could close a bug unnoticed.
pub fn Register.remove_build(edit self, id: BuildId) {
  claim if fails { identical(self, old self) }
  claim @bugs.size == old @bugs.size
  claim every at, bug in @bugs { bug.evidence.sightings == (old @bugs)[at].evidence.sightings }

  at = @builds.find_where(it => it.id == id) else fail Refusal.gone
  if @builds.any(build => build.parents.has(id)) { fail Refusal.has_children }
  if @bugs.any(bug => bug.evidence.mentions_build(id)) { fail Refusal.has_reports }

  _ = @builds.remove(at)
  @bugs = @bugs.map(bug => Bug { ..bug, evidence: bug.evidence.without_copies_in(id) })
}
