// Says which builds share a line, and picks out those that are still being worked on or played.
import unicode
import ./builds { Build, BuildId, Lineage, PlatformId }
import ./rows { by_row }

// A line goes by its name, ignoring case.
pub fn is_same_line(one: Str, other: Str) -> Bool { line_key(one) == line_key(other) }

// Working this out is slow. So code here that compares one line with many keeps their keys, in
// place of calling `is_same_line`.
fn line_key(line: Str) -> Text { unicode.name_key(line) }

// A line keeps the spelling of its first build. Returns none if no build is on it.
pub fn first_spelling(builds: [Build], line: Str) -> Text? {
  claim result == builds.first_where(it => is_same_line(it.line, line))?.line

  key = line_key(line)
  builds.first_where(it => line_key(it.line) == key)?.line
}

pub fn has_line(builds: [Build], line: Str) -> Bool {
  builds.any(it => is_same_line(it.line, line))
}

// Those of `names` that some build is on, each in its first spelling.
pub fn lines_among(builds: [Build], names: [Text]) -> List<Text> {
  claim every line in result {
    builds.any(it => it.line == line) and any name in names { is_same_line(line, name) }
  }

  claim every name in names {
    if has_line(builds, name) {
      any line in result { is_same_line(line, name) }
    }
  }

  names.filter_map(name => first_spelling(builds, name))
}

// Each name once, in the spelling and the order of its first build.
pub fn line_names(builds: [Build]) -> List<Text> {
  var names = Map<Text, Text>()
  for build in builds { _ = names.get_or_insert(line_key(build.line), build.line) }

  names.values()
}

pub fn is_retired(retired: [Text], line: Str) -> Bool { retired.any(it => is_same_line(it, line)) }

pub fn open_candidates(lineage: Lineage, retired: [Text]) -> List<Build> {
  // A candidate is open until its line is retired, or a candidate or a release on that line
  // descends from it. The order of the builds plays no part.
  claim every build: Build {
    result.has(build)
      == (lineage.builds.has(build)
        and build.stage == :candidate
        and not is_retired(retired, build.line)
        and not any later in lineage.builds {
          later.stage != :internal and follows(lineage, later, build)
        })
  }

  latest_candidates(lineage).filter(build => not is_retired(retired, build.line))
}

// The release candidates that no later candidate or release on their line has replaced.
fn latest_candidates(lineage: Lineage) -> List<Build> {
  staged = lineage.builds.filter(build => build.stage != :internal)
  by_row(lineage, newest_among(lineage, staged).filter(build => build.stage == :candidate))
}

// Those of `builds` that none of the others on their line descends from.
fn newest_among(lineage: Lineage, builds: [Build]) -> List<Build> {
  claim every build: Build {
    result.has(build)
      == (builds.has(build) and not any later in builds { follows(lineage, later, build) })
  }

  keyed = builds.map(it => (line_key(it.line), it.id))
  builds.filter(build => {
    key = line_key(build.line)

    // What follows a build is most likely one of the last.
    keyed.find_last_where(
      ((line, id)) => line == key and id != build.id and lineage.contains(id, build.id)
    ) is none
  })
}

// Whether `later` is on the same line as `build`, and descends from it.
spec fn follows(lineage: Lineage, later: Build, build: Build) -> Bool {
  is_same_line(later.line, build.line)
    and later.id != build.id
    and lineage.contains(later.id, build.id)
}

// Whether each of a build's platforms has a shipped descendant that's made for it.
pub spec fn is_replaced(lineage: Lineage, build: Build) -> Bool {
  every platform in build.platforms {
    any later in lineage.builds {
      later.id != build.id
        and lineage.contains(later.id, build.id)
        and later.stage == :shipped
        and later.platforms.has(platform)
    }
  }
}

// What the team is working on, and then any other releases that players still have. Retiring a line
// doesn't take a release from its players, so that stays current.
pub fn current_builds(lineage: Lineage, retired: [Text]) -> List<Build> {
  // Whatever players may still have is current.
  claim every build in lineage.builds {
    if build.stage == :shipped and not is_replaced(lineage, build) { result.has(build) }
  }

  // And nothing else on a retired line is.
  claim every build in result {
    if is_retired(retired, build.line) {
      build.stage == :shipped and not is_replaced(lineage, build)
    }
  }

  // On any other line, what's retired plays no part.
  claim if worked_on(lineage) returns worked and played_releases(lineage) returns played {
    every build: Build {
      if not is_retired(retired, build.line) {
        result.has(build) == (worked.has(build) or played.has(build))
      }
    }
  }

  active = worked_on(lineage).filter(build => not is_retired(retired, build.line))
  active + played_releases(lineage).filter(build => not active.has(build))
}

// What the team would be working on if no line were retired, with the candidates first.
fn worked_on(lineage: Lineage) -> List<Build> {
  candidates = latest_candidates(lineage)
  candidates + by_row(lineage, line_ends(lineage).filter(build => not candidates.has(build)))
}

// Each line's newest builds that haven't been merged back.
fn line_ends(lineage: Lineage) -> List<Build> {
  keys = Map.of(lineage.builds, it => (it.id, line_key(it.line)))
  sources = sources_of(lineage, keys)
  newest_among(lineage, lineage.builds).filter(build => {
    came_from = sources.get(build.id) else panic("every build is on a line")
    not keys.any((later, line) => lineage.contains(later, build.id) and came_from.has(line))
  })
}

// For each build, the lines that its own came from. `keys` has each build's line. If a line has
// been started more than once, a build goes by just the first builds that are in its history.
fn sources_of(lineage: Lineage, keys: Map<BuildId, Text>) -> Map<BuildId, Set<Text>> {
  var firsts = Map<Text, List<BuildId>>(), sources = Map<BuildId, Set<Text>>()
  for build in lineage.builds {
    edit of_line = firsts.get_or_insert(line_key(build.line), [])
    own_firsts = of_line.filter(first => lineage.contains(build.id, first))
    var came_from = Set<Text>()
    if own_firsts.is_empty() {
      of_line.push(build.id)
      for parent in build.parents {
        came_from.add(keys.get(parent) else panic("every build is on a line"))
        came_from.add_all(sources.get(parent) else panic("parents come first"))
      }
    }

    for first in own_firsts {
      came_from.add_all(sources.get(first) else panic("ancestors come first"))
    }

    sources[build.id] = came_from
  }

  sources
}

// On a line that isn't retired, the same builds are current and open as if none were. That takes in
// the lines that descend from a retired one.
pub proof fn other_lines_are_not_affected(lineage: Lineage, retired: [Text], build: Build) {
  require not is_retired(retired, build.line)

  claim if worked_on(lineage) returns _
      and played_releases(lineage) returns _
      and current_builds(lineage, retired) returns now
      and current_builds(lineage, []) returns was {
    now.has(build) == was.has(build)
  }

  claim if open_candidates(lineage, retired) returns now
      and open_candidates(lineage, []) returns was {
    now.has(build) == was.has(build)
  }
}

fn played_releases(lineage: Lineage) -> List<Build> {
  claim every build in result { build.stage == :shipped and not is_replaced(lineage, build) }
  claim every build in lineage.builds {
    if build.stage == :shipped and not is_replaced(lineage, build) { result.has(build) }
  }

  releases = lineage.builds.filter(build => build.stage == :shipped)
  releases.filter(
    build => build.platforms.any(on => not releases.any(it => updates(lineage, it, build, on)))
  )
}

fn updates(lineage: Lineage, later: Build, build: Build, platform: PlatformId) -> Bool {
  later.id != build.id and later.platforms.has(platform) and lineage.contains(later.id, build.id)
}
