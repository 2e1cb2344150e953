// Builds, and which of them descend from which.
import json { Json }

pub type BuildId = distinct Int
pub type PlatformId = distinct Int

pub table Stage | label: Str {
  internal      | "Internal"
  candidate     | "Release candidate"
  shipped       | "Shipped"
}

// A build with several parents is a merge. Its marks go by its parents, and never by its `line`.
pub data Build is Json {
  key id: BuildId,
  name: Text,
  line: Text,
  parents: List<BuildId>,
  platforms: List<PlatformId>,
  stage: Stage = :internal,
}

pub fn has_build(builds: [Build], id: BuildId) -> Bool { builds.any(build => build.id == id) }

// Whether `build` is new to `earlier`, and all of its parents are there.
fn can_follow(build: Build, earlier: [Build]) -> Bool {
  not has_build(earlier, build.id) and build.parents.all(parent => has_build(earlier, parent))
}

// In such a list no build can be its own ancestor.
pub fn has_parents_first(builds: [Build]) -> Bool {
  every at, build in builds { can_follow(build, builds[..at]) }
}

// Moves each build after its parents, and otherwise keeps the order. Returns none if that can't be
// done, as when two builds would descend from each other.
pub fn put_parents_first(builds: [Build]) -> List<Build>? {
  claim if result is some(ordered) {
    has_parents_first(ordered) and is_permutation(ordered, builds)
  }

  claim if has_parents_first(builds) { result is some(ordered) and ordered == builds }

  var ordered = List<Build>(), waiting = copy builds
  while not waiting.is_empty() {
    invariant has_parents_first(ordered) and is_permutation(ordered + waiting, builds)
    invariant if has_parents_first(builds) { ordered + waiting == builds }

    at = try waiting.find_where(build => can_follow(build, ordered))
    ordered.push(waiting.remove(at))
  }

  ordered
}

// A build's history is the build itself and all of its ancestors.
pub type Lineage { pub readonly builds: List<Build>, histories: Map<BuildId, Set<BuildId>> }
  claim has_whole_histories(@histories)
  claim every id: BuildId {
    every other: BuildId {
      if lists(@histories, id, other) { has_build(@builds, other) }
    }
  }

// Whether each build has all of its ancestors' ancestors.
spec fn has_whole_histories(histories: Map<BuildId, Set<BuildId>>) -> Bool {
  every build: BuildId {
    every ancestor: BuildId {
      every other: BuildId {
        if lists(histories, build, ancestor) and lists(histories, ancestor, other) {
          lists(histories, build, other)
        }
      }
    }
  }
}

pub fn Lineage.new(builds: [Build]) -> Lineage {
  require has_parents_first(builds)
  claim result.builds == builds

  // A build contains itself and whatever its parents contain, and nothing else.
  claim every build in builds {
    every other: BuildId {
      result.contains(build.id, other)
        == (other == build.id or any parent in build.parents { result.contains(parent, other) })
    }
  }

  // No build descends from itself.
  claim every build in builds {
    every parent in build.parents { not result.contains(parent, build.id) }
  }

  var histories = Map<BuildId, Set<BuildId>>()
  for at, build in builds {
    invariant has_whole_histories(histories)
    invariant every id: BuildId { histories.has(id) == has_build(builds[..at], id) }
    invariant every done in builds[..at] {
      every parent in done.parents { histories.has(parent) }
    }

    invariant every done in builds[..at] {
      every other: BuildId {
        lists(histories, done.id, other)
          == (other == done.id or any parent in done.parents { lists(histories, parent, other) })
      }
    }

    invariant every id: BuildId {
      every other: BuildId {
        if lists(histories, id, other) { histories.has(other) }
      }
    }

    invariant every done in builds[..at] {
      every parent in done.parents { not lists(histories, parent, done.id) }
    }

    prove not histories.has(build.id)
    spec before = histories
    histories[build.id] = history_of(build, histories)
    prove every id: BuildId {
      every other: BuildId {
        lists(histories, id, other)
          == if id == build.id {
            other == id or any parent in build.parents { lists(before, parent, other) }
          } else {
            lists(before, id, other)
          }
      }
    }
  }

  Lineage { builds: copy builds, histories }
}

fn history_of(build: Build, histories: Map<BuildId, Set<BuildId>>) -> Set<BuildId> {
  claim every other: BuildId {
    result.has(other)
      == (other == build.id or any parent in build.parents { lists(histories, parent, other) })
  }

  var history = Set<BuildId>()
  for at, parent in build.parents {
    invariant every other: BuildId {
      history.has(other) == any done in build.parents[..at] { lists(histories, done, other) }
    }

    history.add_all(histories.get(parent) else panic("parents come first"))
  }

  history.add(build.id)
  history
}

// Whether `build` is `other`, or one of its descendants.
pub fn Lineage.contains(self, build: BuildId, other: BuildId) -> Bool {
  lists(@histories, build, other)
}

// Whether two builds have any history in common.
pub fn Lineage.are_related(self, first: BuildId, second: BuildId) -> Bool {
  @builds.any(it => @contains(first, it.id) and @contains(second, it.id))
}

// Whether `build` contains all the history that `first` has in common with any of `others`.
pub fn Lineage.covers_shared(self, build: BuildId, first: BuildId, others: [BuildId]) -> Bool {
  claim result == every it in @builds {
    every other in others {
      if @contains(first, it.id) and @contains(other, it.id) { @contains(build, it.id) }
    }
  }

  history = @histories.get(first) else return true

  // A suggestion asks this very many times, and on one line these two settle it without a search.
  if @contains(build, first) { return true }
  if history.has(first) and others.any(other => @contains(other, first)) { return false }

  history.all(id => @contains(build, id) or not others.any(other => @contains(other, id)))
}

fn lists(histories: Map<BuildId, Set<BuildId>>, build: BuildId, other: BuildId) -> Bool {
  histories.get(build) is some(history) and history.has(other)
}
