// Where a bug stands in the game as a whole, which goes by the current builds.
import ./builds { Build, Lineage }
import ./evidence { Evidence }
import ./lines { current_builds, is_replaced }
import ./marks { mark_of, overall_mark }

pub table State   | label: Str {
  open            | "Open in a current build"
  open_in_shipped | "Open only in a shipped build"
  waiting         | "Waiting for retests"
  verified        | "Verified in all current builds"
  none_current    | "No current build"
}

pub fn state_of(lineage: Lineage, evidence: Evidence, current: [Build]) -> State {
  claim (result == :none_current) == current.is_empty()
  claim (result == :verified)
    == (not current.is_empty() and every build in current {
      every platform in build.platforms {
        mark_of(lineage, evidence, build.id, platform) == :verified
      }
    })

  claim (result is :open | :open_in_shipped)
    == any build in current { is_open_in(lineage, evidence, build) }
  claim (result == :open) == any build in current {
    build.stage != :shipped and is_open_in(lineage, evidence, build)
  }

  if current.is_empty() { return :none_current }

  marks = current.map(build => (build.stage, overall_mark(lineage, evidence, build)))
  if marks.any(((stage, mark)) => mark.is_open and stage != :shipped) { return :open }
  if marks.any(((_, mark)) => mark.is_open) { return :open_in_shipped }
  if marks.all(((_, mark)) => mark == :verified) { :verified } else { :waiting }
}

spec fn is_open_in(lineage: Lineage, evidence: Evidence, build: Build) -> Bool {
  any platform in build.platforms { mark_of(lineage, evidence, build.id, platform).is_open }
}

// A bug that players may still have is always called open, whichever lines are retired.
pub proof fn players_are_not_forgotten(
  lineage: Lineage,
  retired: [Text],
  evidence: Evidence,
  release: Build,
) {
  require lineage.builds.has(release) and release.stage == :shipped
  require is_open_in(lineage, evidence, release) and not is_replaced(lineage, release)

  claim if current_builds(lineage, retired) returns current {
    state_of(lineage, evidence, current) is :open | :open_in_shipped
  }
}
