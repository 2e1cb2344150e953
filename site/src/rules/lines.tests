import ./builds { Stage, put_parents_first }
import ./helpers { build, console, pc }

fn names(builds: [Build]) -> Text { builds.map(it => it.name).join(" ") }

test "a candidate stays open until a later one on its line, or a release" {
  first = Build { ..build(2, [1], line: "1.0"), stage: :candidate }
  second = Build { ..build(3, [2], line: "1.0"), stage: :candidate }
  other = Build { ..build(4, [3], line: "demo"), stage: :candidate }
  nightly = build(5, [3], line: "1.0")
  builds: List<Build> = [build(1, []), first, second, other, nightly]
  expect names(open_candidates(Lineage(builds), [])) == "b3 b4"
  expect names(current_builds(Lineage(builds), [])) == "b3 b4 b1 b5"

  shipped = Build { ..build(6, [5], line: "1.0"), stage: :shipped }
  expect names(open_candidates(Lineage(builds + [shipped]), [])) == "b4"
}

test "a line that's been merged back is no longer current" {
  builds: List<Build> = [build(1, []), build(2, [1], line: "co-op")]
  expect names(current_builds(Lineage(builds), [])) == "b1 b2"
  expect names(current_builds(Lineage(builds + [build(3, [1, 2])]), [])) == "b3"
}

test "a line stays current when it's another that's been merged back" {
  sides = [build(2, [1], line: "co-op"), build(3, [1], line: "demo")]
  lineage = Lineage([build(1, []), sides[0], sides[1], build(4, [1, 2])])
  expect names(current_builds(lineage, [])) == "b4 b3"
}

test "a retired line loses its candidate and its newest build, on each fork of that name" {
  candidate = Build { ..build(2, [1], line: "vr"), stage: :candidate }
  forks = [build(3, [2], line: "vr"), build(4, [2], line: "VR")]
  child = Build { ..build(5, [3], line: "arcade"), stage: :candidate }
  lineage = Lineage([build(1, []), candidate, forks[0], forks[1], child])
  expect names(current_builds(lineage, [])) == "b2 b5 b1 b3 b4"
  expect names(current_builds(lineage, ["Vr"])) == "b5 b1"
  expect names(open_candidates(lineage, ["Vr"])) == "b5"
}

test "a release on a retired line is current just while players have it" {
  builds: List<Build> = [build(1, []), Build { ..build(2, [1], line: "1.0"), stage: :shipped }]
  expect names(current_builds(Lineage(builds), ["1.0"])) == "b1 b2"

  patched = Lineage(builds + [Build { ..build(3, [2], line: "1.1"), stage: :shipped }])
  expect names(current_builds(patched, [])) == "b1 b2 b3"
  expect names(current_builds(patched, ["1.0"])) == "b1 b3"
}

type Pick = Int where 0 <= it <= 5

data Drawn {
  parents: [Pick; 2],
  root: Pick,
  line: Pick,
  is_capital: Bool,
  stage: Stage,
  only_pc: Bool?,
}

fn lineage_of(drawn: [Drawn]) -> Lineage {
  Lineage(List.filled_by(drawn.size, at => {
    it = drawn[at]
    parents: List<Int> = if at == 0 or it.root == 5 {
      []
    } else {
      it.parents.map(pick => pick % at)
    }

    line = if it.is_capital { "Line {it.line % 3}" } else { "line {it.line % 3}" }
    Build {
      ..build(at, parents, line: line),
      stage: it.stage,
      platforms: match it.only_pc {
        some(true) => [pc]
        some(false) => [console]
        none => [pc, console]
      },
    }
  }))
}

// Ships the builds in turn. On each of its platforms, a release updates those that it descends
// from.
fn with_players(lineage: Lineage) -> List<Build> {
  [pc, console].flat_map(platform => {
    var installed = List<Build>()
    for it in lineage.builds {
      if it.stage != :shipped or not it.platforms.has(platform) { continue }
      installed.retain(earlier => not lineage.contains(it.id, earlier.id))
      installed.push(it)
    }

    installed
  })
}

fn descendants(lineage: Lineage, of: Build) -> List<Build> {
  lineage.builds.filter(it => it != of and lineage.contains(it.id, of.id))
}

fn line_of(it: Build) -> Text { it.line.upper_ascii() }

// The lines of the parents of its line's first build, and those that they came from.
fn came_from(lineage: Lineage, of: Build) -> List<Text> {
  own = lineage.builds.filter(it => line_of(it) == line_of(of) and lineage.contains(of.id, it.id))
  firsts = own.filter(it => not own.any(earlier => descendants(lineage, earlier).has(it)))
  lineage.builds
    .filter(parent => firsts.any(it => it.parents.has(parent.id)))
    .flat_map(parent => came_from(lineage, parent) + [line_of(parent)])
}

fn is_worked_on(lineage: Lineage, it: Build) -> Bool {
  later = descendants(lineage, it)
  on_its_line = later.filter(other => line_of(other) == line_of(it))
  is_open = it.stage == :candidate and on_its_line.all(other => other.stage == :internal)
  has_gone_back = later.any(other => came_from(lineage, it).has(line_of(other)))
  is_open or on_its_line.is_empty() and not has_gone_back
}

fn sorted_names(builds: [Build]) -> Text { names(builds.sorted_by(it => Int(it.id))) }

test "the current builds are just those that players have or the team is working on, once each" (
  drawn: [Drawn; 7],
  retiring: [Pick; 2],
) {
  lineage = lineage_of(drawn)
  retired = retiring.map(it => "LINE {it}")
  worked_on = lineage.builds.filter(it => is_worked_on(lineage, it))
  expected = with_players(lineage) + worked_on.filter(it => not retired.has(line_of(it)))
  expect sorted_names(current_builds(lineage, retired))
    == names(lineage.builds.filter(it => expected.has(it)))
}

test "the same builds are current and open, in whatever order they were entered" (
  drawn: [Drawn; 7],
  turns: [Pick; 7],
) {
  one = lineage_of(drawn)
  shuffled = one.builds.sorted_by(it => turns[Int(it.id)])
  other = Lineage(put_parents_first(shuffled) else panic("they have no cycle"))
  expect sorted_names(current_builds(one, [])) == sorted_names(current_builds(other, []))
  expect sorted_names(open_candidates(one, [])) == sorted_names(open_candidates(other, []))
}

test "a name is listed once, however its builds spell it and however they fork" {
  sides = [build(2, [1], line: "vr"), build(3, [1], line: "VR")]
  expect line_names([build(1, []), sides[0], sides[1], build(4, [1])]) == ["main", "vr"]
}
