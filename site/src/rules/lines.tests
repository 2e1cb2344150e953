import ./helpers { build }

fn names(builds: [Build]) -> Text { builds.map(it => it.name).join(" ") }

test "a fork inside a line gets a line of its own" {
  lineage = Lineage([build(1, []), build(2, [1]), build(3, [1]), build(4, [2]), build(5, [3])])
  expect lines_of(lineage).map(line => names(line.builds)) == ["b1 b2 b4", "b3 b5"]
}

test "a candidate stays open until a later one on its line, or a release" {
  first = Build { ..build(2, [1], line: "1.0"), stage: :candidate }
  second = Build { ..build(3, [2], line: "1.0"), stage: :candidate }
  other = Build { ..build(4, [3], line: "demo"), stage: :candidate }
  nightly = build(5, [3], line: "1.0")
  builds: List<Build> = [build(1, []), first, second, other, nightly]
  expect names(open_candidates(Lineage(builds))) == "b3 b4"
  expect names(current_builds(Lineage(builds))) == "b3 b4 b1 b5"

  shipped = Build { ..build(6, [5], line: "1.0"), stage: :shipped }
  expect names(open_candidates(Lineage(builds + [shipped]))) == "b4"
}

test "a line that's been merged back is no longer current" {
  builds: List<Build> = [build(1, []), build(2, [1], line: "co-op")]
  expect names(current_builds(Lineage(builds))) == "b1 b2"
  expect names(current_builds(Lineage(builds + [build(3, [1, 2])]))) == "b3"
}

test "a line stays current when it's another that's been merged back" {
  sides = [build(2, [1], line: "co-op"), build(3, [1], line: "demo")]
  lineage = Lineage([build(1, []), sides[0], sides[1], build(4, [1, 2])])
  expect names(current_builds(lineage)) == "b4 b3"
}
