import ./helpers { build }

fn history(lineage: Lineage, id: Int) -> List<Int> {
  lineage.builds.filter(other => lineage.contains(BuildId(id), other.id)).map(it => Int(it.id))
}

test "a build contains its ancestors, by every parent, and not its siblings" {
  lineage = Lineage([build(1, []), build(2, [1]), build(3, [1]), build(4, [2, 3]), build(5, [3])])
  expect history(lineage, 1) == [1]
  expect history(lineage, 3) == [1, 3]
  expect history(lineage, 4) == [1, 2, 3, 4]
  expect history(lineage, 5) == [1, 3, 5]
}

test "a build that was registered late goes before its child" {
  ordered = put_parents_first([build(1, []), build(2, [4]), build(3, [1]), build(4, [1])])
  expect ordered.map(builds => builds.map(it => Int(it.id))) == some([1, 3, 4, 2])
}

test "builds that can't be put in order are refused" {
  expect put_parents_first([build(1, [2]), build(2, [1])]) is none
  expect put_parents_first([build(1, [1])]) is none
  expect put_parents_first([build(1, [9])]) is none
  expect put_parents_first([build(1, []), build(1, [])]) is none
}
