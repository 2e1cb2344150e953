import ./helpers { build }

test "a fork inside a line gets a row of its own" {
  lineage = Lineage([build(1, []), build(2, [1]), build(3, [1]), build(4, [2]), build(5, [3])])
  expect rows_of(lineage).map(row => row.builds.map(it => it.name).join(" "))
    == ["b1 b2 b4", "b3 b5"]
}
