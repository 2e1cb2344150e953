import ./rules/marks { Mark, overall_mark }

test "the example shows every mark, and nothing in it is logged in the future" {
  now = Moment.from_ms(1_800_000_000_000)
  register = example(now, 1)
  lineage = register.lineage()
  shown = register.bugs.flat_map(
    bug => register.builds.map(it => overall_mark(lineage, bug.evidence, it))
  )
  expect Mark.all.all(mark => shown.has(mark))
  expect register.bugs.all(bug => bug.evidence.passes.all(pass => pass.at < now))
}
