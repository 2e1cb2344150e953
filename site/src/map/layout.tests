import ../rules/helpers { build, two_lines }

const grid = Grid { across: 40, down: 20 }

fn places(layout: Layout) -> Text {
  layout.stations.map(it => "{it.place.column},{it.place.row}").join(" ")
}

test "each line has a row, and each build a column or the first that's free" {
  lineage = two_lines()
  expect places(lay_out(lineage, lineage.builds, :column_each)) == "0,0 1,0 2,0 3,0 4,0 5,1 6,1 7,1"
  expect places(lay_out(lineage, lineage.builds, :packed)) == "0,0 1,0 2,0 3,0 4,0 2,1 3,1 4,1"
}

test "a branch drops to its own row at once" {
  layout = lay_out(two_lines(), two_lines().builds, :column_each)
  expect grid.path(layout.tracks[0]) == "M20 10 H60"
  expect grid.path(layout.tracks[4]) == "M60 10 H70 Q80 10 80 20 V20 Q80 30 90 30 H100 H220"
}

test "a merge keeps clear of the builds that its parent's line has made since" {
  side = [build(2, [1], line: "side"), build(3, [2], line: "side")]
  for (parent, route) in [(3, Route.along_parent_row), (2, :between_rows)] {
    lineage = Lineage([build(1, []), side[0], side[1], build(4, [1, parent])])
    expect lay_out(lineage, lineage.builds, :column_each).tracks.last()?.route == route
  }
}

test "a line with no builds on show has no row, and a hidden parent leaves a stub" {
  layout = lay_out(two_lines(), two_lines().builds[6..], :packed)
  expect layout.rows == [RowLabel { line: "release", hue: 2 }]
  expect layout.tracks.map(track => grid.path(track)) == ["M0 10 H20", "M20 10 H60"]
}

test "a track between rows runs halfway from one to the other" {
  (from, to) = (Place { column: 1, row: 1 }, Place { column: 3, row: 0 })
  track = Track { parent: BuildId(2), from, to, route: :between_rows, hue: 1 }
  expect grid.path(track)
    == "M60 30 H75 Q80 30 80 25 V25 Q80 20 85 20 H100 H100 H115 Q120 20 120 15 V15 Q120 10 125 10 H140"
}
