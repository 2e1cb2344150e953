// Lays builds out like a railway map, with one or more rows for each line and a station for each
// build.
import ../rules/builds { Build, BuildId, Lineage }
import ../rules/rows { rows_of }

pub data Place { column: Int, row: Int }
pub data Station { build: Build, place: Place, hue: Int }

// Where a track has room to run without passing through another build's station.
pub type Route = along_child_row | along_parent_row | between_rows

// `from` is none if the parent is left off the map.
pub data Track { parent: BuildId, from: Place?, to: Place, route: Route, hue: Int }

pub data RowLabel { line: Text, hue: Int }

// The size of a column and a row, in pixels.
pub data Grid { across: Int, down: Int }

pub data Layout { rows: List<RowLabel>, stations: List<Station>, tracks: List<Track> }

pub type Spacing =
  | column_each  // So that a table can go under the map.
  | packed       // Each build is just to the right of its ancestors.

const hue_count = 5

pub fn lay_out(lineage: Lineage, shown: [Build], spacing: Spacing) -> Layout {
  var layout = Layout { rows: [], stations: [], tracks: [] }
  var row_of = Map<BuildId, Int>()
  for number, row in rows_of(lineage) {
    if not shown.any(build => row.builds.has(build)) { continue }
    for build in row.builds { row_of[build.id] = layout.rows.size }
    layout.rows.push(RowLabel { line: row.line, hue: number % hue_count + 1 })
  }

  for position, build in shown {
    row = row_of.get(build.id) else panic("every build is in a row")
    column = if spacing == :packed { layout.column_after(lineage, build) } else { position }
    layout.stations.push(Station { build, place: Place { column, row }, hue: layout.rows[row].hue })
  }

  layout.tracks =
    layout.stations.flat_map(it => it.build.parents.map(parent => layout.track(parent, it)))
  layout
}

fn Layout.column_after(self, lineage: Lineage, build: Build) -> Int {
  ancestors = @stations.filter(it => lineage.contains(build.id, it.build.id))
  ancestors.map(it => it.place.column + 1).max() else 0
}

fn Layout.track(self, parent: BuildId, child: Station) -> Track {
  (to, hue) = (child.place, child.hue)
  track = Track { parent, from: none, to, route: :along_child_row, hue }
  start = @stations.first_where(it => it.build.id == parent) else return track
  from = start.place
  is_first = not @stations.any(it => it.place.row == to.row and it.place.column < to.column)
  if is_first or from.row == to.row { return Track { ..track, from } }

  // It's a merge, which keeps the color of the line that it comes from.
  route: Route = if @is_clear(from.row, from, to) { :along_parent_row } else { :between_rows }
  Track { ..track, from, route, hue: start.hue }
}

fn Layout.is_clear(self, row: Int, from: Place, to: Place) -> Bool {
  not @stations.any(it => it.place.row == row and from.column < it.place.column < to.column)
}

pub fn Layout.column_count(self) -> Int { @stations.map(it => it.place.column + 1).max() else 0 }

// The middle of a place, in pixels.
pub fn Grid.point(self, place: Place) -> (Int, Int) {
  (place.column * @across + @across / 2, place.row * @down + @down / 2)
}

// The track as an SVG path. It changes rows only between two columns, where there are no stations.
pub fn Grid.path(self, track: Track) -> Text {
  (x, y) = @point(track.to)
  from = track.from else return "M{x - @across / 2} {y} H{x}"
  (start_x, start_y) = @point(from)
  start = "M{start_x} {start_y}"
  if start_y == y { return "{start} H{x}" }

  match track.route {
    :along_child_row => "{start} {bend(start_x, start_y, start_x + @across, y)} H{x}"
    :along_parent_row => "{start} H{x - @across} {bend(x - @across, start_y, x, y)}"
    :between_rows => {
      gutter = if start_y < y { y - @down / 2 } else { y + @down / 2 }
      leave = bend(start_x, start_y, start_x + @across, gutter)
      "{start} {leave} H{x - @across} {bend(x - @across, gutter, x, y)}"
    }
  }
}

fn bend(x1: Int, y1: Int, x2: Int, y2: Int) -> Text {
  middle = (x1 + x2) / 2
  turn = min((y2 - y1).abs() / 2, (x2 - x1) / 4)
  fall = if y2 > y1 { turn } else { -turn }
  "H{middle - turn} Q{middle} {y1} {middle} {y1 + fall} V{y2 - fall} Q{middle} {y2} {middle + turn} {y2} H{x2}"
}
