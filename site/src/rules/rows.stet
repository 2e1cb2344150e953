// Sorts builds into the map's rows. A row is only a way to draw them, and a line may have several.
import ./builds { Build, Lineage }

// Each of its builds descends from the one before.
pub data Row { line: Text, builds: List<Build> }

// Builds that share a line but not its descent get a second row, so that nothing is drawn
// downstream of a build that it doesn't contain. Which fork moves depends on the order of entry, so
// the rows mustn't decide what's current.
pub fn rows_of(lineage: Lineage) -> List<Row> {
  var rows = List<Row>()
  for build in lineage.builds {
    if rows.find_where(row => row.goes_on_to(lineage, build)) is some(at) {
      rows[at].builds.push(build)
    } else {
      rows.push(Row { line: build.line, builds: [build] })
    }
  }

  rows
}

fn Row.goes_on_to(self, lineage: Lineage, build: Build) -> Bool {
  @line == build.line and @builds.last() is some(last) and lineage.contains(build.id, last.id)
}

// The same builds, in the order of the map's rows.
pub fn by_row(lineage: Lineage, builds: [Build]) -> List<Build> {
  claim is_permutation(result, builds)

  drawn = rows_of(lineage).flat_map(row => row.builds.map(it => it.id))
  builds.sorted_by(build => drawn.find(build.id) else panic("every build is in a row"))
}
