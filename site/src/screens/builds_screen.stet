// The list of builds, with the newest first, and the list of their lines.
import fields
import icons { Icon }
import extra/data_table { DataTable }
import ../app { Shell }
import ../forms/build_form { NewBuildForm }
import ../parts/badges { VerdictLabel }
import ../parts/retired_badge { RetiredBadge }
import ../rules/builds { Build, BuildId }
import ../rules/release
import ../store
import ./line_list { LineList }

data BuildRow { id: Int, name: Text, line: Text, parents: Text, platforms: Text, stage: Text }
BuildRow is fields.Fields

const columns = [
  data_table.column("name", "Build"),
  data_table.column("line", "Line", filter: true),
  data_table.column("parents", "Built from"),
  data_table.column("platforms", "Made for"),
  data_table.column("stage", "Stage", filter: true),
  data_table.column("verdict", "Blockers", has_data: false),
]

fn row_of(build: Build) -> BuildRow {
  BuildRow {
    id: Int(build.id),
    name: build.name,
    line: build.line,
    parents: build.parents.map(it => store.register.build_name(it)).join(" + "),
    platforms: store.register.platforms_of(build).map(it => it.name).join(", "),
    stage: build.stage.label,
  }
}

view BuildsScreen() at "/builds" in Shell {
  var is_adding = false

  live rows = store.register.builds.reversed().map(build => row_of(build))
  live table = data_table.table(@rows, row => "{row.id}", columns)

  <title>"Builds · Bugs Across Builds"</title>
  <header>
    <hgroup><h1>"Builds"</h1><p>"Open one to see its blockers, and what to retest."</p></hgroup>
    <button class="primary" on.click={@is_adding = true}>
      <Icon name={icons.plus}/>"Add a build"
    </button>
  </header>
  <div class="builds-layout">
    <section class="panel">
      <DataTable table={@table} label="Builds" empty="There are no builds yet.">
        view cell(row, field) {
          match field {
            "name" => <a class="row-link" href="/builds/{row.id}">{row.name}</a>
            "line" => <span>{row.line}<RetiredBadge line={row.line}/></span>
            "verdict" => {
              build = store.register.build(BuildId(row.id)) else return
              <VerdictLabel verdict={release.verdict(store.lineage, store.register.bugs, build)}/>
            }
            else => "{@table.cell_text(row, field)}"
          }
        }
      </DataTable>
    </section>
    <LineList/>
  </div>
  if @is_adding {
    <NewBuildForm first_parent={store.register.builds.last()?.id} on.close={@is_adding = false}/>
  }
}
