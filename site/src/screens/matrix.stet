// The table of every bug in every build, with the map of the builds as its heading.
import fields
import extra/data_table
import ../map/layout { Grid, Layout, lay_out }
import ../map/line_map { LineMap, LineNames }
import ../parts/badges { Legend, MarkIcon, Pips, SeverityBadge }
import ../parts/platform_picker { PlatformPicker }
import ../rules/builds { Build, PlatformId }
import ../rules/marks { Mark, mark_of, overall_mark }
import ../rules/register { Bug, BugId, Severity }
import ../rules/states { state_of }
import ../store

const grid = Grid { across: 58, down: 28 }

// Older builds are left out until they're asked for, unless they're still current.
const recent_count = 15

data BugRow {
  number: Int,
  title: Text,
  details: Text,
  severity: Severity,
  state: Text,
  tag: Text = "",
}

BugRow is fields.Fields

const columns = [
  data_table.column("number", "Number", also_shows: ["tag"]),
  data_table.column("title", "Bug", also_shows: ["details"]),
  data_table.column(
    "severity",
    "Severity",
    filter: true,
    options: Severity.all.map(it => data_table.FilterOption { value: it.name, label: it.label }),
    searchable: false,
  ),
  data_table.column("state", "State", filter: true, searchable: false),
]

fn row_of(bug: Bug) -> BugRow {
  BugRow {
    number: Int(bug.id),
    title: bug.title,
    details: bug.details,
    severity: bug.severity,
    state: state_of(store.lineage, bug.evidence, store.current).label,
  }
}

// The search matches any part of a text. So a row has its "#30" only while that's a whole word of
// the search, or "#3" would find it too.
fn tagged(row: BugRow, words: [Text]) -> BugRow {
  tag = "#{row.number}"
  if words.has(tag) { BugRow { ..row, tag } } else { row }
}

pub view Matrix() {
  var asked_for: PlatformId? = none
  var shows_all = false
  var query = data_table.Query {}

  live platform = store.register.platforms.first_where(it => it.id == @asked_for)?.id
  live rows = store.register.bugs.map(bug => row_of(bug))
  live tags = @query.search_words().filter(word => word.starts_with("#"))
  live tagged_rows = @rows.map(row => tagged(row, @tags))
  live table = data_table.table(
    @tagged_rows,
    row => "{row.number}",
    columns,
    @query,
    default_sort: "severity,number",
    on.query: @query = value,
  )
  live older_count = max(store.register.builds.size - recent_count, 0)
  live recent = store.register.builds[..@older_count].filter(build => store.current.has(build))
    + store.register.builds[@older_count..]
  live shown = if @shows_all { store.register.builds } else { @recent }
  live layout = lay_out(store.lineage, @shown, :column_each)

  // Where the builds don't all fit, the newest matter most.
  task show_newest {
    restart on @shown.size

    Window.scroll("matrix", @shown.size * grid.across, 0)
  }

  <section class="panel stack" aria-label="Bugs in each build">
    <div class="row">
      <data_table.Search table={@table} label="Search bugs"/>
      <data_table.Filter table={@table} field="severity"/>
      <data_table.Filter table={@table} field="state"/>
      if @recent.size < store.register.builds.size {
        <button on.click={@shows_all = not @shows_all}>
          if @shows_all {
            "Show recent builds"
          } else {
            "Show all {store.register.builds.size} builds"
          }
        </button>
      }
      <PlatformPicker
        platforms={store.register.platforms}
        chosen={@platform}
        on.choose={@asked_for = value}
      />
    </div>
    <Legend>
      if @platform is none and store.register.platforms.size > 1 {
        <span>
          "A build shows its worst platform. Its pips are {store.register.platforms.map(it => it.name).join(", ")}."
        </span>
      }
    </Legend>
    <div class="scroller" id="matrix">
      <table class="matrix" style.--column="{grid.across}px">
        <Heading layout={@layout}/>
        <tbody>
          for row in @table.page key row.id {
            bug = store.register.bug(BugId(row.record.number)) else continue
            <BugLine bug={bug} builds={@shown} platform={@platform}/>
          }
        </tbody>
      </table>
    </div>
    if @table.page.is_empty() {
      <data_table.NoRows table={@table} empty="No bugs have been reported yet."/>
    }
    if @rows.size > 10 { <data_table.Footer table={@table}/> }
  </section>
}

view Heading(layout: Layout) {
  <thead>
    <tr>
      <td class="lead"><LineNames layout={layout} grid={grid}/></td>
      <td class="map" colspan={layout.stations.size}><LineMap layout={layout} grid={grid}/></td>
    </tr>
    <tr>
      <th class="lead" scope="col">"Bug"</th>
      for station in layout.stations key station.build.id {
        <th class="build" scope="col" data-hue={station.hue} data-stage={station.build.stage}>
          <a
            href="/builds/{station.build.id}"
            data-tip="{station.build.name}, {station.build.stage.label.lower_ascii()}"
          >
            {station.build.name}
          </a>
        </th>
      }
    </tr>
  </thead>
}

view BugLine(bug: Bug, builds: [Build], platform: PlatformId?) {
  <tr data-bug={Int(bug.id)}>
    <th class="lead" scope="row">
      <a href="/bugs/{bug.id}">{bug.title}</a>
      <small>"#{bug.id} " <SeverityBadge severity={bug.severity}/></small>
    </th>
    for build in builds {
      <td><Cell bug={bug} build={build} platform={platform}/></td>
    }
  </tr>
}

view Cell(bug: Bug, build: Build, platform: PlatformId?) {
  if platform is some(only) and not build.platforms.has(only) {
    <span class="sr-only">"Not made for this platform"</span>
    return
  }

  mark = match platform {
    some(only) => mark_of(store.lineage, bug.evidence, build.id, only)
    none => overall_mark(store.lineage, bug.evidence, build)
  }

  <a
    class="cell"
    href="/bugs/{bug.id}?build={build.id}"
    aria-label="#{bug.id} in {build.name}: {mark.label}"
    data-tip={store.platform_summary(bug, build)}
  >
    <MarkIcon mark={mark}/>
    if platform is none { <Pips marks={store.platform_marks(bug, build)}/> }
  </a>
}
