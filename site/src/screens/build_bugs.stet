// Every bug in one build, with its mark on each platform.
import fields
import extra/data_table
import ../parts/badges { MarkLabel, SeverityBadge }
import ../rules/builds { Build }
import ../rules/marks { Mark, mark_of, overall_mark }
import ../rules/register { BugId, Severity }
import ../store

data BugRow { number: Int, title: Text, severity: Severity, mark: Mark }
BugRow is fields.Fields

pub view BuildBugs(build: Build) {
  live rows = store.register.bugs.map(bug => BugRow {
    number: Int(bug.id),
    title: bug.title,
    severity: bug.severity,
    mark: overall_mark(store.lineage, bug.evidence, build),
  })

  live platforms = store.register.platforms_of(build)
  live columns = [
    data_table.column("title", "Bug", cell_class: "wrap"),
    data_table.column("severity", "Severity"),
    data_table.column("mark", "Overall"),
  ] + @platforms.map(it => data_table.column("on-{it.id}", it.name, has_data: false))
  live table =
    data_table.table(@rows, row => "{row.number}", @columns, default_sort: "mark,severity")

  <section class="panel stack every-bug">
    <h2>"Every bug in this build"</h2>
    <data_table.Table
      table={@table}
      label="Bugs in {build.name}"
      empty="No bugs have been reported yet."
    >
      view cell(row, field) {
        match field {
          "title" => <a href="/bugs/{row.number}?build={build.id}">"#{row.number} {row.title}"</a>
          "severity" => <SeverityBadge severity={row.severity}/>
          "mark" => <MarkLabel mark={row.mark}/>
          else => {
            bug = store.register.bug(BugId(row.number)) else return
            platform = @platforms.first_where(it => field == "on-{it.id}") else return
            <MarkLabel mark={mark_of(store.lineage, bug.evidence, build.id, platform.id)}/>
          }
        }
      }
    </data_table.Table>
    if @rows.size > 10 { <data_table.Footer table={@table}/> }
  </section>
}
