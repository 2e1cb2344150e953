// Draws one bug's marks on the map of the builds, so that you can see it spread and stop.
import icons { Icon }
import page
import ../parts/badges { MarkIcon, Pips }
import ../rules/builds { BuildId }
import ../rules/marks { overall_mark }
import ../rules/register { Bug }
import ../store
import ./layout { Grid, Station, lay_out }
import ./line_map { LineNames }

const grid = Grid { across: 92, down: 100 }

pub view BugMap(bug: Bug, selected: BuildId?, suggested: BuildId?, on.select: BuildId) {
  live layout = lay_out(store.lineage, store.register.builds, :packed)
  live marks =
    Map.of(store.register.builds, it => (it.id, overall_mark(store.lineage, bug.evidence, it)))
  live width = @layout.column_count() * grid.across
  live height = @layout.rows.size * grid.down

  task show_selected {
    restart on selected

    if selected is some(build) { Window.scroll_into_view("stop-{build}") }
  }

  <div class="bug-map">
    <LineNames layout={@layout} grid={grid}/>
    <Scroller>
      <div class="sheet" id="map-sheet" style.width="{@width}px" style.height="{@height}px">
        <svg width={@width} height={@height} aria-hidden="true">
          // The straight tracks go on top, in a casing, so that a crossing doesn't look like a
          // junction.
          for at, track in @layout.tracks.sorted_by(it => it.from?.row == it.to.row) key at {
            <path class="casing" d={grid.path(track)}/>
            <path data-mark={@marks.get(track.parent)} d={grid.path(track)}/>
          }
        </svg>
        for station in @layout.stations key station.build.id {
          <Stop
            bug={bug}
            station={station}
            is_selected={selected == station.build.id}
            is_suggested={suggested == station.build.id}
            on.select={on.select(station.build.id)}
          />
        }
      </div>
    </Scroller>
  </div>
}

// Many browsers hide a scroll bar until it's used, so this has an arrow at each side. The styles
// show one just where there's more to see.
view Scroller(children: view()) {
  <div class="viewport">
    <div class="scroller" id="map-frame">
      children()
      <Arrow side="earlier" icon={icons.chevron_left} frames={-0.7}/>
      <Arrow side="later" icon={icons.chevron_right} frames={0.7}/>
    </div>
  </div>
}

view Arrow(side: Literal, icon: icons.Drawing, frames: F64) {
  fn scroll() {
    (some(frame), some(sheet)) = (page.rect("#map-frame"), page.rect("#map-sheet")) else return
    left = frame.x - sheet.x + frames * frame.width
    Window.scroll("map-frame", left.to_int_clamped(0, Int.max_value()), 0)
  }

  <div class="edge {side}">
    <button class="icon small" aria-label="Scroll to {side} builds" on.click={scroll()}>
      <Icon name={icon}/>
    </button>
  </div>
}

view Stop(bug: Bug, station: Station, is_selected: Bool, is_suggested: Bool, on.select) {
  build = station.build
  mark = overall_mark(store.lineage, bug.evidence, build)
  (x, y) = grid.point(station.place)

  <button
    class="plain stop"
    class.suggested={is_suggested}
    id="stop-{build.id}"
    style.left="{x}px"
    style.top="{y}px"
    aria-label="{build.name}: {mark.label}"
    aria-pressed={is_selected}
    data-tip="{build.name} · {store.platform_summary(bug, build)}"
    on.click={on.select()}
  >
    if bug.evidence.fixes.any(fix => fix.build == build.id) {
      <span class="tag">"fix"</span>
    } else if bug.evidence.fixes.any(fix => fix.copies.has(build.id)) {
      <span class="tag copy">"copy"</span>
    }
    <MarkIcon mark={mark}/>
    <Pips marks={store.platform_marks(bug, build)}/>
    <span class="name">{build.name}</span>
  </button>
}
