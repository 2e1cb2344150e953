// Draws the lines of builds, each in its own color.
import ../parts/retired_badge { RetiredBadge }
import ./layout { Grid, Layout }

// Its stations are plain dots, for the columns of a table below it to name.
pub view LineMap(layout: Layout, grid: Grid) {
  width = layout.column_count() * grid.across
  height = layout.rows.size * grid.down

  <svg class="line-map" width={width} height={height} aria-hidden="true">
    for at, station in layout.stations key at {
      (x, y) = grid.point(station.place)
      <line class="guide" x1={x} y1={y} x2={x} y2={height}/>
    }
    for at, track in layout.tracks key at {
      <path
        class="track"
        class.stub={track.from is none}
        data-hue={track.hue}
        d={grid.path(track)}
      />
    }
    for at, station in layout.stations key at {
      (x, y) = grid.point(station.place)
      stage = station.build.stage
      <circle
        data-hue={station.hue}
        data-stage={stage}
        cx={x}
        cy={y}
        r={if stage == :internal { 4 } else { 7 }}
      />
    }
  </svg>
}

pub view LineNames(layout: Layout, grid: Grid) {
  <ul class="line-names" aria-label="Lines">
    for at, row in layout.rows key at {
      <li style.height="{grid.down}px">
        <span data-hue={row.hue}>{row.line}</span><RetiredBadge line={row.line}/>
      </li>
    }
  </ul>
}
