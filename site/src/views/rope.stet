// The selected team's chain, drawn over the map. A cell is 100 units wide.
import ../rules/clues { Team }
import ../rules/route { Route }
import ./tent { Tent }

pub view Rope(route: Route) {
  live size = route.entries.size

  <svg class="rope" viewBox="-100 -100 {@size * 100 + 200} {@size * 100 + 200}" aria-hidden="true">
    for i, position in route.camps key position {
      previous = if i == 0 { -1 } else { route.camps[i - 1] }
      (x, y) = center(route.team, position, @size)
      pitch = hop(route.team, center(route.team, previous, @size), (x, y))
      <g class="leg" class.extra={i >= route.clue} style.--order={i}>
        <path class="casing" d={pitch}/>
        <path class="pitch" d={pitch} pathLength="1"/>
        <circle class="camp" cx={x} cy={y} r="29"/>
        <Tent x={F64(x + 27)} y={F64(y + 40)} width={32.0}/>
      </g>
    }
  </svg>
}

fn center(team: Team, position: Int, size: Int) -> (Int, Int) {
  cell = team.cell(position, size)
  (cell.column * 100 + 50, cell.row * 100 + 50)
}

// The rope swings out to one side, so that it clears the numbers on any peaks that it skips.
fn hop(team: Team, from: (Int, Int), to: (Int, Int)) -> Text {
  points = [
    beside(team, from, 20, 21),
    beside(team, from, 42, 48),
    beside(team, to, -42, 48),
    beside(team, to, -20, 21),
  ]

  "M {points[0]} C {points[1..].join(" ")}"
}

// The point that's this far ahead of another, and this far above a row or to the left of a column.
fn beside(team: Team, point: (Int, Int), ahead: Int, aside: Int) -> Text {
  along = if team.heading == :forward { ahead } else { -ahead }
  match team.line.axis {
    :row => "{point.0 + along} {point.1 - aside}"
    :column => "{point.0 - aside} {point.1 + along}"
  }
}
