// What the page calls things. It counts rows and columns from 1.
import ./rules/clues { Team }
import ./rules/grid { Cell, Line }
import ./rules/route { Route }

pub fn line_name(line: Line) -> Text { "{line.axis.name} {line.index + 1}" }

pub fn cell_name(cell: Cell) -> Text { "row {cell.row + 1}, column {cell.column + 1}" }

// Such as "Row 2 from the right".
pub fn team_name(team: Team) -> Text { "{capitalized(line_name(team.line))} from the {side(team)}" }

pub fn side(team: Team) -> Str {
  match (team.line.axis, team.heading) {
    (:row, :forward) => "left"
    (:row, :backward) => "right"
    (:column, :forward) => "top"
    (:column, :backward) => "bottom"
  }
}

pub fn capitalized(text: Str) -> Text { text[..1].upper_ascii() + text[1..] }

pub fn camps(count: Int) -> Text { count.with_noun("camp", "camps") }

pub fn signed(number: Int) -> Text {
  if number < 0 { "−{-number}" } else { "+{number}" }
}

pub fn clue_label(route: Route) -> Text {
  standing = match route.verdict {
    :open => ""
    :met => ", met"
    :too_long => ", {route.error()} too many"
    :short(_) => ", {-route.error()} short"
  }

  "{team_name(route.team)}: {camps(route.clue)}{standing}"
}
