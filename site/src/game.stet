// The game in progress. The views read it, and change it only through the functions here.
import ./rules/climb { Climb, Mark }
import ./rules/clues { Team }
import ./rules/grid { Cell }
import ./rules/puzzle { Puzzle }
import ./rules/ticket { Ticket }

const first_ticket = Ticket { size: 5, grade: :stroll, number: 4 }

pub var climb = Climb(Puzzle.set(first_ticket))
pub var cursor = Cell { row: 0, column: 0 }
pub var selected_team: Team? = none

pub live size = @climb.entries.size
pub live is_finished = @climb.is_finished()
pub live routes = @climb.routes()
pub live selected_route = @routes.first_where(route => route.team == @selected_team)

pub fn move_to(cell: Cell) {
  if @climb.entries.has(cell) { @cursor = cell }
}

// Selecting a clue again lets it go.
pub fn toggle_clue(team: Team) {
  @selected_team = if @selected_team == team { none } else { team }
}

pub fn deselect() { @selected_team = none }

pub fn enter(height: Int) {
  @climb.place(Mark { cell: @cursor, height })
  show_broken_clue()
}

// If the cursor's row or column has a broken clue, the player sees why without having to ask.
fn show_broken_clue() {
  broken = @routes.filter(route => route.verdict.is_broken() and route.team.line.has(@cursor))
  if broken.any(route => route.team == @selected_team) { return }
  if broken.first() is some(route) { @selected_team = route.team }
}

pub fn erase() { @climb.erase(@cursor) }
