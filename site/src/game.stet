// The game in progress. The views read it, and change it only through the functions here.
import ./address
import ./open_hint { OpenHint }
import ./rules/climb { Mark }
import ./rules/clues { Team }
import ./rules/grid { Cell }
import ./rules/puzzle { Puzzle }
import ./rules/ticket { Ticket }
import ./saving
import ./session { Move, Session }

const first_ticket = Ticket { size: 5, grade: :stroll, number: 4 }

pub live saves = saving.keeper(on.update: show_other_tabs_moves())

// An address that names no range opens the one that was being played when the page loaded.
var home_ticket = @saves.logbook.records.first()?.ticket else first_ticket
live wanted_ticket = address.linked_ticket else @home_ticket

var session = Session(@saves.logbook, Puzzle.set(@wanted_ticket))
pub live climb = @session.climb
pub var cursor = @climb.first_blank()
pub var selected_team: Team? = none
pub var is_noting = false
pub var open_hint: OpenHint? = none

pub live ticket = @climb.puzzle.ticket
pub live size = @climb.entries.size
pub live is_finished = @climb.is_finished()
pub live can_undo = @session.history.can_undo()
pub live can_redo = @session.history.can_redo()
pub live can_fill_notes = @climb.can_fill_notes()
pub live routes = @climb.routes()
pub live selected_route = @routes.first_where(route => route.team == @selected_team)

// What the map shows of the open hint. It isn't worked out again when only the reason changes.
pub live hint = @open_hint?.hint
live explained_hint = if @open_hint is some(open) and open.is_explained() { @hint } else { none }
pub live hint_marks: List<Mark> = @explained_hint?.marks() else []
pub live current_mark = @hint_marks.get(@open_hint?.reason_index else 0)

task follow_address {
  restart on @wanted_ticket

  if @wanted_ticket == @ticket { return }
  start_session(Puzzle.set(@wanted_ticket))
  (@cursor, @selected_team, @is_noting) = (@climb.first_blank(), none, false)
}

// It takes a new session, since this one's Undo would lose those moves.
fn show_other_tabs_moves() {
  if @session.is_behind(@saves.logbook) { start_session(@climb.puzzle) }
}

fn start_session(take puzzle: Puzzle) {
  @session = Session(@saves.logbook, puzzle)
  close_hint()
}

fn make_move(move: Move) {
  change = @session.make(move) else return
  close_hint()
  @saves.save(change)
}

pub fn move_to(cell: Cell) {
  if @climb.entries.has(cell) { @cursor = cell }
}

// Selecting a clue again lets it go.
pub fn toggle_clue(team: Team) {
  @selected_team = if @selected_team == team { none } else { team }
}

pub fn deselect() { @selected_team = none }

pub fn toggle_notes() { @is_noting = not @is_noting }

// Enters a height at the cursor, or a note if notes are on.
pub fn enter(height: Int) {
  mark = Mark { cell: @cursor, height }
  if @is_noting {
    make_move(:toggle_note(mark))
  } else {
    make_move(:place(mark))
    show_broken_clue()
  }
}

// If the cursor's row or column has a broken clue, the player sees why without having to ask.
fn show_broken_clue() {
  broken = @routes.filter(route => route.verdict.is_broken() and route.team.line.has(@cursor))
  if broken.any(route => route.team == @selected_team) { return }
  if broken.first() is some(route) { @selected_team = route.team }
}

pub fn erase() { make_move(:erase(@cursor)) }

pub fn fill_notes() { make_move(:fill_notes) }

pub fn start_over() { make_move(:start_over) }

pub fn undo_move() { make_move(:undo) }

pub fn redo_move() { make_move(:redo) }

pub fn ask_for_hint() {
  if edit @open_hint is some(open) {
    open.ask_again()
  } else {
    @open_hint = @climb.hint().map(OpenHint.new)
  }

  deselect()
}

pub fn turn_reason(by: Int) {
  if edit @open_hint is some(open) { open.turn_reason(by) }
  deselect()
}

pub fn follow_hint() {
  if @hint is some(hint) { make_move(:follow(hint)) }
}

pub fn close_hint() { @open_hint = none }
