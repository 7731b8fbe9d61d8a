// The game in progress. The views read it, and change it only through the functions here.
import extra/undo
import ./address
import ./rules/climb { Climb, Hint, Mark }
import ./rules/clues { Team }
import ./rules/grid { Cell }
import ./rules/logbook { Change, Logbook, Marks }
import ./rules/puzzle { Puzzle }
import ./rules/ticket { Ticket }
import ./saving

const first_ticket = Ticket { size: 5, grade: :stroll, number: 4 }

pub live saves = saving.keeper(on.update: show_other_tabs_moves())

// An address that names no range opens the one that was being played when the page loaded.
var home_ticket = @saves.logbook.records.first()?.ticket else first_ticket
live wanted_ticket = address.linked_ticket else @home_ticket

pub var climb = @saves.logbook.resume(Puzzle.set(@wanted_ticket))
pub var cursor = @climb.first_blank()
pub var selected_team: Team? = none
pub var is_noting = false
pub var hint: Hint? = none
pub var is_hint_explained = false
pub var times_asked = 0  // Each time, the hint comes onto the screen.
pub var reason_index = 0
var history = saved_history(@saves.logbook, @climb.puzzle)

// What the last move took off the map, if it was Start over.
var cleared = @saves.logbook.find(@wanted_ticket)?.cleared

pub live ticket = @climb.puzzle.ticket
pub live size = @climb.entries.size
pub live is_finished = @climb.is_finished()
pub live can_undo = @history.can_undo()
pub live can_redo = @history.can_redo()
pub live can_fill_notes = @climb.can_fill_notes()
pub live routes = @climb.routes()

pub live hint_marks: List<Mark> = if @is_hint_explained and @hint is some(hint) {
  hint.marks()
} else {
  []
}

pub live selected_route = @routes.first_where(route => route.team == @selected_team)

task follow_address {
  restart on @wanted_ticket

  if @wanted_ticket == @ticket { return }
  load(Puzzle.set(@wanted_ticket))
  (@cursor, @selected_team, @is_noting) = (@climb.first_blank(), none, false)
}

// If the logbook has another tab's moves in this range, they're shown, and Undo mustn't lose them.
fn show_other_tabs_moves() {
  record = @saves.logbook.find(@ticket) else return
  if not record.shows(@climb) or record.cleared != @cleared { load(@climb.puzzle) }
}

fn load(take puzzle: Puzzle) {
  @history = saved_history(@saves.logbook, puzzle)
  @cleared = @saves.logbook.find(puzzle.ticket)?.cleared
  @climb = @saves.logbook.resume(puzzle)
  close_hint()
}

// Start over is the only move that can still be undone after the player has left.
fn saved_history(book: Logbook, puzzle: Puzzle) -> undo.History<Climb> {
  var steps = undo.History<Climb>.new()
  if book.before_start_over(puzzle) is some(before) { steps.record(before) }
  steps
}

pub fn move_to(cell: Cell) {
  if @climb.entries.has(cell) { @cursor = cell }
}

// Selecting a clue again lets it go.
pub fn toggle_clue(team: Team) {
  @selected_team = if @selected_team == team { none } else { team }
}

pub fn deselect() { @selected_team = none }

pub fn toggle_notes() { @is_noting = not @is_noting }

// Enters a height at the cursor, or a note if notes are on.
pub fn enter(height: Int) {
  mark = Mark { cell: @cursor, height }
  if @is_noting {
    make_move((edit next) => next.toggle_note(mark))
  } else {
    make_move((edit next) => next.place(mark))
    show_broken_clue()
  }
}

// If the cursor's row or column has a broken clue, the player sees why without having to ask.
fn show_broken_clue() {
  broken = @routes.filter(route => route.verdict.is_broken() and route.team.line.has(@cursor))
  if broken.any(route => route.team == @selected_team) { return }
  if broken.first() is some(route) { @selected_team = route.team }
}

pub fn erase() {
  cell = @cursor
  make_move((edit next) => next.erase(cell))
}

pub fn fill_notes() { make_move((edit next) => next.fill_notes()) }

pub fn start_over() {
  make_move((edit next) => next = Climb(next.puzzle), starts_over: true)
}

pub fn undo_move() {
  before = copy @climb
  if @history.undo(edit @climb) { after_change(before) }
}

// Redoing Start over mustn't make it final either.
pub fn redo_move() {
  before = copy @climb
  if @history.redo(edit @climb) { after_change(before, starts_over: @climb.is_untouched()) }
}

// Asking a second time explains the hint that's showing.
pub fn ask_for_hint() {
  @times_asked += 1
  @is_hint_explained = @hint is not none
  if @hint is none { @hint = @climb.hint() }
  @selected_team = none
}

// Goes forward or back through a clue's reasons, and round again at either end.
pub fn step_reason(by: Int) {
  some(:ruling(ruling)) = @hint else return
  @reason_index = (@reason_index + by).floor_mod(ruling.reasons.size)
  @selected_team = none
}

pub fn follow_hint() {
  advice = copy @hint else return
  make_move((edit next) => next.follow(advice))
}

pub fn close_hint() { (@hint, @reason_index) = (none, 0) }

// A move that changes nothing leaves nothing to undo.
fn make_move(change: fn(edit Climb), starts_over: Bool = false) {
  var next = copy @climb
  change(edit next)
  if next.entries == @climb.entries and next.notes == @climb.notes { return }
  before = replace(edit @climb, next)
  @history.record(before)
  after_change(before, starts_over: starts_over)
}

fn after_change(take before: Climb, starts_over: Bool = false) {
  close_hint()
  @cleared = if starts_over { Marks(before) } else { none }
  @saves.save(Change { before, after: @climb, cleared: @cleared })
}
