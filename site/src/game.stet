// The game in progress. The views read it, and change it only through the functions here.
import json
import router
import storage
import extra/undo
import ./rules/climb { Climb, Hint, Mark }
import ./rules/clues { Team }
import ./rules/draw { draw, earns_its_name }
import ./rules/grid { Cell }
import ./rules/logbook { Change, Damage, Logbook, Marks, Record }
import ./rules/puzzle { Puzzle }
import ./rules/reading
import ./rules/ticket { Grade, Ticket, TicketSize }

const first_ticket = Ticket { size: 5, grade: :stroll, number: 4 }
const storage_key = "logbook"

live saved = storage.slot(
  storage_key,
  Logbook(),
  from_text: reading.read,
  shows_notice: false,
  on.outside_change: take_in(),
)

pub live logbook = @saved.value
var unsaved = List<Change>()
pub live has_unsaved_moves = not @unsaved.is_empty()
tested claim @has_unsaved_moves == @saved.has_failed
var text_at_load = Storage.get(:local, storage_key)

// What the player is told couldn't be read, until they dismiss it.
pub var damage: Damage? = @logbook.damage

// An address that names no range opens the one that was being played when the page loaded.
var home_ticket = @logbook.records.first()?.ticket else first_ticket
live linked_ticket = Ticket.from_code(router.query("range") else "")
live wanted_ticket = @linked_ticket else @home_ticket
pub live is_link_broken = router.query("range") is not none and @linked_ticket is none

pub var climb = @logbook.resume(Puzzle.set(@wanted_ticket))
pub var cursor = @climb.first_blank()
pub var selected_team: Team? = none
pub var is_noting = false
pub var hint: Hint? = none
pub var is_hint_explained = false
pub var times_asked = 0  // Each time, the hint comes onto the screen.
pub var reason_index = 0
var history = saved_history(@logbook, @climb.puzzle)

// What the last move took off the map, if it was Start over.
var cleared = @logbook.find(@wanted_ticket)?.cleared

pub live ticket = @climb.puzzle.ticket
pub live size = @climb.entries.size
pub live is_finished = @climb.is_finished()
pub live can_undo = @history.can_undo()
pub live can_redo = @history.can_redo()
pub live can_fill_notes = @climb.can_fill_notes()
pub live routes = @climb.routes()

pub live hint_marks: List<Mark> = if @is_hint_explained and @hint is some(hint) {
  hint.marks()
} else {
  []
}

pub live selected_route = @routes.first_where(route => route.team == @selected_team)

pub fn set_out(new_size: TicketSize, grade: Grade) {
  claim go_to.calls.size == 1
  claim before go_to(next) {
    next.size == new_size and next.grade == grade and earns_its_name(next)
  }

  go_to(draw(new_size, grade, @ticket))
}

// Ranges are opened by way of the address, so that Back returns to the last one.
pub fn go_to(next: Ticket) {
  // An address that names no range would mean another one after a reload.
  if @linked_ticket is none { router.replace("?range={@ticket.code()}") }
  router.push("?range={next.code()}")
}

task follow_address {
  restart on @wanted_ticket

  if @wanted_ticket == @ticket { return }
  load(Puzzle.set(@wanted_ticket))
  (@cursor, @selected_team, @is_noting) = (@climb.first_blank(), none, false)
}

fn take_in() {
  if @logbook.damage is not none { @damage = @logbook.damage }
  catch_up()
}

pub fn dismiss_damage() { @damage = none }

// If the logbook has another tab's moves in this range, they're shown, and Undo mustn't lose them.
fn catch_up() {
  record = @logbook.find(@ticket) else return
  if not record.shows(@climb) or record.cleared != @cleared { load(@climb.puzzle) }
}

fn load(take puzzle: Puzzle) {
  @history = saved_history(@logbook, puzzle)
  @cleared = @logbook.find(puzzle.ticket)?.cleared
  @climb = @logbook.resume(puzzle)
  close_hint()
}

// Start over is the only move that can still be undone after the player has left.
fn saved_history(book: Logbook, puzzle: Puzzle) -> undo.History<Climb> {
  var steps = undo.History<Climb>.new()
  if book.before_start_over(puzzle) is some(before) { steps.record(before) }
  steps
}

pub fn move_to(cell: Cell) {
  if @climb.entries.has(cell) { @cursor = cell }
}

// Selecting a clue again lets it go.
pub fn toggle_clue(team: Team) {
  @selected_team = if @selected_team == team { none } else { team }
}

pub fn deselect() { @selected_team = none }

pub fn toggle_notes() { @is_noting = not @is_noting }

// Enters a height at the cursor, or a note if notes are on.
pub fn enter(height: Int) {
  mark = Mark { cell: @cursor, height }
  if @is_noting {
    make_move((edit next) => next.toggle_note(mark))
  } else {
    make_move((edit next) => next.place(mark))
    show_broken_clue()
  }
}

// If the cursor's row or column has a broken clue, the player sees why without having to ask.
fn show_broken_clue() {
  broken = @routes.filter(route => route.verdict.is_broken() and route.team.line.has(@cursor))
  if broken.any(route => route.team == @selected_team) { return }
  if broken.first() is some(route) { @selected_team = route.team }
}

pub fn erase() {
  cell = @cursor
  make_move((edit next) => next.erase(cell))
}

pub fn fill_notes() { make_move((edit next) => next.fill_notes()) }

pub fn start_over() {
  make_move((edit next) => next = Climb(next.puzzle), starts_over: true)
}

pub fn undo_move() {
  before = copy @climb
  if @history.undo(edit @climb) { after_change(before) }
}

// Redoing Start over mustn't make it final either.
pub fn redo_move() {
  before = copy @climb
  if @history.redo(edit @climb) { after_change(before, starts_over: @climb.is_untouched()) }
}

// Asking a second time explains the hint that's showing.
pub fn ask_for_hint() {
  @times_asked += 1
  @is_hint_explained = @hint is not none
  if @hint is none { @hint = @climb.hint() }
  @selected_team = none
}

// Goes forward or back through a clue's reasons, and round again at either end.
pub fn step_reason(by: Int) {
  some(:ruling(ruling)) = @hint else return
  @reason_index = (@reason_index + by).floor_mod(ruling.reasons.size)
  @selected_team = none
}

pub fn follow_hint() {
  advice = copy @hint else return
  make_move((edit next) => next.follow(advice))
}

pub fn close_hint() { (@hint, @reason_index) = (none, 0) }

// A move that changes nothing leaves nothing to undo.
fn make_move(change: fn(edit Climb), starts_over: Bool = false) {
  var next = copy @climb
  change(edit next)
  if next.entries == @climb.entries and next.notes == @climb.notes { return }
  before = replace(edit @climb, next)
  @history.record(before)
  after_change(before, starts_over: starts_over)
}

fn after_change(take before: Climb, starts_over: Bool = false) {
  close_hint()
  @cleared = if starts_over { Marks(before) } else { none }
  change = Change { before, after: @climb, cleared: @cleared }
  @saved.change(it => it.save(change))
  if @saved.has_failed {
    keep_unsaved(change)
    save_again()
  } else {
    @unsaved.clear()
  }

  catch_up()
}

// A run of moves is kept as one change, so that the list stays short if saving never works.
fn keep_unsaved(take change: Change) {
  if @unsaved.last() is some(last) and Record(last.after) == Record(change.before) {
    @unsaved[@unsaved.size - 1].after = change.after
    @unsaved[@unsaved.size - 1].cleared = change.cleared
  } else {
    @unsaved.push(change)
  }

  // Neither end of the run need show that the map was finished.
  if @logbook.find(@ticket) is some(record) and record.is_climbed() {
    @unsaved[@unsaved.size - 1].was_ever_finished = true
  }
}

// After a failure, the slot won't take in another tab's save, or write over it. So this reads it,
// and adds our changes. It leaves alone what a newer page may have saved.
fn save_again() {
  text = Storage.get(:local, storage_key) else json.encode(Logbook())
  var newest = reading.read_unless_newer(text, text == @text_at_load) else return
  for change in @unsaved { newest.save(change) }
  @saved.set(newest)
  if not @saved.has_failed { @unsaved.clear() }
}

// The move that failed may be the last, as when it finishes the map.
task keep_trying_to_save {
  run while @saved.has_failed

  loop {
    await sleep(5s)
    save_again()
    catch_up()
  }
}
