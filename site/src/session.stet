// One stay in a range: its climb, and the moves that can be undone or redone.
import extra/undo
import ./rules/climb { Climb, Hint, Mark }
import ./rules/grid { Cell }
import ./rules/logbook { Change, Logbook, Marks }
import ./rules/puzzle { Puzzle }

pub type Move =
  | place(Mark)
  | toggle_note(Mark)
  | erase(Cell)
  | fill_notes
  | follow(Hint)
  | start_over
  | undo
  | redo

pub type Session {
  pub readonly climb: Climb,
  pub readonly history: undo.History<Climb>,
  // What this tab expects the range's record to say that Start over cleared. Undo never reads it.
  cleared: Marks?,
}

// Start over is the only move that can still be undone after the player has left.
pub fn Session.new(logbook: Logbook, take puzzle: Puzzle) -> Session {
  var history = undo.History<Climb>.new()
  if logbook.before_start_over(puzzle) is some(before) { history.record(before) }
  cleared = logbook.find(puzzle.ticket)?.cleared
  Session { climb: logbook.resume(puzzle), history, cleared }
}

// Whether the logbook has moves in this range that were made in another tab.
pub fn Session.is_behind(self, logbook: Logbook) -> Bool {
  record = logbook.find(@climb.puzzle.ticket) else return false
  not record.shows(@climb) or record.cleared != @cleared
}

// Returns the change to save. A move that changes nothing has none, and leaves nothing to undo.
pub fn Session.make(edit self, move: Move) -> Change? {
  before = copy @climb
  match move {
    :place(mark) => @climb.place(mark)
    :toggle_note(mark) => @climb.toggle_note(mark)
    :erase(cell) => @climb.erase(cell)
    :fill_notes => @climb.fill_notes()
    :follow(hint) => @climb.follow(hint)
    :start_over => @climb = Climb(@climb.puzzle)
    :undo => if not @history.undo(edit @climb) { return none }
    :redo => if not @history.redo(edit @climb) { return none }
  }

  if move is not :undo | :redo {
    if @climb.entries == before.entries and @climb.notes == before.notes { return none }
    @history.record(before)
  }

  // Redoing Start over mustn't make it final, so a Redo that empties the map counts as one too.
  @cleared = if move is :start_over | :redo and @climb.is_untouched() {
    Marks(before)
  } else {
    none
  }

  Change { before, after: @climb, cleared: @cleared }
}
