import ./rules/helpers { fresh_climb, mark }

const two = mark(0, 0, 2)

fn new_session(logbook: Logbook = Logbook()) -> Session {
  Session(logbook, fresh_climb("5-stroll-4").puzzle)
}

// Whether the last of these moves is saved as a Start over.
fn ends_by_starting_over(moves: [Move]) -> Bool {
  var session = new_session()
  var last: Change? = none
  for move in moves { last = session.make(move) }
  last?.cleared is not none
}

test ends_by_starting_over {
  [:place(two), :start_over]                     => true
  [:place(two), :start_over, :undo, :redo]       => true
  [:place(two), :erase(two.cell), :undo, :redo]  => true
  [:place(two), :erase(two.cell)]                => false
  [:place(two), :undo]                           => false
  [:place(two), :undo, :redo]                    => false
  [:place(two), :start_over, :fill_notes, :undo] => false
}

test "a move that changes nothing has nothing to save or undo" {
  var session = new_session()
  move = each<Move>(:undo, :redo, :start_over, :erase(two.cell), :place(mark(0, 1, 3)))
  expect session.make(move) is none and not session.history.can_undo()
}

test "a session is behind once another has saved, even if their maps are the same" {
  var logbook = Logbook(), own = new_session(), other = new_session()
  expect not own.is_behind(logbook)
  for move in [Move.place(two), :start_over] {
    logbook.save(other.make(move) else panic("nothing changed"))
    expect own.is_behind(logbook) and not other.is_behind(logbook)
  }

  own = new_session(logbook: logbook)
  expect not own.is_behind(logbook) and own.make(:undo) is not none and own.climb.placed() == [two]
}
