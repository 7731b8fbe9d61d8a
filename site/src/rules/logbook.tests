import ./ticket { TicketNumber }

fn puzzle_number(number: TicketNumber) -> Puzzle {
  Puzzle.set(Ticket { size: 4, grade: :trek, number })
}

type Small = Int where 0 <= it <= 4
type Move = place | note | erase
type Moves = List<(Move, Small, Small, Small)>

fn played(take climb: Climb, moves: Moves) -> Climb {
  for (move, row, column, height) in moves {
    mark = Mark { cell: Cell { row, column }, height }
    match move {
      :place => climb.place(mark)
      :note => climb.toggle_note(mark)
      :erase => climb.erase(mark.cell)
    }
  }

  climb
}

test "any climb comes back as it was left" (moves: Moves) {
  climb = played(Climb(puzzle_number(1)), moves)
  var logbook = Logbook {}
  logbook.write(Record(climb))
  resumed = json.decode<Logbook>(json.encode(logbook)).resume(climb.puzzle)
  expect resumed.entries == climb.entries and resumed.notes == climb.notes
  expect logbook.resume(puzzle_number(2)).is_untouched()
}

// The page clears Undo if these differ, even in the order of the notes.
test "with no other tab, a save is the record of the climb" (earlier: Moves, later: Moves) {
  start = Climb(puzzle_number(1))
  (before, after) = (played(start, earlier), played(start, later))
  var logbook = Logbook { records: [Record(before)] }
  logbook.save(Change { before, after })
  expect logbook.records == [Record(after)]
}

test "two tabs' notes are both saved, and the later entry wins a cell that both changed" {
  start = Climb(Puzzle.set(Ticket { size: 4, grade: :stroll, number: 1 }))
  before = played(start, [(:note, 0, 0, 1), (:note, 0, 0, 2), (:note, 0, 0, 3)])
  first = played(before, [(:note, 0, 0, 1), (:note, 0, 1, 4), (:place, 3, 3, 1), (:place, 2, 2, 1)])
  second = played(before, [(:note, 0, 0, 2), (:note, 0, 1, 3), (:place, 3, 3, 2), (:note, 2, 2, 4)])
  var logbook = Logbook {}
  for after in [first, second] { logbook.save(Change { before, after }) }
  both = played(start, [
    (:place, 2, 2, 1), (:place, 3, 3, 2), (:note, 0, 0, 3), (:note, 0, 1, 3), (:note, 0, 1, 4),
  ])
  expect logbook.records == [Record(both)]
}

test "a full logbook forgets the climb that was played longest ago" {
  var logbook = Logbook {}
  for number in 1..=30 { logbook.write(Record(Climb(puzzle_number(number)))) }
  for number in [1, 31] { logbook.write(Record(Climb(puzzle_number(number)))) }
  numbers = logbook.records.map(record => Int(record.ticket.number))
  expect numbers.size == 30 and numbers[..3] == [31, 1, 30] and numbers.last() == 3
}
