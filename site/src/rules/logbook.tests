import ./ticket { TicketNumber }

fn puzzle_number(number: TicketNumber) -> Puzzle {
  Puzzle.set(Ticket { size: 4, grade: :trek, number })
}

type Small = Int where 0 <= it <= 4
type Move = place | note | erase
type Moves = List<(Move, Small, Small, Small)>

fn played(take climb: Climb, moves: Moves) -> Climb {
  for (move, row, column, height) in moves {
    mark = Mark { cell: Cell { row, column }, height }
    match move {
      :place => climb.place(mark)
      :note => climb.toggle_note(mark)
      :erase => climb.erase(mark.cell)
    }
  }

  climb
}

fn solved(take climb: Climb) -> Climb {
  for cell in climb.entries.cells() {
    climb.place(Mark { cell, height: climb.puzzle.solution.at(cell) })
  }

  climb
}

test "any climb comes back as it was left" (moves: Moves) {
  climb = played(Climb(puzzle_number(1)), moves)
  var logbook = Logbook {}
  logbook.write(Record(climb))
  resumed = json.decode<Logbook>(json.encode(logbook)).resume(climb.puzzle)
  expect resumed.entries == climb.entries and resumed.notes == climb.notes
  expect logbook.resume(puzzle_number(2)).is_untouched()
}

// The page clears Undo if these differ, even in the order of the notes.
test "with no other tab, a save is the record of the climb" (earlier: Moves, later: Moves) {
  start = Climb(puzzle_number(1))
  (before, after) = (played(start, earlier), played(start, later))
  var logbook = Logbook { records: [Record(before)] }
  logbook.save(Change { before, after })
  expect logbook.records.size == 1 and logbook.records[0].shows(after)
  expect logbook.records[0].is_climbed() == (before.is_finished() or after.is_finished())
}

test "two tabs' notes are both saved, and the later entry wins a cell that both changed" {
  start = Climb(Puzzle.set(Ticket { size: 4, grade: :stroll, number: 1 }))
  before = played(start, [(:note, 0, 0, 1), (:note, 0, 0, 2), (:note, 0, 0, 3)])
  first = played(before, [(:note, 0, 0, 1), (:note, 0, 1, 4), (:place, 3, 3, 1), (:place, 2, 2, 1)])
  second = played(before, [(:note, 0, 0, 2), (:note, 0, 1, 3), (:place, 3, 3, 2), (:note, 2, 2, 4)])
  var logbook = Logbook {}
  for after in [first, second] { logbook.save(Change { before, after }) }
  both = played(start, [
    (:place, 2, 2, 1), (:place, 3, 3, 2), (:note, 0, 0, 3), (:note, 0, 1, 3), (:note, 0, 1, 4),
  ])
  expect logbook.records == [Record(both)]
}

test "two changes are joined only if the later one starts where the earlier one ends" {
  start = Climb(puzzle_number(1))
  summit = solved(start)
  finishing = Change { before: start, after: summit, was_ever_finished: true }
  starting_over = Change { before: summit, after: start, cleared: Marks(summit) }
  run = finishing.joined_to(starting_over) else panic("they weren't joined")
  expect run.before.is_untouched() and run.after.is_untouched()
  expect run.cleared == Marks(summit) and run.was_ever_finished
  expect run.joined_to(finishing) is some(longer) and longer.cleared is none
  expect finishing.joined_to(finishing) is none
  other = Climb(puzzle_number(2))
  expect run.joined_to(Change { before: other, after: solved(other) }) is none
}

test "of 31 empty climbs, the logbook forgets the one that was played longest ago" {
  var logbook = Logbook {}
  for number in 1..=30 { logbook.write(Record(Climb(puzzle_number(number)))) }
  for number in [1, 31] { logbook.write(Record(Climb(puzzle_number(number)))) }
  numbers = logbook.records.map(record => Int(record.ticket.number))
  expect numbers.size == 30 and numbers[..3] == [31, 1, 30] and numbers.last() == 3
}

test "a climb that's finished or emptied goes to the top, and the oldest of 30 like it makes way" {
  var logbook = Logbook {}
  for number in 1..=70 {
    climb = Climb(puzzle_number(number))
    blank = climb.first_blank()
    logbook.write(Record(match number % 4 {
      0 => played(climb, [(:place, blank.row, blank.column, 1)])
      1 => played(climb, [(:note, blank.row, blank.column, 1)])
      2 => solved(climb)
      else => climb
    }))
  }

  // There were 35 at rest: 2, 3, 6, 7, 10 and so on.
  numbers = logbook.records.map(record => Int(record.ticket.number))
  expect numbers.size == 65 and numbers[58..] == [12, 11, 9, 8, 5, 4, 1]
  logbook.write(Record(solved(Climb(puzzle_number(1)))))
  logbook.write(Record(Climb(puzzle_number(4))))
  expect logbook.records.map(record => Int(record.ticket.number))
    == [4, 1] + numbers.filter(number => number is not (1 | 4 | 11 | 14))
}

test "a range that was started over counts as empty, and can be undone for as long as it's kept" {
  start = Climb(puzzle_number(31))
  before = solved(start)
  var logbook = Logbook {}
  logbook.save(Change { before, after: start, cleared: Marks(before) })
  for number in 1..=29 { logbook.write(Record(Climb(puzzle_number(number)))) }
  expect logbook.before_start_over(start.puzzle)?.entries == before.entries
  logbook.write(Record(Climb(puzzle_number(30))))
  expect logbook.find(start.puzzle.ticket) is none
}
