import ./ticket { TicketNumber }

fn puzzle_number(number: TicketNumber) -> Puzzle {
  Puzzle.set(Ticket { size: 4, grade: :trek, number })
}

type Small = Int where 0 <= it <= 4
type Move = place | note | erase

test "any climb comes back as it was left" (moves: List<(Move, Small, Small, Small)>) {
  var climb = Climb(puzzle_number(1))
  for (move, row, column, height) in moves {
    mark = Mark { cell: Cell { row, column }, height }
    match move {
      :place => climb.place(mark)
      :note => climb.toggle_note(mark)
      :erase => climb.erase(mark.cell)
    }
  }

  var logbook = Logbook {}
  logbook.write(Record(climb))
  resumed = json.decode<Logbook>(json.encode(logbook)).resume(climb.puzzle)
  expect resumed.entries == climb.entries and resumed.notes == climb.notes
  expect logbook.resume(puzzle_number(2)).is_untouched()
}

test "a full logbook forgets the climb that was played longest ago" {
  var logbook = Logbook {}
  for number in 1..=30 { logbook.write(Record(Climb(puzzle_number(number)))) }
  for number in [1, 31] { logbook.write(Record(Climb(puzzle_number(number)))) }
  numbers = logbook.records.map(record => Int(record.ticket.number))
  expect numbers.size == 30 and numbers[..3] == [31, 1, 30] and numbers.last() == 3
}
