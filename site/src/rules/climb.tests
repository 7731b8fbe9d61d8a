import ./ticket { Grade, Ticket, TicketNumber }

fn new_climb() -> Climb {
  Climb(Puzzle.set(Ticket { size: 4, grade: :stroll, number: 1 }))
}

fn mark(row: Int, column: Int, height: Int) -> Mark { Mark { cell: Cell { row, column }, height } }

test "a given height, a cell off the grid and a height out of range are left alone" {
  var climb = new_climb()
  for cell in climb.entries.cells().filter(it => not climb.is_free(it)) {
    climb.place(Mark { cell, height: climb.entries.at(cell) % 4 + 1 })
    climb.erase(cell)
    climb.toggle_note(Mark { cell, height: 1 })
  }

  for bad in [mark(4, 0, 1), mark(0, -1, 1), mark(0, 0, 5), mark(0, 0, -1)] {
    climb.place(bad)
    climb.toggle_note(bad)
  }

  expect climb.entries == climb.puzzle.givens and climb.notes.is_empty()
}

test "an entry rubs out its own cell's notes, and the same note along its row and column" {
  var climb = new_climb()
  notes = [mark(0, 0, 3), mark(0, 1, 2), mark(2, 0, 2), mark(0, 1, 3), mark(1, 1, 2)]
  for note in notes { climb.toggle_note(note) }
  expect climb.notes == notes
  climb.place(mark(0, 0, 2))
  expect climb.notes == [mark(0, 1, 3), mark(1, 1, 2)]
  expect climb.placed() == [mark(0, 0, 2)]
}

test "a wrong entry is the first thing that a hint points out" {
  var climb = new_climb()
  cell = Cell { row: 1, column: 1 }
  climb.place(Mark { cell, height: climb.puzzle.solution.at(cell) % 4 + 1 })
  expect climb.hint() == :mistake(cell)
}

test "hints finish a puzzle, whichever right entries came first" (
  grade: Grade,
  number: TicketNumber,
  lucky: List<u8>,
) {
  var climb = Climb(Puzzle.set(Ticket { size: 5, grade, number }))
  for index in lucky.first_items(6) {
    cell = climb.entries.cells()[index % 25]
    climb.place(Mark { cell, height: climb.puzzle.solution.at(cell) })
  }

  while climb.hint() is some(:next_step(finding)) {
    expect not climb.is_finished()
    step = finding.steps[0]
    climb.place(Mark { cell: finding.line.cell(step), height: finding.height_at(step) })
    expect not climb.routes().any(route => route.verdict.is_broken())
  }

  expect climb.is_finished()
}
