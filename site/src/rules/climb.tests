import ./clues { Clues, Team }
import ./grid { Line }
import ./helpers { camps_slowly, mark }
import ./ticket { Grade, Ticket, TicketNumber, TicketSize }

fn new_climb() -> Climb {
  Climb(Puzzle.set(Ticket { size: 4, grade: :stroll, number: 1 }))
}

test "a given height, a cell off the grid and a height out of range are left alone" {
  var climb = new_climb()
  for cell in climb.entries.cells().filter(it => not climb.is_free(it)) {
    climb.place(Mark { cell, height: climb.entries.at(cell) % 4 + 1 })
    climb.erase(cell)
    climb.toggle_note(Mark { cell, height: 1 })
  }

  for bad in [mark(4, 0, 1), mark(0, -1, 1), mark(0, 0, 5), mark(0, 0, -1)] {
    climb.place(bad)
    climb.toggle_note(bad)
  }

  expect climb.entries == climb.puzzle.givens and climb.notes.is_empty()
}

test "an entry rubs out its own cell's notes, and the same note along its row and column" {
  var climb = new_climb()
  notes = [mark(0, 0, 3), mark(0, 1, 2), mark(2, 0, 2), mark(0, 1, 3), mark(1, 1, 2)]
  for note in notes { climb.toggle_note(note) }
  expect climb.notes == notes
  climb.place(mark(0, 0, 2))
  expect climb.notes == [mark(0, 1, 3), mark(1, 1, 2)]
  expect climb.placed() == [mark(0, 0, 2)]
}

test "erasing a cell clears its entry or its notes, and leaves the other cells alone" {
  var climb = new_climb()
  for note in [mark(0, 0, 1), mark(0, 1, 1), mark(0, 0, 3), mark(2, 0, 3)] {
    climb.toggle_note(note)
  }

  for entry in [mark(0, 2, 4), mark(0, 3, 2)] { climb.place(entry) }
  climb.erase(Cell { row: 0, column: 0 })
  climb.erase(Cell { row: 0, column: 2 })
  expect climb.notes == [mark(0, 1, 1), mark(2, 0, 3)] and climb.placed() == [mark(0, 3, 2)]
}

test "a wrong entry is the first thing that a hint points out" {
  var climb = new_climb()
  cell = Cell { row: 1, column: 1 }
  climb.place(Mark { cell, height: climb.puzzle.solution.at(cell) % 4 + 1 })
  expect climb.hint() == :mistake(cell)
}

test "hints finish a puzzle, whichever right entries came first" (
  grade: Grade,
  number: TicketNumber,
  lucky: List<u8>,
) {
  var climb = Climb(Puzzle.set(Ticket { size: 5, grade, number }))
  for index in lucky.first_items(6) {
    cell = climb.entries.cells()[index % 25]
    climb.place(Mark { cell, height: climb.puzzle.solution.at(cell) })
  }

  while climb.hint() is some(hint) {
    expect not climb.is_finished() and hint is not :mistake(_) | :wrong_notes(_)
    if hint is :next_step(finding) {
      position = finding.positions[0]
      climb.place(Mark { cell: finding.line.cell(position), height: finding.height_at(position) })
    } else {
      climb.follow(hint)
    }

    expect not climb.routes().any(route => route.verdict.is_broken())
  }

  expect climb.is_finished()
}

// Lists the orders that fit a line and begin with `start`, with none of the deduction's code.
fn orders_slowly(grid: Grid, line: Line, clues: Clues, start: [Int]) -> List<List<Int>> {
  if start.size == grid.size {
    (forward, backward) = (camps_slowly(start), camps_slowly(start.reversed()))
    if (clues.get(Team { line, heading: :forward }) else forward) != forward { return [] }
    if (clues.get(Team { line, heading: :backward }) else backward) != backward { return [] }
    return [start]
  }

  (row, column) = if line.axis == :row {
    (line.index, start.size)
  } else {
    (start.size, line.index)
  }

  entry = grid.at(Cell { row, column })
  in_sight = grid.cells().filter(it => it.row == row or it.column == column).map(it => grid.at(it))
  var found = List<List<Int>>()
  for height in 1..=grid.size {
    is_possible = height == entry or (entry == 0 and not in_sight.has(height))
    if is_possible and not start.has(height) {
      found.append(orders_slowly(grid, line, clues, start + [height]))
    }
  }

  found
}

test "lists of orders alone finish every size, and list what a plain search finds, within the grade's limit" {
  set_time_limit(120s)
  size = TicketSize(each(4..=7))
  (grade, limit) = each((Grade.stroll, 3), (Grade.trek, 4), (Grade.expedition, 6))
  for number in 1..=5 {
    var climb = Climb(Puzzle.set(Ticket { size, grade, number }))
    while climb.easiest_step() is some(finding) {
      expected = orders_slowly(climb.entries, finding.line, climb.puzzle.clues, [])
      expect finding.orders.sorted() == expected and expected.size <= limit
      climb.follow(:next_step(finding))
    }

    expect climb.is_finished()
  }
}
