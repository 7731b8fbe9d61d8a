import ./grid { Line }
import ./ticket { TicketNumber, TicketSize }

// Counts a puzzle's answers by trying every height in every blank, with none of the deduction's
// code.
fn count_answers(edit grid: Grid, clues: Clues) -> Int {
  cell = grid.cells().first_where(it => grid.at(it) == blank) else return 1
  var count = 0
  for height in 1..=grid.size {
    grid.set(cell, height)
    is_legal = not grid.is_repeated(cell) and clues.all((team, camps) => {
      not team.line.has(cell) or team.sees(grid).has(blank) or most_camps(team.sees(grid)) == camps
    })

    if is_legal { count += count_answers(edit grid, clues) }
  }

  grid.set(cell, blank)
  count
}

test "a search finds just one answer to a small puzzle" (grade: Grade, number: TicketNumber) {
  puzzle = Puzzle.set(Ticket { size: 4, grade, number })
  var grid = copy puzzle.givens
  expect count_answers(edit grid, puzzle.clues) == 1
}

test "the setter leaves a real puzzle at every size and grade" {
  set_time_limit(120s)
  for size in ticket.sizes {
    for grade in Grade.all {
      puzzle = Puzzle.set(Ticket { size, grade, number: 1 })
      expect puzzle.givens.blank_count() >= size * size * 2 / 3
      expect size * 4 * grade.clue_percent / 100 <= puzzle.clues.size < size * 4
    }
  }
}

fn has_clue_to_spare(puzzle: Puzzle) -> Bool {
  puzzle.clues.keys().any(team => {
    finishes(puzzle.givens, without(puzzle.clues, team), puzzle.orders.value, 6)
  })
}

test "an expedition has no clue to spare" (number: TicketNumber) {
  expect not has_clue_to_spare(Puzzle.set(Ticket { size: 4, grade: :expedition, number }))
}

test "a larger expedition has no clue to spare either, though a stroll does" {
  (size, number) = (TicketSize(each(5..=7)), TicketNumber(each(1..=5)))
  expect not has_clue_to_spare(Puzzle.set(Ticket { size, grade: :expedition, number }))
  expect has_clue_to_spare(Puzzle.set(Ticket { size, grade: :stroll, number }))
}
