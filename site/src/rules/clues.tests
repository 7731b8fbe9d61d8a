import ./helpers { grid_of, line_of }

fn verdict(entries: Str, clue: Int) -> Verdict { judge(line_of(entries), clue) }

test verdict {
  ".....", 5 => :open
  "25134", 3 => :met
  "25134", 2 => :too_long
  "25134", 4 => :short([2, 5, 1, 3, 4])
  "1.3.5", 2 => :too_long
  "1.3.5", 3 => :open
  "5....", 4 => :open
  "5....", 5 => :short([5, 1, 2, 3, 4])
  ".5.1.", 3 => :open
  ".5.1.", 4 => :short([2, 5, 3, 1, 4])
  "11...", 4 => :open
  "11...", 5 => :short([1, 1, 2, 3, 4])
  "3..3.", 5 => :short([3, 1, 2, 3, 4])
  "112..", 1 => :too_long
  "55321", 1 => :open
  "11111", 2 => :short([1, 1, 1, 1, 1])
}

test "the two teams on a line see it from opposite ends" {
  grid = grid_of("123 3.2 231")
  line = Line { axis: :column, index: 2 }
  (down, up) = (Team { line, heading: :forward }, Team { line, heading: :backward })
  expect down.sees(grid) == [3, 2, 1] and up.sees(grid) == [1, 2, 3]
  expect down.cell(0, 3) == Cell { row: 0, column: 2 }
  expect up.cell(0, 3) == Cell { row: 2, column: 2 }
}

test "a solution needs exact clues, and each height once in each line" {
  var clues = Clues()
  clues[Team { line: Line { axis: :row, index: 0 }, heading: :backward }] = 2
  expect solves(grid_of("132 213 321"), clues)
  expect not solves(grid_of("123 231 312"), clues)
  expect not solves(grid_of("321 132 213"), clues)
  expect not solves(grid_of("132 213 213"), clues)
  expect not solves(grid_of("132 213 32."), clues)
}
