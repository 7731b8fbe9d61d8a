import ./helpers { grid_of }

test "a row is read from the left, and a column from the top" {
  grid = grid_of("12. .31 3..")
  expect grid.along(Line { axis: :row, index: 1 }) == [0, 3, 1]
  expect grid.along(Line { axis: :column, index: 1 }) == [2, 3, 0]
  expect grid.blank_count() == 4 and not grid.is_full()
}

test "a height is repeated if its row or its column has it again" {
  grid = grid_of("1.1 2.. 23.")
  repeated = grid.cells().filter(cell => grid.is_repeated(cell))
  expect repeated.map(cell => (cell.row, cell.column)) == [(0, 0), (0, 2), (1, 0), (2, 0)]
}

expect Grid.from_rows([[1, 2], [2]]) is none
expect Grid.from_rows([]) is none
