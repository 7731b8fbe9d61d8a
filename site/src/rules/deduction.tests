import ./helpers { grid_of, line_of }

const top_row = Line { axis: :row, index: 0 }

fn top_row_clues(forward: Int?, backward: Int?) -> Clues {
  var clues = Clues()
  if forward is some(camps) { clues[Team { line: top_row, heading: :forward }] = camps }
  if backward is some(camps) { clues[Team { line: top_row, heading: :backward }] = camps }
  clues
}

fn in_top_row(rows: Str, clues: Clues, max_orders: Int = 6) -> Finding? {
  examine(grid_of(rows), top_row, clues, Orders(4), max_orders)
}

test "a clue of 1 makes its line fall away from its own end" {
  expect in_top_row(".... .... .... ....", top_row_clues(1, none))?.orders == [[4, 3, 2, 1]]
  expect in_top_row(".... .... .... ....", top_row_clues(none, 1))?.orders == [[1, 2, 3, 4]]
}

test "a blank is found where every fitting order agrees, and nowhere else" {
  // Of the four orders with 2 at both ends, the 3 below rules out 2143 and 2413.
  finding = in_top_row(".... ...3 .... ....", top_row_clues(2, 2)) else panic("no finding")
  expect finding.orders == [line_of("3142"), line_of("3412")]
  expect finding.positions == [0, 3]
}

test "a line gives nothing away if its orders disagree, are too many, or don't exist" {
  expect in_top_row(".... .... .... ....", top_row_clues(2, 2)) is none
  expect in_top_row(".... ...3 .... ....", top_row_clues(2, 2), max_orders: 1) is none
  expect in_top_row("1... .... .... ....", top_row_clues(1, none)) is none
}

test "deduction goes from line to line until it's stuck or done" {
  clues = top_row_clues(3, none)
  expect deduce(grid_of("... ... ..."), clues, Orders(3), 6) == grid_of("123 ... ...")
  expect deduce(grid_of("... 3.. ..."), clues, Orders(3), 6) == grid_of("123 312 231")
}

test "the easiest finding is the one with the least left to work out" {
  finding = easiest_finding(grid_of("... 3.2 ..."), top_row_clues(3, none), Orders(3), 6)
  expect finding?.line == Line { axis: :row, index: 1 }
}
