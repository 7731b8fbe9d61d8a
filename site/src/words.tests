import ./rules/clues { Clues, Heading }
import ./rules/deduction { examine }
import ./rules/helpers { grid_of, mark }
import ./rules/orders { Orders }

test listed {
  [4]       => "4"
  [4, 5]    => "4 and 5"
  [1, 2, 5] => "1, 2 and 5"
}

test "a reason counts a single camp" {
  expect why_ruled_out(Reason { mark: mark(0, 1, 4), camps: 1, way: [] }, 2)
    == "With the 4 in row 1, column 2, the team could make at most 1 camp. Its clue is 2."
}

test "a list of orders counts them, and names the heights that they agree on" {
  line = Line { axis: :column, index: 0 }
  var clues = Clues()
  for heading in Heading.all { clues[Team { line, heading }] = 2 }
  finding = examine(grid_of(".... .... .... .3.."), line, clues, Orders(4), 6) else panic("none")
  expect orders_that_fit(finding)
    == "Only 2 orders fit column 1, its clues and the lines that cross it, and they agree on the 3 and 2. From top to bottom:"
}
