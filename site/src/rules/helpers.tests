import ./climb { Climb, Mark }
import ./grid { Cell, Grid }
import ./puzzle { Puzzle }
import ./ticket { Ticket }

// Reads a line such as "2.41", where a dot is a blank.
pub fn line_of(digits: Str) -> List<Int> {
  digits.bytes.map(digit => Int(digit.to_digit(10) else 0))
}

// Reads a grid such as "12. 2.1 ...".
pub fn grid_of(rows: Str) -> Grid {
  Grid.from_rows(rows.words().list().map(row => line_of(row))) else panic("that isn't a square")
}

// Rows and columns count from 0.
pub fn mark(row: Int, column: Int, height: Int) -> Mark {
  Mark { cell: Cell { row, column }, height }
}

// Takes a link's code, such as "5-stroll-4".
pub fn fresh_climb(code: Str) -> Climb {
  Climb(Puzzle.set(Ticket.from_code(code) else panic("that isn't a ticket")))
}

// Tries every selection of the peaks.
pub fn camps_slowly(heights: [Int], last_camp: Int = 0) -> Int {
  first = heights.first() else return 0
  skipping = camps_slowly(heights[1..], last_camp: last_camp)
  if first <= last_camp { return skipping }
  max(skipping, 1 + camps_slowly(heights[1..], last_camp: first))
}
