import ./grid { Grid }

// Reads a line such as "2.41", where a dot is a blank.
pub fn line_of(digits: Str) -> List<Int> {
  digits.bytes.map(digit => Int(digit.to_digit(10) else 0))
}

// Reads a grid such as "12. 2.1 ...".
pub fn grid_of(rows: Str) -> Grid {
  Grid.from_rows(rows.words().list().map(row => line_of(row))) else panic("that isn't a square")
}
