// A square grid of heights, and the rows and columns that cross it.
import ./chain { blank }

pub const max_size = 7

pub type GridSize = Int where 1 <= it <= max_size

// Rows and columns count from 0, at the top left.
pub data Cell { row: Int, column: Int }
pub type Axis = row | column
pub data Line { axis: Axis, index: Int }

// The cell at this position. Positions count from 0, at the line's left or top end.
pub fn Line.cell(self, position: Int) -> Cell {
  match @axis {
    :row => Cell { row: @index, column: position }
    :column => Cell { row: position, column: @index }
  }
}

// Where along the line one of its cells is.
pub fn Line.position_of(self, cell: Cell) -> Int {
  if @axis == :row { cell.column } else { cell.row }
}

// The other line through that cell.
pub fn Line.crossing(self, position: Int) -> Line {
  Line { axis: if @axis == :row { :column } else { :row }, index: position }
}

pub fn Line.has(self, cell: Cell) -> Bool {
  @index == if @axis == :row { cell.row } else { cell.column }
}

pub type Grid { pub readonly size: GridSize, rows: List<List<Int>> }
  claim @rows.size == @size and every row in @rows { row.size == @size }

pub fn Grid.empty(size: GridSize) -> Grid {
  Grid { size, rows: List.filled(size, List.filled(size, blank)) }
}

// Returns none unless the rows make a square.
pub fn Grid.from_rows(take rows: List<List<Int>>) -> Grid? {
  size = try GridSize.of(rows.size)
  if rows.any(row => row.size != size) { return none }
  Grid { size, rows }
}

pub fn Grid.has(self, cell: Cell) -> Bool { 0 <= cell.row < @size and 0 <= cell.column < @size }

// The land around the grid is blank.
pub fn Grid.at(self, cell: Cell) -> Int {
  if @has(cell) { @rows[cell.row][cell.column] } else { blank }
}

pub fn Grid.set(edit self, cell: Cell, height: Int) {
  require @has(cell)
  claim @size == old @size
  claim every other: Cell {
    @at(other) == if other == cell { height } else { old @at(other) }
  }

  @rows[cell.row][cell.column] = height
}

// A line's heights, from its left or top end.
pub fn Grid.along(self, line: Line) -> List<Int> {
  claim result.size == @size
    and every position in 0..@size { result[position] == @at(line.cell(position)) }

  List.filled_by(@size, position => @at(line.cell(position)))
}

// The cells in reading order.
pub fn Grid.cells(self) -> List<Cell> {
  claim every cell: Cell { result.has(cell) == @has(cell) }
  claim result.all_distinct(cell => cell)

  var cells = List<Cell>()
  for row in 0..@size {
    for column in 0..@size { cells.push(Cell { row, column }) }
  }

  cells
}

// The rows, and then the columns.
pub fn Grid.lines(self) -> List<Line> {
  claim every line: Line { result.has(line) == (0 <= line.index < @size) }
  claim result.size == 2 * @size and result.all_distinct(line => line)

  List.filled_by(@size, index => Line { axis: :row, index })
    + List.filled_by(@size, index => Line { axis: :column, index })
}

pub fn Grid.blank_count(self) -> Int { @cells().count(cell => @at(cell) == blank) }

pub fn Grid.is_full(self) -> Bool {
  claim result == every cell: Cell {
    if @has(cell) { @at(cell) != blank }
  }

  @cells().all(cell => @at(cell) != blank)
}

// Filling in this grid's blanks can make the other one.
pub spec fn Grid.leads_to(self, other: Grid) -> Bool {
  @size == other.size and every cell: Cell { @at(cell) == blank or @at(cell) == other.at(cell) }
}

// Whether this cell's height is also somewhere else in its row or its column.
pub fn Grid.is_repeated(self, cell: Cell) -> Bool {
  claim result
    == (@at(cell) != blank and any other: Cell {
      other != cell
        and (other.row == cell.row or other.column == cell.column)
        and @at(other) == @at(cell)
    })

  height = @at(cell)
  height != blank and @cells().any(other => {
    other != cell
      and (other.row == cell.row or other.column == cell.column)
      and @at(other) == height
  })
}

pub proof fn same_heights_are_equal(a: Grid, b: Grid) {
  require a.size == b.size and every cell: Cell { a.at(cell) == b.at(cell) }
  claim a == b

  prove every row in 0..a.size { a.rows[row] == b.rows[row] } by {
    prove every column in 0..a.size { a.rows[row][column] == b.rows[row][column] } by {
      same_height_at(a, b, Cell { row, column })
    }
  }
}

proof fn same_height_at(a: Grid, b: Grid, cell: Cell) {
  require every other: Cell { a.at(other) == b.at(other) }
  claim a.at(cell) == b.at(cell)
}

// This is why deduction ends.
pub proof fn has_fewer_blanks(before: Grid, after: Grid, filled: Cell) {
  require before.leads_to(after) and before.at(filled) == blank and after.at(filled) != blank
  claim after.blank_count() < before.blank_count()

  fewer_blanks_among(before.cells(), before, after)
}

proof fn fewer_blanks_among(cells: [Cell], before: Grid, after: Grid) {
  require before.leads_to(after)

  spec is_any_filled = any cell in cells { before.at(cell) == blank and after.at(cell) != blank }
  claim cells.count(cell => after.at(cell) == blank) + Int(is_any_filled)
    <= cells.count(cell => before.at(cell) == blank)

  if not cells.is_empty() { fewer_blanks_among(cells[..cells.size - 1], before, after) }
}
