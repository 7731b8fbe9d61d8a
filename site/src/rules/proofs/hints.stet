// The lemmas which show that a true hint does no harm.
part of climb

proof fn entered_nearby(grid: Grid, cell: Cell, height: Int) {
  require height != blank

  spec in_row = grid.along(Line { axis: :row, index: cell.row })
  spec in_column = grid.along(Line { axis: :column, index: cell.column })
  claim (in_row.has(height) or in_column.has(height)) == any other: Cell {
    (other.row == cell.row or other.column == cell.column) and grid.at(other) == height
  }

  // The cells that count are those of its row and its column.
  line_has(grid, Line { axis: :row, index: cell.row }, height)
  line_has(grid, Line { axis: :column, index: cell.column }, height)
}

proof fn right_heights_are_candidates(climb: Climb) {
  require climb.is_on_course()
  claim every cell: Cell {
    if climb.entries.has(cell) and climb.entries.at(cell) == blank {
      climb.is_candidate(climb.right_mark(cell))
    }
  } by {
    right_height_is_candidate(climb, cell)
  }
}

proof fn right_height_is_candidate(climb: Climb, cell: Cell) {
  require climb.is_on_course() and climb.entries.has(cell) and climb.entries.at(cell) == blank
  claim climb.is_candidate(climb.right_mark(cell))

  right_heights_differ(climb, cell)
}

proof fn right_heights_differ(climb: Climb, cell: Cell) {
  require climb.entries.has(cell)
  claim 1 <= climb.puzzle.solution.at(cell) <= climb.entries.size
  claim every other: Cell {
    if other != cell and (other.row == cell.row or other.column == cell.column) {
      climb.puzzle.solution.at(other) != climb.puzzle.solution.at(cell)
    }
  }

  solution = climb.puzzle.solution
  (row, column) = (Line { axis: :row, index: cell.row }, Line { axis: :column, index: cell.column })
  prove is_order(solution.along(row)) and is_order(solution.along(column))
}

// The solution has the height somewhere in the line, and it's a candidate there.
proof fn only_place_is_right(climb: Climb, line: Line, mark: Mark) {
  require climb.is_on_course() and climb.is_only_place(line, mark)
  claim mark == climb.right_mark(mark.cell)

  heights = climb.puzzle.solution.along(line)
  pigeonhole_in_range(heights, height => height, 1, heights.size + 1)
  if heights.find(mark.height) is some(position) {
    right_height_is_candidate(climb, line.cell(position))
  }
}

// The solution's own line is a way, and it meets the clue.
proof fn true_reason_spares_the_answer(climb: Climb, team: Team, clue: Int, reason: Reason) {
  require climb.is_on_course() and climb.puzzle.clues.get(team) == clue
  require reason.is_true(climb, team, clue)
  claim reason.mark != climb.right_mark(reason.mark.cell)

  heights = climb.puzzle.solution.along(team.line)
  right_heights_are_candidates(climb)
  prove is_way(heights, climb, team.line)
  prove ways.camps_on(heights, team) == clue
}
