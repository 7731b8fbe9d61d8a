// The lemmas which show that a true hint does no harm.
part of climb

proof fn entered_nearby(grid: Grid, cell: Cell, height: Int) {
  require height != blank

  spec in_row = grid.along(Line { axis: :row, index: cell.row })
  spec in_column = grid.along(Line { axis: :column, index: cell.column })
  claim (in_row.has(height) or in_column.has(height)) == any other: Cell {
    (other.row == cell.row or other.column == cell.column) and grid.at(other) == height
  }

  line_has(grid, Line { axis: :row, index: cell.row }, height)
  line_has(grid, Line { axis: :column, index: cell.column }, height)
}

proof fn right_heights_are_candidates(climb: Climb) {
  require climb.is_on_course()
  claim every cell: Cell {
    if climb.entries.has(cell) and climb.entries.at(cell) == blank {
      climb.is_candidate(climb.right_mark(cell))
    }
  } by {
    right_height_is_candidate(climb, cell)
  }
}

proof fn right_height_is_candidate(climb: Climb, cell: Cell) {
  require climb.is_on_course() and climb.entries.has(cell) and climb.entries.at(cell) == blank
  claim climb.is_candidate(climb.right_mark(cell))

  right_heights_differ(climb, cell)
}

proof fn right_heights_differ(climb: Climb, cell: Cell) {
  require climb.entries.has(cell)
  claim 1 <= climb.puzzle.solution.at(cell) <= climb.entries.size
  claim every other: Cell {
    if other != cell and (other.row == cell.row or other.column == cell.column) {
      climb.puzzle.solution.at(other) != climb.puzzle.solution.at(cell)
    }
  }

  solution = climb.puzzle.solution
  (row, column) = (Line { axis: :row, index: cell.row }, Line { axis: :column, index: cell.column })
  prove is_order(solution.along(row)) and is_order(solution.along(column))
  prove solution.along(row)[cell.column] == solution.at(cell)
  prove every other: Cell {
    if solution.has(other) and other != cell and other.row == cell.row {
      solution.at(other) != solution.at(cell)
    }
  } by {
    prove solution.along(row)[other.column] == solution.at(other)
  }

  prove solution.along(column)[cell.row] == solution.at(cell)
  prove every other: Cell {
    if solution.has(other) and other != cell and other.column == cell.column {
      solution.at(other) != solution.at(cell)
    }
  } by {
    prove solution.along(column)[other.row] == solution.at(other)
  }
}

// The solution has the height somewhere in the line, and it's a candidate there.
proof fn only_place_is_right(climb: Climb, line: Line, mark: Mark) {
  require climb.is_on_course() and climb.is_only_place(line, mark)
  claim mark == climb.right_mark(mark.cell)

  heights = climb.puzzle.solution.along(line)
  prove is_order(heights)
  pigeonhole_in_range(heights, height => height, 1, heights.size + 1)
  prove heights.has(mark.height)
  if heights.find(mark.height) is some(step) {
    prove climb.entries.at(line.cell(step)) == blank
    right_height_is_candidate(climb, line.cell(step))
  }
}

// The solution's own line is a way, and it meets the clue.
proof fn true_reason_spares_the_answer(climb: Climb, team: Team, clue: Int, reason: Reason) {
  require climb.is_on_course() and climb.puzzle.clues.get(team) == clue
  require reason.is_true(climb, team, clue)
  claim reason.mark != climb.right_mark(reason.mark.cell)

  heights = climb.puzzle.solution.along(team.line)
  right_heights_are_candidates(climb)
  prove is_way(heights, climb, team.line)
  prove ways.camps_on(heights, team) == clue
}
