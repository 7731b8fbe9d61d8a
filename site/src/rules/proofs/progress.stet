// The lemmas which show that knowing more never makes a step of deduction harder. So it doesn't
// matter which steps come first, or which right heights a player finds in some other way.
part of deduction

// An order that fits a fuller grid with more clues also fits an emptier one with fewer.
proof fn fits_with_less(
  heights: [Int],
  emptier: Grid,
  fewer: Clues,
  fuller: Grid,
  more: Clues,
  answer: Grid,
  line: Line,
) {
  require is_on_the_way(fuller, emptier, answer) and solves(answer, more) and are_among(fewer, more)
  require 0 <= line.index < answer.size and fits(heights, fuller, line, more)
  claim fits(heights, emptier, line, fewer)

  prove every position, height in heights { can_hold(emptier, line.cell(position), height) } by {
    holds_with_less(line.cell(position), height, emptier, fuller, answer, more)
  }
}

proof fn holds_with_less(
  cell: Cell,
  height: Int,
  emptier: Grid,
  fuller: Grid,
  answer: Grid,
  clues: Clues,
) {
  require is_on_the_way(fuller, emptier, answer) and solves(answer, clues)
  require height != blank and can_hold(fuller, cell, height)
  claim can_hold(emptier, cell, height)

  prove every other: Cell {
    if emptier.at(cell) == blank and (other.row == cell.row or other.column == cell.column) {
      emptier.at(other) != height
    }
  } by {
    never_repeats(answer, clues, cell, other)
  }
}

proof fn never_repeats(answer: Grid, clues: Clues, cell: Cell, other: Cell) {
  require solves(answer, clues) and (other.row == cell.row or other.column == cell.column)
  claim other == cell or answer.at(cell) == blank or answer.at(other) != answer.at(cell)

  spec line = if other.row == cell.row {
    Line { axis: :row, index: cell.row }
  } else {
    Line { axis: :column, index: cell.column }
  }

  if answer.has(cell) and answer.has(other) {
    prove answer.along(line)[line.position_of(cell)] == answer.at(cell)
    prove answer.along(line)[line.position_of(other)] == answer.at(other)
  }
}

// No step rules out the order that an answer really has.
proof fn answer_fits(answer: Grid, grid: Grid, line: Line, clues: Clues) {
  require is_answer(answer, grid, clues) and 0 <= line.index < grid.size
  claim fits(answer.along(line), grid, line, clues)

  prove every position, height in answer.along(line) {
    can_hold(grid, line.cell(position), height)
  } by {
    holds_with_less(line.cell(position), height, grid, answer, answer, clues)
  }
}

proof fn is_still_given_away(
  emptier: Grid,
  fewer: Clues,
  fuller: Grid,
  more: Clues,
  answer: Grid,
  line: Line,
  position: Int,
  max_orders: Int,
) {
  require is_on_the_way(fuller, emptier, answer) and solves(answer, more) and are_among(fewer, more)
  require gives_away(emptier, line, position, fewer, max_orders)
    and fuller.at(line.cell(position)) == blank
  claim gives_away(fuller, line, position, more, max_orders)

  answer_fits(answer, fuller, line, more)
  prove every heights: List<Int> {
    if fits(heights, fuller, line, more) { fits(heights, emptier, line, fewer) }
  } by {
    fits_with_less(heights, emptier, fewer, fuller, more, answer, line)
  }
}

// A stuck grid that has the entries from before a step must have those that the step found too, or
// the same line would give them away.
proof fn step_passes_no_stuck_grid(
  before: Grid,
  after: Grid,
  start: Grid,
  line: Line,
  clues: Clues,
  max_orders: Int,
) {
  require before.size == after.size and passes_no_stuck_grid(before, start, clues, max_orders)
  require every answer: Grid {
    if is_answer(answer, before, clues) { after.leads_to(answer) }
  }

  require every cell: Cell {
    after.at(cell) == before.at(cell)
      or (line.has(cell) and gives_away(before, line, line.position_of(cell), clues, max_orders))
  }

  claim passes_no_stuck_grid(after, start, clues, max_orders)

  prove every answer: Grid {
    every stuck: Grid {
      if solves(answer, clues)
          and is_on_the_way(stuck, start, answer)
          and is_stuck(stuck, clues, max_orders) {
        after.leads_to(stuck)
      }
    }
  } by {
    prove every cell: Cell { after.at(cell) == blank or after.at(cell) == stuck.at(cell) } by {
      if after.at(cell) != before.at(cell) and stuck.at(cell) == blank {
        is_still_given_away(
          before,
          clues,
          stuck,
          clues,
          answer,
          line,
          line.position_of(cell),
          max_orders,
        )
      }
    }
  }
}

pub proof fn finishes_unless_stuck(
  start: Grid,
  end: Grid,
  answer: Grid,
  clues: Clues,
  max_orders: Int,
) {
  require solves(answer, clues) and is_on_the_way(end, start, answer)
  require is_stuck(end, clues, max_orders) and passes_no_stuck_grid(end, start, clues, max_orders)
  claim end.is_full() == is_never_stuck(start, answer, clues, max_orders)

  answer_is_full(answer, clues)
  prove every grid: Grid {
    if end.is_full() and is_on_the_way(grid, start, answer) and is_stuck(grid, clues, max_orders) {
      grid == answer
    }
  } by {
    same_heights_are_equal(grid, answer)
  }
}

pub proof fn answer_is_full(answer: Grid, clues: Clues) {
  require solves(answer, clues)
  claim every cell: Cell {
    if answer.has(cell) { 1 <= answer.at(cell) <= answer.size }
  } by {
    prove answer.along(Line { axis: :row, index: cell.row })[cell.column] == answer.at(cell)
  }
}

proof fn more_clues_never_hurt(
  start: Grid,
  answer: Grid,
  fewer: Clues,
  more: Clues,
  max_orders: Int,
) {
  require solves(answer, more) and are_among(fewer, more)
  claim if is_never_stuck(start, answer, fewer, max_orders) {
    is_never_stuck(start, answer, more, max_orders)
  }

  prove every grid: Grid {
    if is_on_the_way(grid, start, answer) and is_stuck(grid, more, max_orders) {
      is_stuck(grid, fewer, max_orders)
    }
  } by {
    prove every line: Line {
      every position: Int { not gives_away(grid, line, position, fewer, max_orders) }
    } by {
      if gives_away(grid, line, position, fewer, max_orders) {
        is_still_given_away(grid, fewer, grid, more, answer, line, position, max_orders)
      }
    }
  }
}

// A clue that couldn't be dropped at one time can't be dropped later, when there are fewer.
pub proof fn needed_if_stuck(
  team: Team,
  start: Grid,
  answer: Grid,
  others: Clues,
  clues: Clues,
  max_orders: Int,
) {
  require solves(answer, clues)
  require every other: Team {
    others.get(other) == if other == team { none } else { clues.get(other) }
  }

  claim is_never_stuck(start, answer, others, max_orders)
    or is_needed(team, start, answer, clues, max_orders)

  prove every fewer: Clues {
    if are_among(fewer, clues)
        and not fewer.has(team)
        and is_never_stuck(start, answer, fewer, max_orders) {
      is_never_stuck(start, answer, others, max_orders)
    }
  } by {
    more_clues_never_hurt(start, answer, fewer, others, max_orders)
  }
}

pub proof fn still_needed(start: Grid, answer: Grid, others: Clues, clues: Clues, max_orders: Int) {
  require are_among(others, clues)
  claim every team: Team {
    if is_needed(team, start, answer, clues, max_orders) {
      is_needed(team, start, answer, others, max_orders)
    }
  }
}
