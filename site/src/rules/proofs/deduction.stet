// The lemmas which show that a step of deduction lists just what fits, and finds just what that
// gives away.
part of deduction

// The code that tests an order agrees with the definition of `fits`.
proof fn allows_what_fits(grid: Grid, line: Line, clues: Clues, order: Order) {
  require 0 <= line.index < grid.size
    and order.heights.size == grid.size
    and is_order(order.heights)
  claim Evidence(grid, line, clues).allows(order) == fits(order.heights, grid, line, clues)

  prove every position in 0..grid.size {
    can_hold(grid, line.cell(position), order.heights[position])
      == if grid.along(line)[position] != blank {
        grid.along(line)[position] == order.heights[position]
      } else {
        not grid.along(line).has(order.heights[position])
          and not grid.along(line.crossing(position)).has(order.heights[position])
      }
  } by {
    holds_unless_entered(grid, line, position, order.heights[position])
  }
}

proof fn holds_unless_entered(grid: Grid, line: Line, position: Int, height: Int) {
  require height != blank
  claim if grid.at(line.cell(position)) == blank {
    can_hold(grid, line.cell(position), height)
      == (not grid.along(line).has(height) and not grid.along(line.crossing(position)).has(height))
  }

  // A cell's row and column are its line and the one that crosses it.
  line_has(grid, line, height)
  line_has(grid, line.crossing(position), height)
}

pub proof fn line_has(grid: Grid, line: Line, height: Int) {
  require height != blank
  claim grid.along(line).has(height)
    == any cell: Cell { line.has(cell) and grid.at(cell) == height }

  if grid.along(line).find(height) is some(position) {
    is_witness(grid, line, line.cell(position), height)
  }

  prove every cell: Cell {
    if line.has(cell) and grid.at(cell) == height { grid.along(line).has(height) }
  } by {
    prove grid.along(line)[if line.axis == :row { cell.column } else { cell.row }] == height
  }
}

proof fn is_witness(grid: Grid, line: Line, found: Cell, height: Int) {
  require line.has(found) and grid.at(found) == height
  claim any cell: Cell { line.has(cell) and grid.at(cell) == height }
}

proof fn are_few(fitting: [List<Int>], grid: Grid, line: Line, clues: Clues, max_orders: Int) {
  require lists_what_fits(fitting, grid, line, clues) and fitting.size <= max_orders
  claim has_few_orders(grid, line, clues, max_orders)

  prove every listed: List<List<Int>> {
    if are_different_fits(listed, grid, line, clues) { listed.size <= max_orders }
  } by {
    pigeonhole(listed, heights => heights, fitting)
  }
}

proof fn agreed_is_given_away(
  fitting: [List<Int>],
  grid: Grid,
  line: Line,
  position: Int,
  clues: Clues,
  max_orders: Int,
) {
  require lists_what_fits(fitting, grid, line, clues) and not fitting.is_empty()
  require has_few_orders(grid, line, clues, max_orders) and grid.has(line.cell(position))
  claim gives_away(grid, line, position, clues, max_orders)
    == (grid.at(line.cell(position)) == blank
      and every order in fitting { order[position] == fitting[0][position] })
}
