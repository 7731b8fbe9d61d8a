// The lemmas which show that a step of deduction is sound.
part of deduction

// The evidence never rules out the order that an answer really has.
proof fn answer_is_allowed(answer: Grid, grid: Grid, line: Line, clues: Clues, order: Order) {
  require is_answer(answer, grid, clues) and 0 <= line.index < grid.size
  require order.heights == answer.along(line)
  claim Evidence(grid, line, clues).allows(order)

  line_is_completed(answer, grid, line)
  prove every step in 0..grid.size {
    if grid.along(line)[step] == blank {
      not grid.along(line.crossing(step)).has(order.heights[step])
    }
  } by {
    spec crossing = line.crossing(step)
    is_not_entered_elsewhere(answer.along(crossing), grid.along(crossing), line.index)
  }
}

proof fn line_is_completed(answer: Grid, grid: Grid, line: Line) {
  require grid.leads_to(answer)
  claim completes(answer.along(line), grid.along(line))

  prove every step in 0..grid.size {
    grid.along(line)[step] == blank or grid.along(line)[step] == answer.along(line)[step]
  } by {
    entry_is_kept(answer, grid, line.cell(step))
  }
}

proof fn entry_is_kept(answer: Grid, grid: Grid, cell: Cell) {
  require grid.leads_to(answer)
  claim grid.at(cell) == blank or grid.at(cell) == answer.at(cell)
}

proof fn is_not_entered_elsewhere(heights: [Int], entries: [Int], step: Int) {
  require is_order(heights) and completes(heights, entries)
  require 0 <= step < entries.size and entries[step] == blank
  claim not entries.has(heights[step])
}
