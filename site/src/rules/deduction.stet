// Line-by-line deduction. One step looks at a single line, and lists the orders that fit its
// clues, its entries and the entries in the lines that cross it. Where they all agree on a blank,
// that's its height. There's no guessing, and nothing to remember but the grid.
import ./chain { blank, most_camps }
import ./clues { Clues, Team, are_among, solves }
import ./grid { Cell, Grid, Line, has_fewer_blanks, same_heights_are_equal }
import ./orders { Order, Orders, completes, is_order }

part proofs/deduction
part proofs/progress

// One way to finish this grid that keeps all the rules.
pub spec fn is_answer(answer: Grid, grid: Grid, clues: Clues) -> Bool {
  grid.leads_to(answer) and solves(answer, clues)
}

// Whether a line could hold these heights, going only by its two clues, its own entries and the
// entries that share a row or a column with its blanks.
pub spec fn fits(heights: [Int], grid: Grid, line: Line, clues: Clues) -> Bool {
  heights.size == grid.size
    and is_order(heights)
    and (if clues.get(Team { line, heading: :forward }) is some(camps) {
      most_camps(heights) == camps
    })
    and (if clues.get(Team { line, heading: :backward }) is some(camps) {
      most_camps(heights.reversed()) == camps
    })
    and every position, height in heights { can_hold(grid, line.cell(position), height) }
}

spec fn can_hold(grid: Grid, cell: Cell, height: Int) -> Bool {
  if grid.at(cell) != blank { return grid.at(cell) == height }
  every other: Cell {
    if other.row == cell.row or other.column == cell.column { grid.at(other) != height }
  }
}

// Whether these are all the orders that fit the line, each listed once, and no others.
pub spec fn lists_what_fits(listed: [List<Int>], grid: Grid, line: Line, clues: Clues) -> Bool {
  listed.all_distinct(heights => heights)
    and every heights: List<Int> { listed.has(heights) == fits(heights, grid, line, clues) }
}

// Whether no more than `max_orders` different orders fit the line.
spec fn has_few_orders(grid: Grid, line: Line, clues: Clues, max_orders: Int) -> Bool {
  every listed: List<List<Int>> {
    if are_different_fits(listed, grid, line, clues) { listed.size <= max_orders }
  }
}

spec fn are_different_fits(listed: [List<Int>], grid: Grid, line: Line, clues: Clues) -> Bool {
  listed.all_distinct(heights => heights)
    and every heights in listed { fits(heights, grid, line, clues) }
}

// One step of line-by-line deduction: few enough orders fit the line, and they agree on this blank.
pub spec fn gives_away(
  grid: Grid,
  line: Line,
  position: Int,
  clues: Clues,
  max_orders: Int,
) -> Bool {
  grid.has(line.cell(position))
    and grid.at(line.cell(position)) == blank
    and has_few_orders(grid, line, clues, max_orders)
    and any first: List<Int> {
      fits(first, grid, line, clues) and every other: List<Int> {
        if fits(other, grid, line, clues) { other[position] == first[position] }
      }
    }
}

// No line gives anything away. That's so of a full grid too.
pub spec fn is_stuck(grid: Grid, clues: Clues, max_orders: Int) -> Bool {
  every line: Line {
    every position: Int { not gives_away(grid, line, position, clues, max_orders) }
  }
}

// Whether right entries alone, added to `start`, can make this grid.
pub spec fn is_on_the_way(grid: Grid, start: Grid, answer: Grid) -> Bool {
  start.leads_to(grid) and grid.leads_to(answer)
}

// SPEC.md's rule: line-by-line deduction finishes, whichever right entries come first.
pub spec fn is_never_stuck(start: Grid, answer: Grid, clues: Clues, max_orders: Int) -> Bool {
  every grid: Grid {
    if is_on_the_way(grid, start, answer) and is_stuck(grid, clues, max_orders) { grid == answer }
  }
}

// Whether deduction gets stuck without this team's clue, whichever of the others are dropped too.
pub spec fn is_needed(
  team: Team,
  start: Grid,
  answer: Grid,
  clues: Clues,
  max_orders: Int,
) -> Bool {
  opaque
  every fewer: Clues {
    if are_among(fewer, clues) and not fewer.has(team) {
      not is_never_stuck(start, answer, fewer, max_orders)
    }
  }
}

// What one line gives away: the orders that fit it, and the blank positions on which they agree.
pub type Finding {
  pub readonly line: Line,
  pub readonly orders: List<List<Int>>,
  pub readonly positions: List<Int>,
}
  claim not @orders.is_empty() and not @positions.is_empty()
  claim @positions.all_distinct(position => position)
  claim every position in @positions {
    every order in @orders { order.get(position) == @orders[0].get(position) }
  }

pub fn Finding.height_at(self, position: Int) -> Int { @orders[0][position] }

pub spec fn Finding.finds(self, cell: Cell) -> Bool {
  @line.has(cell) and @positions.has(@line.position_of(cell))
}

// Whether a finding is one whole step on this grid, as a hint describes it.
pub spec fn is_step(finding: Finding, grid: Grid, clues: Clues, max_orders: Int) -> Bool {
  lists_what_fits(finding.orders, grid, finding.line, clues)
    and finding.orders.size <= max_orders
    and every position: Int {
      finding.positions.has(position) == gives_away(grid, finding.line, position, clues, max_orders)
    }
}

// Returns none if the line gives nothing away, or has more than `max_orders` orders to weigh.
pub fn examine(grid: Grid, line: Line, clues: Clues, orders: Orders, max_orders: Int) -> Finding? {
  require grid.size == orders.size and 0 <= line.index < grid.size
  claim if result is some(finding) {
    finding.line == line
      and finding.orders.size <= max_orders
      and every position in finding.positions {
        0 <= position < grid.size and grid.at(line.cell(position)) == blank
      }
  }

  claim every answer: Grid {
    if result is some(finding) and is_answer(answer, grid, clues) {
      finding.orders.has(answer.along(line))
    }
  }

  claim if result is some(finding) { lists_what_fits(finding.orders, grid, line, clues) }

  // It finds all that the line gives away, and no more.
  claim every position: Int {
    gives_away(grid, line, position, clues, max_orders)
      == (result is some(finding) and finding.positions.has(position))
  }

  entries = grid.along(line)
  if not entries.has(blank) { return none }
  fitting = try fitting_orders(grid, line, clues, orders, max_orders)
  first = try fitting.first()
  proof are_few(fitting, grid, line, clues, max_orders)
  var positions = List<Int>()
  for position, entry in entries {
    invariant every other: Int {
      positions.has(other)
        == (0 <= other < position and gives_away(grid, line, other, clues, max_orders))
    }

    proof agreed_is_given_away(fitting, grid, line, position, clues, max_orders)
    if entry == blank and fitting.all(order => order[position] == first[position]) {
      positions.push(position)
    }
  }

  if positions.is_empty() { return none }
  Finding { line, orders: fitting, positions }
}

// All that a step may know about its line.
data Evidence {
  entries: List<Int>,
  crossings: List<List<Int>>,
  forward_clue: Int?,
  backward_clue: Int?,
}

fn Evidence.new(grid: Grid, line: Line, clues: Clues) -> Evidence {
  Evidence {
    entries: grid.along(line),
    crossings: List.filled_by(grid.size, position => grid.along(line.crossing(position))),
    forward_clue: clues.get(Team { line, heading: :forward }),
    backward_clue: clues.get(Team { line, heading: :backward }),
  }
}

fn Evidence.allows(self, order: Order) -> Bool {
  if @forward_clue is some(camps) and camps != order.camps_forward { return false }
  if @backward_clue is some(camps) and camps != order.camps_backward { return false }
  if not completes(order.heights, @entries) { return false }
  for position, height in order.heights {
    if @entries[position] == blank and @crossings[position].has(height) { return false }
  }

  true
}

fn fitting_orders(
  grid: Grid,
  line: Line,
  clues: Clues,
  orders: Orders,
  max_orders: Int,
) -> List<List<Int>>? {
  require grid.size == orders.size and 0 <= line.index < grid.size
  claim if result is some(fitting) {
    (fitting.is_empty() or fitting.size <= max_orders)
      and every order in fitting { order.size == grid.size }
  }

  claim every answer: Grid {
    if result is some(fitting) and is_answer(answer, grid, clues) {
      fitting.has(answer.along(line))
    }
  }

  claim if result is some(fitting) { lists_what_fits(fitting, grid, line, clues) }
  claim if result is none { not has_few_orders(grid, line, clues, max_orders) }

  evidence = Evidence(grid, line, clues)
  prove every order in orders.all {
    evidence.allows(order) == fits(order.heights, grid, line, clues)
  } by {
    allows_what_fits(grid, line, clues, order)
  }

  prove every answer: Grid {
    if is_answer(answer, grid, clues) { fits(answer.along(line), grid, line, clues) }
  } by {
    answer_fits(answer, grid, line, clues)
  }

  var fitting = List<List<Int>>()
  for at, order in orders.all {
    invariant every earlier in orders.all[..at] {
      if evidence.allows(earlier) { fitting.has(earlier.heights) }
    }

    invariant fitting.all_distinct(heights => heights)
    invariant every heights in fitting {
      any earlier in orders.all[..at] { earlier.heights == heights and evidence.allows(earlier) }
    }

    if not evidence.allows(order) { continue }
    prove are_different_fits(fitting + [order.heights], grid, line, clues)
    if fitting.size >= max_orders { return none }
    fitting.push(order.heights)
  }

  fitting
}

// Takes steps until no line gives anything more away.
pub fn deduce(start: Grid, clues: Clues, orders: Orders, max_orders: Int) -> Grid {
  require start.size == orders.size

  // No step rules out an answer. So if the result is full, no other answer exists.
  claim every answer: Grid {
    if is_answer(answer, start, clues) { result.leads_to(answer) }
  }

  // It goes on until it's stuck, and it never gets past a grid on which a player would be stuck. A
  // search of the whole grid, or a guess, would.
  claim start.leads_to(result) and is_stuck(result, clues, max_orders)
  claim passes_no_stuck_grid(result, start, clues, max_orders)
  claim terminates
  claim never panics

  var grid = copy start
  loop {
    invariant start.leads_to(grid) and passes_no_stuck_grid(grid, start, clues, max_orders)
    invariant every answer: Grid {
      if is_answer(answer, start, clues) { grid.leads_to(answer) }
    }

    decreases grid.blank_count()

    spec blanks = grid.blank_count()
    var has_changed = false
    lines = start.lines()
    for at, line in lines {
      invariant start.leads_to(grid) and passes_no_stuck_grid(grid, start, clues, max_orders)
      invariant grid.blank_count() <= blanks - Int(has_changed)
      invariant if not has_changed {
        every earlier in lines[..at] {
          every position: Int { not gives_away(grid, earlier, position, clues, max_orders) }
        }
      }

      finding = examine(grid, line, clues, orders, max_orders) else continue
      spec before = grid
      write_in(edit grid, finding)
      proof step_passes_no_stuck_grid(before, grid, start, line, clues, max_orders)
      proof has_fewer_blanks(before, grid, line.cell(finding.positions[0]))
      has_changed = true
    }

    if not has_changed { return grid }
  }
}

// Whether each grid on which a player could be stuck, with only right entries, has all that this
// one has.
pub spec fn passes_no_stuck_grid(grid: Grid, start: Grid, clues: Clues, max_orders: Int) -> Bool {
  every answer: Grid {
    every stuck: Grid {
      if solves(answer, clues)
          and is_on_the_way(stuck, start, answer)
          and is_stuck(stuck, clues, max_orders) {
        grid.leads_to(stuck)
      }
    }
  }
}

fn write_in(edit grid: Grid, finding: Finding) {
  claim grid.size == old grid.size
  claim every cell: Cell {
    grid.at(cell)
      == if finding.finds(cell) {
        finding.height_at(finding.line.position_of(cell))
      } else {
        old grid.at(cell)
      }
  }

  claim every answer: Grid {
    if (old grid).leads_to(answer) and finding.orders.has(answer.along(finding.line)) {
      grid.leads_to(answer)
    }
  }

  for position in finding.positions {
    grid.set(finding.line.cell(position), finding.height_at(position))
  }
}

// The step that has the fewest orders to weigh, for a hint.
pub fn easiest_finding(grid: Grid, clues: Clues, orders: Orders, max_orders: Int) -> Finding? {
  require grid.size == orders.size
  claim every answer: Grid {
    if result is some(finding) and is_answer(answer, grid, clues) {
      finding.orders.has(answer.along(finding.line))
    }
  }

  claim (result is none) == is_stuck(grid, clues, max_orders)
  claim if result is some(finding) { is_step(finding, grid, clues, max_orders) }

  findings = grid.lines().filter_map(line => examine(grid, line, clues, orders, max_orders))
  prove every finding in findings {
    gives_away(grid, finding.line, finding.positions[0], clues, max_orders)
  }

  findings.min_by(finding => (finding.orders.size, grid.along(finding.line).count(h => h == blank)))
}
