// The clues around the edge, what it takes to satisfy them, and how one can be broken.
import ./chain { best_chain, blank, is_chain, most_camps }
import ./grid { Cell, Grid, Line }
import ./orders { completes, is_order }

// A team walks forward from a line's left or top end, or backward from the other.
pub type Heading = forward | backward
pub data Team { line: Line, heading: Heading }

// The most camps that each team could make. A team whose clue was dropped has no entry.
pub type Clues = Map<Team, Int>

// Whether dropping clues from `more`, or dropping none, can leave `fewer`.
pub spec fn are_among(fewer: Clues, more: Clues) -> Bool {
  every team, camps in fewer { more.get(team) == camps }
}

// Whether the team stands on this cell at this position, counting from its own end.
pub spec fn Team.stands_on(self, cell: Cell, position: Int, size: Int) -> Bool {
  match (@line.axis, @heading) {
    (:row, :forward) => cell.row == @line.index and cell.column == position  // From the left.
    (:row, :backward) => cell.row == @line.index and cell.column == size - 1 - position
    (:column, :forward) => cell.column == @line.index and cell.row == position  // From the top.
    (:column, :backward) => cell.column == @line.index and cell.row == size - 1 - position
  }
}

// The line's heights, in the order that the team meets them.
pub fn Team.sees(self, grid: Grid) -> List<Int> {
  claim result.size == grid.size and every position, height in result {
    every cell: Cell {
      if @stands_on(cell, position, grid.size) { height == grid.at(cell) }
    }
  }

  heights = grid.along(@line)
  if @heading == :forward { heights } else { heights.reversed() }
}

// The cell at this position from the team's own end. Position -1 is its clue, outside the grid.
pub fn Team.cell(self, position: Int, size: Int) -> Cell {
  claim @stands_on(result, position, size)

  @line.cell(if @heading == :forward { position } else { size - 1 - position })
}

// The whole puzzle: each line has each height once, and each clue is exact.
pub fn solves(grid: Grid, clues: Clues) -> Bool {
  claim result
    == ((every line: Line {
      if 0 <= line.index < grid.size { is_order(grid.along(line)) }
    }) and every team, camps in clues { most_camps(team.sees(grid)) == camps })

  grid.lines().all(line => is_order(grid.along(line)))
    and clues.all((team, camps) => most_camps(team.sees(grid)) == camps)
}

// How a clue stands. For a shortfall, `best` is a way to finish the line with the most camps.
pub type Verdict = open | met | too_long | short(best: List<Int>)

pub fn Verdict.is_broken(self) -> Bool { self is :too_long | :short(_) }

// Judges a clue by the entries that its team sees, which may have blanks and repeats.
pub fn judge(entries: [Int], clue: Int) -> Verdict {
  claim (result == :too_long) == (most_camps(entries) > clue)
  claim (result == :met) == (is_order(entries) and most_camps(entries) == clue)
  claim if result is :short(best) {
    can_finish(entries, best) and most_camps(best) < clue and every heights: List<Int> {
      if can_finish(entries, heights) { most_camps(heights) <= most_camps(best) }
    }
  }

  // No shortfall is missed, whatever else is wrong with the line.
  claim result.is_broken()
    or any heights: List<Int> { can_finish(entries, heights) and most_camps(heights) >= clue }

  // The harm: nobody is told that a clue is broken while they could still meet it.
  claim every heights: List<Int> {
    if is_order(heights) and completes(heights, entries) and most_camps(heights) == clue {
      not result.is_broken()
    }
  }

  prove every heights: List<Int> {
    if completes(heights, entries) { most_camps(entries) <= most_camps(heights) }
  } by {
    // Filling in the blanks can't spoil a chain that's already there.
    prove is_chain(heights, best_chain(entries))
  }

  if most_camps(entries) > clue { return :too_long }
  best = best_finish(entries, clue)
  if most_camps(best) < clue { return :short(best) }
  if is_order(entries) { :met } else { :open }
}

// Whether `heights` keeps the entries, and gives each blank a height that's nowhere else in the
// line. Unless the entries repeat a height themselves, that makes an order.
pub spec fn can_finish(entries: [Int], heights: [Int]) -> Bool {
  completes(heights, entries) and every position, height in heights {
    if entries[position] == blank {
      1 <= height <= heights.size
        and every other in 0..heights.size { other == position or heights[other] != height }
    }
  }
}

// Fills the blanks so as to make the most camps, but stops looking once it has enough.
fn best_finish(entries: [Int], enough: Int) -> List<Int> {
  claim can_finish(entries, result)
  claim most_camps(result) >= enough or every heights: List<Int> {
    if can_finish(entries, heights) { most_camps(heights) <= most_camps(result) }
  }

  claim terminates
  claim never panics except ["deep recursion"]
  decreases entries.count(entry => entry == blank)

  position = entries.find(blank) else return entries
  proof has_height_to_spare(entries)
  var best: List<Int>? = none
  for height in 1..=entries.size {
    invariant if best is none {
      every lower in 1..height { entries.has(lower) }
    }

    invariant if best is some(leader) { can_finish(entries, leader) }
    invariant every heights: List<Int> {
      if can_finish(entries, heights) and heights[position] < height {
        best is some(leader) and most_camps(heights) <= most_camps(leader)
      }
    }

    if entries.has(height) { continue }
    var fuller: List<Int> = copy entries
    fuller[position] = height
    finish = best_finish(fuller, enough)
    if most_camps(finish) >= enough { return finish }
    if best is some(leader) and most_camps(leader) >= most_camps(finish) { continue }
    best = finish
  }

  best else panic("a line with a blank has a height to spare")
}

// A line is too short to hold every height and a blank as well.
proof fn has_height_to_spare(entries: [Int]) {
  require entries.has(blank)
  claim any height in 1..=entries.size { not entries.has(height) }

  if every height in 1..=entries.size { entries.has(height) } {
    pigeonhole(range_list(0, entries.size + 1), height => height, entries)
  }
}
