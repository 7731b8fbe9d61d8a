// Makes the finished grid that a puzzle starts from. Nothing here is proved, so the setter checks
// it.
//
// A ticket has to give the same grid for good. Stet promises that of `below`, `float` and `shuffle`
// from one release to the next, but not of `choice` or `chance`, so the setter doesn't use those.
import random { Rng }
import ./chain { most_camps }
import ./grid { Axis, Grid, Line }
import ./orders { Orders }

const reshuffles = 80

// A grid with each height once in each line.
pub fn random_landscape(orders: Orders, edit rng: Rng) -> Grid {
  var best = random_square(orders, edit rng)
  for _ in 0..reshuffles {
    other = with_two_lines_swapped(best, edit rng)
    if slope(other) >= slope(best) { best = other }
  }

  best
}

// Chooses each row from the orders that repeat nothing above it. By Hall's marriage theorem,
// there's always one left.
fn random_square(orders: Orders, edit rng: Rng) -> Grid {
  var choices = orders.all.map(order => order.heights), rows = List<List<Int>>()
  while not choices.is_empty() {
    row = copy choices[rng.below(choices.size)]
    choices.retain(choice => not shares_a_height(choice, row))
    rows.push(row)
  }

  Grid.from_rows(rows) else panic("the rows ran out")
}

fn shares_a_height(row: [Int], other: [Int]) -> Bool {
  for position, height in row {
    if other[position] == height { return true }
  }

  false
}

fn with_two_lines_swapped(grid: Grid, edit rng: Rng) -> Grid {
  axis = if rng.float() < 0.5 { Axis.row } else { :column }
  first = Line { axis, index: rng.below(grid.size) }
  second = Line { axis, index: rng.below(grid.size) }
  var swapped = copy grid
  for position in 0..grid.size {
    swapped.set(first.cell(position), grid.at(second.cell(position)))
    swapped.set(second.cell(position), grid.at(first.cell(position)))
  }

  swapped
}

// Most orders have about the same clue at each end, so a lopsided line tells the player more, and
// fewer heights have to be given. The cap stops plain staircases from taking over.
fn slope(grid: Grid) -> Int {
  grid.lines().sum(line => {
    heights = grid.along(line)
    min((most_camps(heights) - most_camps(heights.reversed())).abs(), grid.size / 2)
  })
}
