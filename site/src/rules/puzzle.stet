// A puzzle, and the setter that makes one. It starts with every height and every clue, and drops
// them one at a time, but only while line-by-line deduction still finishes.
import random { Rng }
import ./chain { blank, most_camps }
import ./clues { Clues, Heading, Team, solves }
import ./deduction {
  deduce, finishes_unless_stuck, is_answer, is_needed, is_never_stuck, needed_if_stuck,
  still_needed,
}
import ./grid { Grid, same_heights_are_equal }
import ./landscape { random_landscape }
import ./orders { Orders }
import ./ticket { Grade, Ticket }

pub type Puzzle {
  pub readonly ticket: Ticket,
  pub readonly clues: Clues,
  pub readonly givens: Grid,
  pub readonly solution: Grid,
  pub readonly orders: Frozen<Orders>,
}
  claim @givens.size == @ticket.size and @orders.size == @ticket.size
  // The solution has the given heights, has each height once in each line, and meets each clue.
  claim is_answer(@solution, @givens, @clues)
  claim every team, _ in @clues { 0 <= team.line.index < @ticket.size }
  // Deduction fills the whole grid, within the limit of the puzzle's grade.
  claim finishes(@givens, @clues, @orders.value, @ticket.grade.max_orders)
  // The same rule without the solver: until a rightly filled grid is done, one line gives more
  // away.
  claim is_never_stuck(@givens, @solution, @clues, @ticket.grade.max_orders)

// The harm would be a second answer, which a player could find and be told is wrong.
pub proof fn has_one_answer(puzzle: Puzzle, answer: Grid) {
  require is_answer(answer, puzzle.givens, puzzle.clues)
  claim answer == puzzle.solution

  // Deduction fills every cell and rules out no answer, so any two agree in every cell.
  same_heights_are_equal(answer, puzzle.solution)
}

fn finishes(givens: Grid, clues: Clues, orders: Orders, max_orders: Int) -> Bool {
  claim every answer: Grid {
    if givens.size == orders.size and is_answer(answer, givens, clues) {
      result == is_never_stuck(givens, answer, clues, max_orders)
    }
  } by {
    finishes_unless_stuck(
      givens,
      deduce(givens, clues, orders, max_orders),
      answer,
      clues,
      max_orders,
    )
  }

  givens.size == orders.size and deduce(givens, clues, orders, max_orders).is_full()
}

// Whether right entries can leave a blank, and no line that gives anything away within this limit.
pub spec fn Puzzle.gets_stuck(self, max_orders: Int) -> Bool {
  not is_never_stuck(@givens, @solution, @clues, max_orders)
}

// Whether this grade's steps leave a blank, when they're taken from the given heights.
pub fn Puzzle.is_too_hard_for(self, grade: Grade) -> Bool {
  claim result == @gets_stuck(grade.max_orders)

  not finishes(@givens, @clues, @orders.value, grade.max_orders)
}

spec fn Puzzle.needs(self, team: Team) -> Bool {
  is_needed(team, @givens, @solution, @clues, @ticket.grade.max_orders)
}

pub fn Puzzle.set(ticket: Ticket) -> Puzzle {
  claim result.ticket == ticket

  // The full set has four clues for each unit of size. A Stroll keeps three quarters and a Trek
  // half.
  claim match ticket.grade {
    :stroll => result.clues.size >= 3 * ticket.size
    :trek => result.clues.size >= 2 * ticket.size
    :expedition => every team, _ in result.clues { result.needs(team) }
  }

  // Nor does either keep more than its share, unless it needs every one.
  claim (ticket.grade == :stroll and result.clues.size == 3 * ticket.size)
    or (ticket.grade == :trek and result.clues.size == 2 * ticket.size)
    or every team, _ in result.clues { result.needs(team) }

  var rng = random.new(ticket.seed())
  orders = Frozen.of(Orders(ticket.size))
  solution = random_landscape(orders.value, edit rng)
  clues = all_clues(solution)
  is_sound =
    solves(solution, clues) and finishes(solution, clues, orders.value, ticket.grade.max_orders)
  if not is_sound { panic("the landscape breaks the rules") }

  // Heights go first, so that it's the clues which do the work.
  var puzzle = Puzzle { ticket, clues, givens: solution, solution, orders }
  puzzle.drop_heights(edit rng)
  puzzle.drop_clues(edit rng)
  puzzle
}

fn all_clues(solution: Grid) -> Clues {
  claim result.size == 4 * solution.size
  claim every team, _ in result { 0 <= team.line.index < solution.size }

  var clues = Clues()
  lines = solution.lines()
  for at, line in lines {
    invariant clues.size == 2 * at and every team, _ in clues { lines[..at].has(team.line) }

    prove not lines[..at].has(line)
    for heading in [Heading.forward, :backward] {
      team = Team { line, heading }
      clues[team] = most_camps(team.sees(solution))
    }
  }

  clues
}

fn Puzzle.drop_heights(edit self, edit rng: Rng) {
  claim @ticket == old @ticket and identical(@clues, old @clues)

  var cells = @givens.cells()
  rng.shuffle(edit cells)
  most_blanks = cells.size - cells.size * @ticket.grade.height_percent / 100
  for cell in cells {
    if @givens.blank_count() >= most_blanks { return }
    var fewer = copy @givens
    fewer.set(cell, blank)
    if finishes(fewer, @clues, @orders.value, @ticket.grade.max_orders) { @givens = fewer }
  }
}

fn Puzzle.drop_clues(edit self, edit rng: Rng) {
  claim @ticket == old @ticket
  spec share = old @clues.size * old @ticket.grade.clue_percent / 100
  claim @clues.size >= share
  claim @clues.size == share or every team, _ in @clues { @needs(team) }

  var teams = @clues.keys()
  rng.shuffle(edit teams)
  fewest = teams.size * @ticket.grade.clue_percent / 100
  for at, team in teams {
    invariant every kept, _ in @clues { teams[at..].has(kept) or @needs(kept) }

    if @clues.size <= fewest { return }
    @drop_if_spare(team)
  }
}

fn Puzzle.drop_if_spare(edit self, team: Team) {
  claim @ticket == old @ticket and @clues.size >= old @clues.size - 1
  claim every kept, _ in @clues {
    (old @clues).has(kept) and if kept == team or (old self).needs(kept) { @needs(kept) }
  }

  max_orders = @ticket.grade.max_orders
  fewer = without(@clues, team)
  prove is_answer(@solution, @givens, fewer)
  proof still_needed(@givens, @solution, fewer, @clues, max_orders)
  proof needed_if_stuck(team, @givens, @solution, fewer, @clues, max_orders)
  if finishes(@givens, fewer, @orders.value, max_orders) { @clues = fewer }
}

fn without(clues: Clues, team: Team) -> Clues {
  claim every other: Team {
    result.get(other) == if other == team { none } else { clues.get(other) }
  }

  claim result.size == clues.size - Int(clues.has(team))

  var fewer = copy clues
  fewer.retain((other, _) => other != team)
  fewer
}
