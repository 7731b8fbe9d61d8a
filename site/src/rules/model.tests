// A slow, plain model of the hints and of a grade's steps, written from README.md's words with
// none of the rules' code.
import random { Rng }
import ./climb { Climb, Hint, Mark }
import ./clues { Heading, Team }
import ./grid { Axis, Cell, Line }
import ./helpers { camps_slowly, fresh_climb }
import ./ticket { Grade, TicketNumber }

fn candidates(climb: Climb, cell: Cell) -> List<Int> {
  if climb.entries.at(cell) != 0 { return [] }
  noted = climb.notes.filter(note => note.cell == cell).map(note => note.height)
  var left = List.filled_by(climb.entries.size, at => at + 1)
  for other in 0..climb.entries.size {
    in_row = climb.entries.at(Cell { ..cell, column: other })
    in_column = climb.entries.at(Cell { ..cell, row: other })
    left.retain(height => height != in_row and height != in_column)
  }

  left.filter(height => noted.is_empty() or noted.has(height))
}

// Rows before columns, and then the lowest first.
fn all_lines(size: Int) -> List<(Line, List<Cell>)> {
  Axis.all.flat_map(axis => {
    List.filled_by(size, index => {
      cells = List.filled_by(size, at => {
        if axis == :row { Cell { row: index, column: at } } else { Cell { row: at, column: index } }
      })

      (Line { axis, index }, cells)
    })
  })
}

fn all_ways(climb: Climb, cells: [Cell]) -> List<List<Int>> {
  var starts: List<List<Int>> = [[]]
  for cell in cells {
    entry = climb.entries.at(cell)
    heights: List<Int> = if entry == 0 { candidates(climb, cell) } else { [entry] }
    starts =
      starts.flat_map(start => heights.filter(it => not start.has(it)).map(it => start + [it]))
  }

  starts
}

fn camps(way: [Int], heading: Heading) -> Int {
  if heading == :forward { camps_slowly(way) } else { camps_slowly(way.reversed()) }
}

// The orders that fit a line's clues, its entries and those that cross it, on a map with no notes.
pub fn orders_that_fit(climb: Climb, line: Line) -> List<List<Int>> {
  cells = List.filled_by(climb.entries.size, at => line.cell(at))
  all_ways(climb, cells).filter(way => Heading.all.all(heading => {
    clue = climb.puzzle.clues.get(Team { line, heading })
    clue is none or clue == camps(way, heading)
  }))
}

// What the lines give away, to someone who weighs no more than this many orders.
pub fn steps_on_offer(climb: Climb, max_orders: Int) -> List<(Line, Mark)> {
  var offered = List<(Line, Mark)>()
  for (line, cells) in all_lines(climb.entries.size) {
    orders = orders_that_fit(climb, line)
    if orders.size > max_orders { continue }
    for at, cell in cells {
      height = orders[0][at]
      if climb.entries.at(cell) == 0 and orders.all(order => order[at] == height) {
        offered.push((line, Mark { cell, height }))
      }
    }
  }

  offered
}

// Takes steps from the given heights, for as long as any line offers one.
pub fn after_steps(code: Str, max_orders: Int) -> Climb {
  var climb = fresh_climb(code)
  loop {
    offered = steps_on_offer(climb, max_orders)
    if offered.is_empty() { return climb }
    for (_, mark) in offered { climb.place(mark) }
  }
}

pub fn steps_finish(code: Str, max_orders: Int) -> Bool {
  after_steps(code, max_orders).entries.is_full()
}

// Kinds 1 to 4.
fn simple_hint(climb: Climb) -> Hint? {
  lines = all_lines(climb.entries.size)
  cells = lines.filter(((line, _)) => line.axis == :row).flat_map(((_, row)) => row)
  for cell in cells {
    if not [0, climb.puzzle.solution.at(cell)].has(climb.entries.at(cell)) { return :mistake(cell) }
  }

  for cell in cells {
    noted = climb.notes.filter(note => note.cell == cell).map(note => note.height)
    if noted.size > 0 and not noted.has(climb.puzzle.solution.at(cell)) {
      return :wrong_notes(cell)
    }
  }

  for cell in cells {
    if candidates(climb, cell) is [height] { return :only_height(Mark { cell, height }) }
  }

  for (line, along) in lines {
    for height in 1..=along.size {
      if along.any(cell => climb.entries.at(cell) == height) { continue }
      places = along.filter(cell => candidates(climb, cell).has(height))
      if places is [cell] { return :only_place(line, Mark { cell, height }) }
    }
  }

  none
}

// Kind 5. Each candidate comes with the number that its reason should give.
data Elimination { team: Team, ways: List<List<Int>>, bounds: List<(Mark, Int)> }

fn best_elimination(climb: Climb) -> Elimination? {
  var best: Elimination? = none
  for (line, cells) in all_lines(climb.entries.size) {
    ways = all_ways(climb, cells)
    for heading in [Heading.forward, :backward] {
      if best is some(leader) and leader.ways.size <= ways.size { continue }
      clue = climb.puzzle.clues.get(Team { line, heading }) else continue
      var bounds = List<(Mark, Int)>()
      for at, cell in cells {
        for height in candidates(climb, cell) {
          made = ways.filter(way => way[at] == height).map(way => camps(way, heading)).sorted()
          (some(least), some(most)) = (made.first(), made.last()) else continue
          if least > clue { bounds.push((Mark { cell, height }, least)) }
          if most < clue { bounds.push((Mark { cell, height }, most)) }
        }
      }

      if bounds.size > 0 {
        best = Elimination { team: Team { line, heading }, ways, bounds }
      }
    }
  }

  best
}

fn expect_as_modelled(climb: Climb, hint: Hint) {
  if simple_hint(climb) is some(simple) {
    expect hint == simple
  } else if best_elimination(climb) is some(expected) {
    :ruling(ruling) = hint else panic("a clue rules something out")
    expect ruling.team == expected.team and ruling.clue == climb.puzzle.clues.get(ruling.team)
    expect ruling.reasons.map(reason => (reason.mark, reason.camps)) == expected.bounds
    for reason in ruling.reasons {
      cell = reason.mark.cell
      at = if ruling.team.line.axis == :row { cell.column } else { cell.row }
      expect expected.ways.has(reason.way) and reason.way[at] == reason.mark.height
      expect camps(reason.way, ruling.team.heading) == reason.camps
    }
  } else {
    expect hint is :next_step(_)
  }
}

// Returns how many hints it took.
fn follow_every_hint(edit climb: Climb) -> Int {
  var count = 0
  while climb.hint() is some(hint) {
    expect_as_modelled(climb, hint)
    climb.follow(hint)
    count += 1
  }

  expect climb.entries == climb.puzzle.solution
  count
}

// Most of what a player does is right, or the hints would only ever be about mistakes.
fn scribble(edit climb: Climb, edit rng: Rng) {
  size = climb.entries.size
  cell = Cell { row: rng.below(size), column: rng.below(size) }
  right = Mark { cell, height: climb.puzzle.solution.at(cell) }
  guess = Mark { cell, height: 1 + rng.below(size) }
  match rng.below(20) {
    0 => climb.fill_notes()
    1..=2 => climb.place(guess)
    3..=4 => climb.place(right)
    5..=10 => climb.toggle_note(guess)
    else => for note in [right, guess] {
      if not climb.notes.has(note) { climb.toggle_note(note) }
    }
  }
}

test "whatever has been entered or noted, the hints are the model's, and finish the map" (
  grade: Grade,
  number: TicketNumber,
  seed: u32,
) {
  set_time_limit(2m)
  var rng = random.new(seed)
  var climb = fresh_climb("{4 + rng.below(2)}-{grade.name}-{number}")
  for _ in 0..rng.below(40) { scribble(edit climb, edit rng) }
  _ = follow_every_hint(edit climb)
}

test "the larger ranges' hints are the model's too" {
  set_time_limit(2m)
  var climb = fresh_climb("{each(6, 7)}-{each("stroll", "trek", "expedition")}-6")
  var rng = random.new(1)
  for _ in 0..each(0, 40) { scribble(edit climb, edit rng) }
  _ = follow_every_hint(edit climb)
}

test "hints alone finish three known ranges in 29, 34 and 57 moves" {
  set_time_limit(2m)
  (code, count) = each(("5-stroll-4", 29), ("5-trek-4", 34), ("7-trek-4", 57))
  var climb = fresh_climb(code)
  expect follow_every_hint(edit climb) == count
}
