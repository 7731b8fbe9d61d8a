// A puzzle that's being played: the heights that have been entered, and the pencilled notes.
import ./chain { blank }
import ./clues { judge, solves }
import ./deduction { Finding, answer_is_full, easiest_finding, is_answer, is_step }
import ./grid { Cell, Grid }
import ./puzzle { Puzzle, has_one_answer }
import ./route { Route }

pub data Mark { cell: Cell, height: Int }

pub type Climb {
  pub readonly puzzle: Puzzle,
  pub readonly entries: Grid,
  pub readonly notes: List<Mark>,
}
  // No move changes a given height.
  claim @puzzle.givens.leads_to(@entries)
  claim every method { identical(@puzzle, old @puzzle) }
  claim every cell: Cell { blank <= @entries.at(cell) <= @entries.size }
  // A note is only ever on a blank cell, and is there once.
  claim every note in @notes {
    @entries.has(note.cell)
      and @entries.at(note.cell) == blank
      and 1 <= note.height <= @entries.size
  }
  claim @notes.all_distinct(note => note)

pub fn Climb.new(take puzzle: Puzzle) -> Climb {
  claim identical(result.puzzle, old puzzle)
    and result.entries == result.puzzle.givens
    and result.notes.is_empty()

  proof answer_is_full(puzzle.solution, puzzle.clues)
  Climb { entries: puzzle.givens, puzzle, notes: [] }
}

// Whether it's the player who fills this cell.
pub fn Climb.is_free(self, cell: Cell) -> Bool {
  claim result
    == (0 <= cell.row < @entries.size
      and 0 <= cell.column < @entries.size
      and @puzzle.givens.at(cell) == blank)

  @entries.has(cell) and @puzzle.givens.at(cell) == blank
}

fn Climb.accepts(self, mark: Mark) -> Bool {
  claim result == (@is_free(mark.cell) and 1 <= mark.height <= @puzzle.ticket.size)

  @is_free(mark.cell) and 1 <= mark.height <= @entries.size
}

// Enters a height, right or wrong, and rubs out the notes that it rules out.
pub fn Climb.place(edit self, mark: Mark) {
  claim every cell: Cell {
    @entries.at(cell)
      == if cell == mark.cell and old @accepts(mark) { mark.height } else { old @entries.at(cell) }
  }

  claim every note: Mark {
    @notes.has(note)
      == ((old @notes).has(note) and not (old @accepts(mark) and rules_out(mark, note)))
  }

  if not @accepts(mark) { return }
  @entries.set(mark.cell, mark.height)
  @notes.retain(note => not rules_out(mark, note))
}

fn rules_out(entry: Mark, note: Mark) -> Bool {
  claim result
    == if note.height == entry.height {
      note.cell.row == entry.cell.row or note.cell.column == entry.cell.column
    } else {
      note.cell == entry.cell
    }

  shares_line = note.cell.row == entry.cell.row or note.cell.column == entry.cell.column
  note.cell == entry.cell or (shares_line and note.height == entry.height)
}

pub fn Climb.erase(edit self, cell: Cell) {
  claim every other: Cell {
    @entries.at(other)
      == if other == cell { @puzzle.givens.at(cell) } else { old @entries.at(other) }
  }

  // The other cells keep their notes.
  claim every note: Mark {
    @notes.has(note) == ((old @notes).has(note) and note.cell != cell)
  }

  if not @is_free(cell) { return }
  @entries.set(cell, blank)
  @notes.retain(note => note.cell != cell)
}

// Only a blank cell takes notes.
pub fn Climb.toggle_note(edit self, mark: Mark) {
  claim @entries == old @entries
  claim every note: Mark {
    (@notes.has(note) != (old @notes).has(note))
      == (note == mark and @accepts(mark) and @entries.at(mark.cell) == blank)
  }

  if not @accepts(mark) or @entries.at(mark.cell) != blank { return }
  if @notes.has(mark) { @notes.retain(note => note != mark) } else { @notes.push(mark) }
}

// Takes in the moves that led from `before` to `after`, and keeps whatever else this climb has.
pub fn Climb.merge(edit self, before: Climb, after: Climb) {
  proved require identical(after.puzzle, @puzzle)
  claim every cell: Cell {
    @entries.at(cell)
      == if before.entries.at(cell) == after.entries.at(cell) {
        old @entries.at(cell)
      } else {
        after.entries.at(cell)
      }
  }

  claim every note: Mark {
    @notes.has(note)
      == (@entries.at(note.cell) == blank
        and if before.notes.has(note) == after.notes.has(note) {
          (old @notes).has(note)
        } else {
          after.notes.has(note)
        })
  }

  var entries = copy @entries
  cells = @entries.cells()
  for at, cell in cells {
    invariant entries.size == @entries.size and every other: Cell {
      entries.at(other)
        == if cells[..at].has(other) and before.entries.at(other) != after.entries.at(other) {
          after.entries.at(other)
        } else {
          @entries.at(other)
        }
    }

    height = after.entries.at(cell)
    if height != before.entries.at(cell) { entries.set(cell, height) }
  }

  theirs = after.notes.filter(note => @notes.has(note) or not before.notes.has(note))
  own = @notes.filter(note => not before.notes.has(note) and not after.notes.has(note))
  prove (theirs + own).all_distinct(note => note)
  @notes = (theirs + own).filter(note => entries.at(note.cell) == blank)
  @entries = entries
}

// The heights that the player has entered.
pub fn Climb.placed(self) -> List<Mark> {
  claim every mark: Mark { result.has(mark) == @has_entered(mark) }

  cells = @entries.cells().filter(cell => @is_free(cell) and @entries.at(cell) != blank)
  cells.map(cell => Mark { cell, height: @entries.at(cell) })
}

pub spec fn Climb.has_entered(self, mark: Mark) -> Bool {
  mark.height != blank
    and @entries.at(mark.cell) == mark.height
    and @puzzle.givens.at(mark.cell) == blank
}

// Where the cursor starts.
pub fn Climb.first_blank(self) -> Cell {
  claim @entries.has(result) and (@entries.at(result) == blank or @entries.is_full())

  @entries.cells().first_where(cell => @entries.at(cell) == blank) else Cell { row: 0, column: 0 }
}

pub fn Climb.is_untouched(self) -> Bool {
  claim result == (@notes.is_empty() and every mark: Mark { not @has_entered(mark) })

  @placed().is_empty() and @notes.is_empty()
}

// A route for each clue, through the entries as they stand.
pub fn Climb.routes(self) -> List<Route> {
  claim result.map(route => route.team) == @puzzle.clues.keys()
  claim every route in result {
    route.entries == route.team.sees(@entries) and @puzzle.clues.get(route.team) == route.clue
  }

  claim every route in result { route.verdict == judge(route.entries, route.clue) }

  var routes = List<Route>()
  for team, clue in @puzzle.clues { routes.push(Route(team, clue, team.sees(@entries))) }

  routes
}

// It's the rules that say when a climb is over, and only the setter's solution satisfies them.
pub fn Climb.is_finished(self) -> Bool {
  claim result == solves(@entries, @puzzle.clues)
  claim result == (@entries == @puzzle.solution)

  is_solved = solves(@entries, @puzzle.clues)

  // The entries keep the given heights, so if they keep the rules too, they're an answer.
  prove if is_solved { @entries == @puzzle.solution } by { has_one_answer(@puzzle, @entries) }
  is_solved
}

pub type Hint = mistake(Cell) | next_step(Finding)

pub fn Hint.is_about(self, cell: Cell) -> Bool {
  claim if self is :mistake(wrong) { result == (cell == wrong) }
  claim if self is :next_step(finding) {
    result == (cell == finding.line.cell(finding.line.step_to(cell)))
  }

  match self {
    :mistake(wrong) => wrong == cell
    :next_step(finding) => finding.line.has(cell)
  }
}

// Points out a wrong entry if there is one, since nothing sound follows from it.
pub fn Climb.hint(self) -> Hint? {
  // A hint never blames a right entry, and never leads to a wrong one.
  claim if result is some(:mistake(cell)) {
    @entries.at(cell) != blank and @entries.at(cell) != @puzzle.solution.at(cell)
  }

  claim if result is some(:next_step(finding)) {
    every step in finding.steps {
      finding.orders[0].get(step) == @puzzle.solution.along(finding.line).get(step)
    }
  }

  // There's a hint until the map is finished, and it's about a wrong entry if there is one.
  claim (result is none) == (@entries == @puzzle.solution)
  claim (result is some(:mistake(_))) == not @entries.leads_to(@puzzle.solution)
  claim if result is some(:next_step(finding)) {
    is_step(finding, @entries, @puzzle.clues, @puzzle.ticket.grade.max_orders)
      and @is_next_step(finding)
  }

  wrong = @entries.cells().first_where(cell => @is_wrong(cell))
  if wrong is some(cell) { return :mistake(cell) }

  // With no wrong entry, the solution is still an answer, and no step rules an answer out.
  prove is_answer(@puzzle.solution, @entries, @puzzle.clues)
  proof answer_is_full(@puzzle.solution, @puzzle.clues)
  max_orders = @puzzle.ticket.grade.max_orders
  :next_step(try easiest_finding(@entries, @puzzle.clues, @puzzle.orders.value, max_orders))
}

// Whether each cell that's been found is blank, and the height that's been found for it is right.
spec fn Climb.is_next_step(self, finding: Finding) -> Bool {
  every step in finding.steps {
    @entries.has(finding.line.cell(step))
      and @entries.at(finding.line.cell(step)) == blank
      and finding.orders[0].get(step) == @puzzle.solution.at(finding.line.cell(step))
  }
}

fn Climb.is_wrong(self, cell: Cell) -> Bool {
  @entries.at(cell) != blank and @entries.at(cell) != @puzzle.solution.at(cell)
}

// Takes out the mistake, or writes in what the step found.
pub fn Climb.follow(edit self, hint: Hint) {
  claim if hint is :mistake(wrong) {
    (every cell: Cell {
      @entries.at(cell)
        == if cell == wrong { @puzzle.givens.at(cell) } else { old @entries.at(cell) }
    })
      and every note: Mark {
        @notes.has(note) == ((old @notes).has(note) and note.cell != wrong)
      }
  }

  // A step that this climb's own hint gave puts the solution's heights in the cells that it found.
  claim if hint is :next_step(finding) and (old self).is_next_step(finding) {
    @has_written(finding, finding.steps, old self)
  }

  match hint {
    :mistake(cell) => @erase(cell)
    :next_step(finding) => for at, step in finding.steps {
      invariant if (old self).is_next_step(finding) {
        @has_written(finding, finding.steps[..at], old self)
      }

      proof answer_is_full(@puzzle.solution, @puzzle.clues)
      prove if (old self).is_next_step(finding) { @accepts(@right_mark(finding.line.cell(step))) }

      @place(Mark { cell: finding.line.cell(step), height: finding.height_at(step) })
    }
  }
}

// Whether the cells at these steps of a finding's line now have the solution's heights. The other
// entries are as they were, and so are the notes that those heights don't rule out.
spec fn Climb.has_written(self, finding: Finding, steps: [Int], before: Climb) -> Bool {
  (every cell: Cell {
    @entries.at(cell)
      == if finding.line.has(cell) and steps.has(finding.line.step_to(cell)) {
        @puzzle.solution.at(cell)
      } else {
        before.entries.at(cell)
      }
  })
    and every note: Mark {
      @notes.has(note)
        == (before.notes.has(note)
          and every step in steps { not rules_out(@right_mark(finding.line.cell(step)), note) })
    }
}

spec fn Climb.right_mark(self, cell: Cell) -> Mark {
  Mark { cell, height: @puzzle.solution.at(cell) }
}
