// A puzzle that's being played: the heights that have been entered, and the pencilled notes.
import ./chain { blank }
import ./clues { Team, judge, solves }
import ./deduction { Finding, answer_is_full, easiest_finding, is_answer, is_step, line_has }
import ./grid { Cell, Grid, Line }
import ./orders { is_order }
import ./puzzle { Puzzle, has_one_answer }
import ./route { Route }
import ./ways { Reason, Ruling, easiest_ruling, is_way }

part candidates
part hints
part proofs/finishing
part proofs/hints

pub data Mark { cell: Cell, height: Int }

pub type Climb {
  pub readonly puzzle: Puzzle,
  pub readonly entries: Grid,
  pub readonly notes: List<Mark>,
}
  // No move changes a given height.
  claim @puzzle.givens.leads_to(@entries)
  claim every method { identical(@puzzle, old @puzzle) }
  claim every cell: Cell { blank <= @entries.at(cell) <= @entries.size }
  // A note is only ever on a blank cell, and is there once.
  claim every note in @notes {
    @entries.has(note.cell)
      and @entries.at(note.cell) == blank
      and 1 <= note.height <= @entries.size
  }
  claim @notes.all_distinct(note => note)

pub fn Climb.new(take puzzle: Puzzle) -> Climb {
  claim identical(result.puzzle, old puzzle)
    and result.entries == result.puzzle.givens
    and result.notes.is_empty()

  proof answer_is_full(puzzle.solution, puzzle.clues)
  Climb { entries: puzzle.givens, puzzle, notes: [] }
}

// Whether it's the player who fills this cell.
pub fn Climb.is_free(self, cell: Cell) -> Bool {
  claim result
    == (0 <= cell.row < @entries.size
      and 0 <= cell.column < @entries.size
      and @puzzle.givens.at(cell) == blank)

  @entries.has(cell) and @puzzle.givens.at(cell) == blank
}

fn Climb.accepts(self, mark: Mark) -> Bool {
  claim result == (@is_free(mark.cell) and 1 <= mark.height <= @puzzle.ticket.size)

  @is_free(mark.cell) and 1 <= mark.height <= @entries.size
}

// Enters a height, right or wrong, and rubs out the notes that it rules out.
pub fn Climb.place(edit self, mark: Mark) {
  claim every cell: Cell {
    @entries.at(cell)
      == if cell == mark.cell and old @accepts(mark) { mark.height } else { old @entries.at(cell) }
  }

  claim every note: Mark {
    @notes.has(note)
      == ((old @notes).has(note) and not (old @accepts(mark) and rules_out(mark, note)))
  }

  if not @accepts(mark) { return }
  @entries.set(mark.cell, mark.height)
  @notes.retain(note => not rules_out(mark, note))
}

fn rules_out(entry: Mark, note: Mark) -> Bool {
  claim result
    == if note.height == entry.height {
      note.cell.row == entry.cell.row or note.cell.column == entry.cell.column
    } else {
      note.cell == entry.cell
    }

  shares_line = note.cell.row == entry.cell.row or note.cell.column == entry.cell.column
  note.cell == entry.cell or (shares_line and note.height == entry.height)
}

pub fn Climb.erase(edit self, cell: Cell) {
  claim every other: Cell {
    @entries.at(other)
      == if other == cell { @puzzle.givens.at(cell) } else { old @entries.at(other) }
  }

  // The other cells keep their notes.
  claim every note: Mark {
    @notes.has(note) == ((old @notes).has(note) and note.cell != cell)
  }

  if not @is_free(cell) { return }
  @entries.set(cell, blank)
  @notes.retain(note => note.cell != cell)
}

// Only a blank cell takes notes.
pub fn Climb.toggle_note(edit self, mark: Mark) {
  claim @entries == old @entries
  claim every note: Mark {
    (@notes.has(note) != (old @notes).has(note))
      == (note == mark and @accepts(mark) and @entries.at(mark.cell) == blank)
  }

  if not @accepts(mark) or @entries.at(mark.cell) != blank { return }
  if @notes.has(mark) { @notes.retain(note => note != mark) } else { @notes.push(mark) }
}

// Takes in the moves that led from `before` to `after`, and keeps whatever else this climb has.
pub fn Climb.merge(edit self, before: Climb, after: Climb) {
  proved require identical(after.puzzle, @puzzle)
  claim every cell: Cell {
    @entries.at(cell)
      == if before.entries.at(cell) == after.entries.at(cell) {
        old @entries.at(cell)
      } else {
        after.entries.at(cell)
      }
  }

  claim every note: Mark {
    @notes.has(note)
      == (@entries.at(note.cell) == blank
        and if before.notes.has(note) == after.notes.has(note) {
          (old @notes).has(note)
        } else {
          after.notes.has(note)
        })
  }

  var entries = copy @entries
  cells = @entries.cells()
  for at, cell in cells {
    invariant entries.size == @entries.size and every other: Cell {
      entries.at(other)
        == if cells[..at].has(other) and before.entries.at(other) != after.entries.at(other) {
          after.entries.at(other)
        } else {
          @entries.at(other)
        }
    }

    height = after.entries.at(cell)
    if height != before.entries.at(cell) { entries.set(cell, height) }
  }

  theirs = after.notes.filter(note => @notes.has(note) or not before.notes.has(note))
  own = @notes.filter(note => not before.notes.has(note) and not after.notes.has(note))
  prove (theirs + own).all_distinct(note => note)
  @notes = (theirs + own).filter(note => entries.at(note.cell) == blank)
  @entries = entries
}

// The heights that the player has entered.
pub fn Climb.placed(self) -> List<Mark> {
  claim every mark: Mark { result.has(mark) == @has_entered(mark) }

  cells = @entries.cells().filter(cell => @is_free(cell) and @entries.at(cell) != blank)
  cells.map(cell => Mark { cell, height: @entries.at(cell) })
}

pub spec fn Climb.has_entered(self, mark: Mark) -> Bool {
  mark.height != blank
    and @entries.at(mark.cell) == mark.height
    and @puzzle.givens.at(mark.cell) == blank
}

// Where the cursor starts.
pub fn Climb.first_blank(self) -> Cell {
  claim @entries.has(result) and (@entries.at(result) == blank or @entries.is_full())

  @entries.cells().first_where(cell => @entries.at(cell) == blank) else Cell { row: 0, column: 0 }
}

pub fn Climb.is_untouched(self) -> Bool {
  claim result == (@notes.is_empty() and every mark: Mark { not @has_entered(mark) })

  @placed().is_empty() and @notes.is_empty()
}

// A route for each clue, through the entries as they stand.
pub fn Climb.routes(self) -> List<Route> {
  claim result.map(route => route.team) == @puzzle.clues.keys()
  claim every route in result {
    route.entries == route.team.sees(@entries) and @puzzle.clues.get(route.team) == route.clue
  }

  claim every route in result { route.verdict == judge(route.entries, route.clue) }

  var routes = List<Route>()
  for team, clue in @puzzle.clues { routes.push(Route(team, clue, team.sees(@entries))) }

  routes
}

// It's the rules that say when a climb is over, and only the setter's solution satisfies them.
pub fn Climb.is_finished(self) -> Bool {
  claim result == solves(@entries, @puzzle.clues)
  claim result == (@entries == @puzzle.solution)

  is_solved = solves(@entries, @puzzle.clues)

  // The entries keep the given heights, so if they keep the rules too, they're an answer.
  prove if is_solved { @entries == @puzzle.solution } by { has_one_answer(@puzzle, @entries) }
  is_solved
}
