// Which hint a climb gets, and what following it does.
part of climb

// The kinds are in the order that they're tried.
pub type Hint =
  | mistake(Cell)
  | wrong_notes(Cell)
  | only_height(Mark)
  | only_place(Line, Mark)
  | ruling(Ruling)
  | next_step(Finding)

// Where to look.
pub fn Hint.is_about(self, cell: Cell) -> Bool {
  claim if self is :mistake(wrong) | :wrong_notes(wrong) { result == (cell == wrong) }
  claim if self is :next_step(finding) {
    result == (cell == finding.line.cell(finding.line.position_of(cell)))
  }

  match self {
    :mistake(wrong) | :wrong_notes(wrong) => wrong == cell
    :only_height(mark) => mark.cell == cell
    :only_place(line, _) => line.has(cell)
    :ruling(ruling) => ruling.team.line.has(cell)
    :next_step(finding) => finding.line.has(cell)
  }
}

// The candidates that its reasons are about, which are marked on the map.
pub fn Hint.marks(self) -> List<Mark> {
  match self {
    :only_height(mark) | :only_place(_, mark) => [mark]
    :ruling(ruling) => ruling.marks()
    :mistake(_) | :wrong_notes(_) | :next_step(_) => []
  }
}

// Nothing sound follows from a wrong entry or wrong notes, so those are pointed out first.
pub fn Climb.hint(self) -> Hint? {
  // There's a hint until the map is finished, and what it says is so.
  claim (result is none) == (@entries == @puzzle.solution)
  claim if result is some(hint) { @is_true(hint) }

  // The harm: no hint writes in a wrong height, or rules out a right one.
  claim if result is some(hint) { @is_harmless(hint) }

  // The order of the first three kinds: a wrong entry, wrong notes, a blank with one candidate.
  claim (result is some(:mistake(_))) == not @entries.leads_to(@puzzle.solution)
  claim (result is some(:mistake(_) | :wrong_notes(_))) == not @is_on_course()
  claim if result is some(:only_place(_, _) | :ruling(_) | :next_step(_)) {
    every mark: Mark { not @is_only_height(mark) }
  }

  cells = @entries.cells()
  if cells.first_where(it => @is_wrong(it)) is some(cell) { return :mistake(cell) }
  if cells.first_where(it => @has_wrong_notes(it)) is some(cell) { return :wrong_notes(cell) }

  // From here on, each blank's right height is among its candidates.
  prove @is_on_course()
  proof right_heights_are_candidates(self)
  if @only_height() is some(mark) { return :only_height(mark) }
  if @only_place() is some((line, mark)) {
    proof only_place_is_right(self, line, mark)
    return :only_place(line, mark)
  }

  if easiest_ruling(self) is some(ruling) {
    prove every reason in ruling.reasons { reason.mark != @right_mark(reason.mark.cell) } by {
      true_reason_spares_the_answer(self, ruling.team, ruling.clue, reason)
    }

    return :ruling(ruling)
  }

  // With no wrong entry, the solution is still an answer, and no step rules an answer out.
  prove is_answer(@puzzle.solution, @entries, @puzzle.clues)
  proof answer_is_full(@puzzle.solution, @puzzle.clues)
  :next_step(try @easiest_step())
}

// Whether what a hint says of this climb is so.
spec fn Climb.is_true(self, hint: Hint) -> Bool {
  match hint {
    :mistake(cell) => @entries.at(cell) != blank and @entries.at(cell) != @puzzle.solution.at(cell)
    :wrong_notes(cell) => @has_notes(cell) and not @notes.has(@right_mark(cell))
    :only_height(mark) => @is_only_height(mark)
    :only_place(line, mark) => @is_only_place(line, mark)
    :ruling(ruling) => ruling.is_true(self)
    :next_step(finding) =>
      is_step(finding, @entries, @puzzle.clues, @puzzle.ticket.grade.max_orders)
  }
}

// Whether following it writes in no wrong height, and rules out no right one.
spec fn Climb.is_harmless(self, hint: Hint) -> Bool {
  match hint {
    :mistake(_) | :wrong_notes(_) => true
    :only_height(mark) | :only_place(_, mark) => mark == @right_mark(mark.cell)
    :ruling(ruling) => @is_on_course()
      and every mark in ruling.marks() { mark != @right_mark(mark.cell) }
    :next_step(finding) => @is_next_step(finding)
  }
}

// No entry is wrong, and no cell's notes leave out its height.
spec fn Climb.is_on_course(self) -> Bool {
  @entries.leads_to(@puzzle.solution)
    and every note in @notes { @notes.has(@right_mark(note.cell)) }
}

fn Climb.easiest_step(self) -> Finding? {
  easiest_finding(@entries, @puzzle.clues, @puzzle.orders.value, @puzzle.ticket.grade.max_orders)
}

// Whether each cell that's been found is blank, and the height that's been found for it is right.
spec fn Climb.is_next_step(self, finding: Finding) -> Bool {
  every position in finding.positions {
    @entries.has(finding.line.cell(position))
      and @entries.at(finding.line.cell(position)) == blank
      and finding.orders[0].get(position) == @puzzle.solution.at(finding.line.cell(position))
  }
}

fn Climb.is_wrong(self, cell: Cell) -> Bool {
  @entries.at(cell) != blank and @entries.at(cell) != @puzzle.solution.at(cell)
}

fn Climb.has_wrong_notes(self, cell: Cell) -> Bool {
  @has_notes(cell) and not @notes.has(Mark { cell, height: @puzzle.solution.at(cell) })
}

// Takes out what's wrong or ruled out, or writes in what was found.
pub fn Climb.follow(edit self, hint: Hint) {
  claim if hint is :mistake(wrong) | :wrong_notes(wrong) {
    (every cell: Cell {
      @entries.at(cell)
        == if cell == wrong { @puzzle.givens.at(cell) } else { old @entries.at(cell) }
    })
      and every note: Mark {
        @notes.has(note) == ((old @notes).has(note) and note.cell != wrong)
      }
  }

  // A step that this climb's own hint gave puts the solution's heights in the cells that it found.
  claim if hint is :next_step(finding) and (old self).is_next_step(finding) {
    @has_written(finding, finding.positions, old self)
  }

  claim if hint is :only_height(mark) | :only_place(_, mark) and (old self).is_candidate(mark) {
    (every cell: Cell {
      @entries.at(cell) == if cell == mark.cell { mark.height } else { old @entries.at(cell) }
    })
      and every note: Mark {
        @notes.has(note) == ((old @notes).has(note) and not rules_out(mark, note))
      }
  }

  claim if hint is :ruling(ruling) { @has_ruled_out(ruling.marks(), old self) }

  match hint {
    :mistake(cell) | :wrong_notes(cell) => @erase(cell)
    :only_height(mark) | :only_place(_, mark) => @place(mark)
    :ruling(ruling) => @rule_out(ruling.marks())
    :next_step(finding) => for at, position in finding.positions {
      invariant if (old self).is_next_step(finding) {
        @has_written(finding, finding.positions[..at], old self)
      }

      proof answer_is_full(@puzzle.solution, @puzzle.clues)
      prove if (old self).is_next_step(finding) {
        @accepts(@right_mark(finding.line.cell(position)))
      }

      @place(Mark { cell: finding.line.cell(position), height: finding.height_at(position) })
    }
  }
}

// Whether the cells at these positions of a finding's line now have the solution's heights. The
// other entries are as they were, and so are the notes that those heights don't rule out.
spec fn Climb.has_written(self, finding: Finding, positions: [Int], before: Climb) -> Bool {
  (every cell: Cell {
    @entries.at(cell)
      == if finding.line.has(cell) and positions.has(finding.line.position_of(cell)) {
        @puzzle.solution.at(cell)
      } else {
        before.entries.at(cell)
      }
  })
    and every note: Mark {
      @notes.has(note)
        == (before.notes.has(note) and every position in positions {
          not rules_out(@right_mark(finding.line.cell(position)), note)
        })
    }
}

spec fn Climb.right_mark(self, cell: Cell) -> Mark {
  Mark { cell, height: @puzzle.solution.at(cell) }
}
