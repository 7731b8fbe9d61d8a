// The heights that a blank could still have, going by the entries and by the player's notes.
part of climb

pub spec fn Climb.is_candidate(self, mark: Mark) -> Bool {
  @entries.has(mark.cell)
    and @entries.at(mark.cell) == blank
    and 1 <= mark.height <= @entries.size
    and (@notes.has(mark) or not @has_notes(mark.cell))
    and every other: Cell {
      if other.row == mark.cell.row or other.column == mark.cell.column {
        @entries.at(other) != mark.height
      }
    }
}

pub fn Climb.has_notes(self, cell: Cell) -> Bool {
  claim result == any note in @notes { note.cell == cell }

  @notes.any(note => note.cell == cell)
}

// The lowest comes first. A cell that has a height has none.
pub fn Climb.candidates(self, cell: Cell) -> List<Int> {
  claim every height: Int { result.has(height) == @is_candidate(Mark { cell, height }) }
  claim result.all_distinct(height => height)

  if not @entries.has(cell) or @entries.at(cell) != blank { return [] }
  in_row = @entries.along(Line { axis: :row, index: cell.row })
  in_column = @entries.along(Line { axis: :column, index: cell.column })
  has_notes = @has_notes(cell)
  var heights = List<Int>()
  for height in 1..@entries.size + 1 {
    invariant every other: Int {
      heights.has(other) == (other < height and @is_candidate(Mark { cell, height: other }))
    }

    proof entered_nearby(@entries, cell, height)
    if in_row.has(height) or in_column.has(height) { continue }
    if not has_notes or @notes.has(Mark { cell, height }) { heights.push(height) }
  }

  heights
}

// The candidates of each of these cells in turn.
fn Climb.candidates_in(self, cells: [Cell]) -> List<Mark> {
  proved require cells.all_distinct(cell => cell)
  claim every mark: Mark {
    result.has(mark) == (cells.has(mark.cell) and @is_candidate(mark))
  }

  claim result.all_distinct(mark => mark)

  var marks = List<Mark>()
  for at, cell in cells {
    invariant marks.all_distinct(mark => mark) and every mark: Mark {
      marks.has(mark) == (cells[..at].has(mark.cell) and @is_candidate(mark))
    }

    prove not cells[..at].has(cell)
    marks.append(@candidates(cell).map(height => Mark { cell, height }))
  }

  marks
}

// They're in reading order, and then lowest height first.
pub fn Climb.candidates_along(self, line: Line) -> List<Mark> {
  claim every mark: Mark {
    result.has(mark) == (line.has(mark.cell) and @is_candidate(mark))
  }

  @candidates_in(@entries.cells().filter(cell => line.has(cell)))
}

pub fn Climb.can_fill_notes(self) -> Bool {
  claim result == any mark: Mark { @is_candidate(mark) and not @has_notes(mark.cell) }

  @entries.cells().any(cell => not @has_notes(cell) and not @candidates(cell).is_empty())
}

// Gives every blank that has no notes its candidates as notes.
pub fn Climb.fill_notes(edit self) {
  claim @entries == old @entries
  claim every note: Mark {
    @notes.has(note) == ((old @notes).has(note) or (old self).is_candidate(note))
  }

  @notes.append(@candidates_in(@entries.cells().filter(cell => not @has_notes(cell))))
}

// Whether each marked cell now has its other candidates as notes, and nothing else has changed.
spec fn Climb.has_ruled_out(self, marks: [Mark], before: Climb) -> Bool {
  @entries == before.entries and every note: Mark {
    @notes.has(note)
      == if marks.any(mark => mark.cell == note.cell) {
        before.is_candidate(note) and not marks.has(note)
      } else {
        before.notes.has(note)
      }
  }
}

fn Climb.rule_out(edit self, marks: [Mark]) {
  claim @has_ruled_out(marks, old self)

  marked = @entries.cells().filter(cell => marks.any(mark => mark.cell == cell))
  remaining = @candidates_in(marked).filter(candidate => not marks.has(candidate))
  @notes = @notes.filter(note => not marked.has(note.cell)) + remaining
}

// "Only the 4 is left for row 4, column 1."
spec fn Climb.is_only_height(self, mark: Mark) -> Bool {
  @is_candidate(mark) and every other: Mark {
    if @is_candidate(other) and other.cell == mark.cell { other == mark }
  }
}

// "The 2 has only one place in column 2."
spec fn Climb.is_only_place(self, line: Line, mark: Mark) -> Bool {
  @is_candidate(mark) and line.has(mark.cell) and every other: Mark {
    if @is_candidate(other) and line.has(other.cell) and other.height == mark.height {
      other == mark
    }
  }
}

// The first blank that has just one candidate.
fn Climb.only_height(self) -> Mark? {
  claim if result is some(mark) { @is_only_height(mark) }
  claim if result is none {
    every mark: Mark { not @is_only_height(mark) }
  }

  cells = @entries.cells()
  for at, cell in cells {
    invariant every mark: Mark {
      if cells[..at].has(mark.cell) { not @is_only_height(mark) }
    }

    heights = @candidates(cell)
    if heights is [height] { return Mark { cell, height } }
    prove if heights.size > 1 {
      heights[0] != heights[1]
        and @is_candidate(Mark { cell, height: heights[0] })
        and @is_candidate(Mark { cell, height: heights[1] })
    }
  }

  none
}

// The first height that's a candidate in just one of a line's blanks.
fn Climb.only_place(self) -> (Line, Mark)? {
  claim if result is some((line, mark)) { @is_only_place(line, mark) }

  for line in @entries.lines() {
    candidates = @candidates_along(line)
    for height in 1..=@entries.size {
      if candidates.filter(mark => mark.height == height) is [mark] { return (line, mark) }
    }
  }

  none
}
