// The heights that a blank could still have, going by the entries and by the player's notes.
part of climb

pub spec fn Climb.is_candidate(self, mark: Mark) -> Bool {
  @entries.has(mark.cell)
    and @entries.at(mark.cell) == blank
    and 1 <= mark.height <= @entries.size
    and (@notes.has(mark) or not @has_notes(mark.cell))
    and every other: Cell {
      if other.row == mark.cell.row or other.column == mark.cell.column {
        @entries.at(other) != mark.height
      }
    }
}

pub fn Climb.has_notes(self, cell: Cell) -> Bool {
  claim result == any note in @notes { note.cell == cell }

  @notes.any(note => note.cell == cell)
}

// The lowest comes first. A cell that has a height has none.
pub fn Climb.candidates(self, cell: Cell) -> List<Int> {
  claim every height: Int { result.has(height) == @is_candidate(Mark { cell, height }) }
  claim result.all_distinct(height => height)

  if not @entries.has(cell) or @entries.at(cell) != blank { return [] }
  entered = @entries.along(Line { axis: :row, index: cell.row })
    + @entries.along(Line { axis: :column, index: cell.column })
  has_notes = @has_notes(cell)
  List.filled_by(@entries.size, at => at + 1).filter(height => {
    not entered.has(height) and (not has_notes or @notes.has(Mark { cell, height }))
  })
}

pub fn Climb.can_fill_notes(self) -> Bool {
  claim result == any mark: Mark { @is_candidate(mark) and not @has_notes(mark.cell) }

  @entries.cells().any(cell => not @has_notes(cell) and not @candidates(cell).is_empty())
}

// Gives every blank that has no notes its candidates as notes.
pub fn Climb.fill_notes(edit self) {
  claim @entries == old @entries
  claim every note: Mark {
    @notes.has(note) == ((old @notes).has(note) or (old self).is_candidate(note))
  }

  for cell in @entries.cells() {
    if not @has_notes(cell) { @set_notes(cell, @candidates(cell)) }
  }
}

// Sets each marked cell's notes to its other candidates.
fn Climb.rule_out(edit self, marks: [Mark]) {
  claim @entries == old @entries
  claim every note: Mark {
    @notes.has(note)
      == if marks.any(mark => mark.cell == note.cell) {
        (old self).is_candidate(note) and not marks.has(note)
      } else {
        (old @notes).has(note)
      }
  }

  for cell in @entries.cells() {
    if not marks.any(mark => mark.cell == cell) { continue }
    @set_notes(cell, @candidates(cell).filter(height => not marks.has(Mark { cell, height })))
  }
}

fn Climb.set_notes(edit self, cell: Cell, heights: [Int]) {
  proved require heights.all_distinct(height => height)
  proved require every height in heights { @is_candidate(Mark { cell, height }) }
  claim @entries == old @entries
  claim every note: Mark {
    @notes.has(note)
      == if note.cell == cell { heights.has(note.height) } else { (old @notes).has(note) }
  }

  @notes = @notes.filter(note => note.cell != cell) + heights.map(height => Mark { cell, height })
}

// The first blank that has just one candidate.
fn Climb.only_height(self) -> Mark? {
  for cell in @entries.cells() {
    if @candidates(cell) is [height] { return Mark { cell, height } }
  }

  none
}

// The first height that's a candidate in just one of a line's blanks.
fn Climb.only_place(self) -> (Line, Mark)? {
  for line in @entries.lines() {
    candidates = List.filled_by(@entries.size, step => @candidates(line.cell(step)))
    for height in 1..=@entries.size {
      step = candidates.find_where(it => it.has(height)) else continue
      if candidates[step + 1..].any(it => it.has(height)) { continue }
      return (line, Mark { cell: line.cell(step), height })
    }
  }

  none
}
