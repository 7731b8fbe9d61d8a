// Following hints finishes the map, whatever has been entered or noted. Each hint settles one of a
// fixed list of doubts, and raises none.
part of climb

pub proof fn hints_finish_the_map(start: Climb) {
  claim after_every_hint(start).entries == start.puzzle.solution
}

fn after_every_hint(start: Climb) -> Climb {
  claim result.entries == start.puzzle.solution
  claim terminates
  claim never panics

  var climb = copy start
  doubts = all_doubts(start.entries)
  loop {
    invariant identical(climb.puzzle, start.puzzle)
    decreases doubts.count(doubt => climb.is_open(doubt))

    hint = climb.hint() else return climb
    next = followed(climb, hint)

    // The doubt that the hint settles is on the list, so fewer of those are open.
    prove doubts.has(climb.settled_by(hint))
    climb = next
  }
}

// Is this cell's entry wrong? Do its notes leave out its height? Could it have this height?
type Doubt = entry(Cell) | notes(Cell) | height(Mark)

fn all_doubts(grid: Grid) -> List<Doubt> {
  claim every doubt: Doubt {
    if is_within(doubt, grid) { result.has(doubt) }
  }

  var doubts = List<Doubt>()
  cells = grid.cells()
  for at, cell in cells {
    invariant every doubt: Doubt {
      if is_within(doubt, grid) and cells[..at].has(doubt.cell()) { doubts.has(doubt) }
    }

    doubts.extend([:entry(cell), :notes(cell)])
    for height in 1..grid.size + 1 { doubts.push(:height(Mark { cell, height })) }
  }

  doubts
}

spec fn Doubt.cell(self) -> Cell {
  match self {
    :entry(cell) | :notes(cell) => cell
    :height(mark) => mark.cell
  }
}

spec fn is_within(doubt: Doubt, grid: Grid) -> Bool {
  grid.has(doubt.cell()) and if doubt is :height(mark) { 1 <= mark.height <= grid.size }
}

// While a cell's entry or its notes are wrong, the later doubts about it are all open too.
spec fn Climb.is_open(self, doubt: Doubt) -> Bool {
  @is_wrong(doubt.cell()) or match doubt {
    :entry(_) => false
    :notes(cell) => @has_wrong_notes(cell)
    :height(mark) => @has_wrong_notes(mark.cell)
      or @notes.has(mark)
      or (@entries.at(mark.cell) == blank and not @has_notes(mark.cell))
  }
}

spec fn is_nearer(after: Climb, before: Climb, settled: Doubt) -> Bool {
  is_within(settled, before.entries)
    and before.is_open(settled)
    and not after.is_open(settled)
    and raises_no_doubt(after, before)
}

spec fn Climb.settled_by(self, hint: Hint) -> Doubt {
  match hint {
    :mistake(cell) => :entry(cell)
    :wrong_notes(cell) => :notes(cell)
    :only_height(mark) | :only_place(_, mark) => :height(mark)
    :ruling(ruling) => :height(ruling.reasons[0].mark)
    :next_step(finding) => :height(@right_mark(finding.line.cell(finding.positions[0])))
  }
}

fn followed(climb: Climb, hint: Hint) -> Climb {
  proved require climb.is_true(hint) and climb.is_harmless(hint)
  proved require hint is :mistake(_) | :wrong_notes(_) or climb.is_on_course()
  claim identical(result.puzzle, climb.puzzle)
  claim is_nearer(result, climb, climb.settled_by(hint))

  var next = copy climb
  next.follow(hint)
  proof {
    match hint {
      :mistake(cell) | :wrong_notes(cell) => erasing_raises_no_doubt(climb, next, cell)
      :only_height(mark) | :only_place(_, mark) => {
        right_heights_differ(climb, mark.cell)
        writing_raises_no_doubt(climb, next)
      }
      :ruling(ruling) => {
        ruling_raises_no_doubt(climb, next, ruling.marks())
        prove ruling.marks().has(ruling.reasons[0].mark)
      }
      :next_step(finding) => {
        step_keeps_right_notes(climb, next, finding)
        writing_raises_no_doubt(climb, next)
        prove is_nearer(next, climb, climb.settled_by(hint))
      }
    }
  }

  next
}

spec fn raises_no_doubt(after: Climb, before: Climb) -> Bool {
  every doubt: Doubt {
    if after.is_open(doubt) { before.is_open(doubt) }
  }
}

proof fn erasing_raises_no_doubt(before: Climb, after: Climb, erased: Cell) {
  require identical(after.puzzle, before.puzzle)
  require before.is_wrong(erased) or before.has_wrong_notes(erased)
  require every cell: Cell {
    after.entries.at(cell)
      == if cell == erased { before.puzzle.givens.at(cell) } else { before.entries.at(cell) }
  }

  require every note: Mark {
    after.notes.has(note) == (before.notes.has(note) and note.cell != erased)
  }

  claim raises_no_doubt(after, before)
  claim not after.is_wrong(erased) and not after.has_wrong_notes(erased)

  prove every cell: Cell {
    after.has_notes(cell) == (cell != erased and before.has_notes(cell))
  }
}

// A marked cell keeps its right height as a note, so it never goes back to having none.
proof fn ruling_raises_no_doubt(before: Climb, after: Climb, marks: [Mark]) {
  require identical(after.puzzle, before.puzzle) and before.is_on_course()
  require after.has_ruled_out(marks, before)
  require every mark in marks {
    before.is_candidate(mark) and mark != before.right_mark(mark.cell)
  }

  claim raises_no_doubt(after, before)
  claim every mark in marks { not after.is_open(:height(mark)) }

  right_heights_are_candidates(before)
  prove every mark in marks { after.notes.has(after.right_mark(mark.cell)) }
  prove after.is_on_course()
  prove every cell: Cell {
    if before.has_notes(cell) { after.notes.has(after.right_mark(cell)) }
  }
}

spec fn keeps_right_notes(after: Climb, before: Climb) -> Bool {
  every note in before.notes {
    if note == before.right_mark(note.cell) and after.entries.at(note.cell) == blank {
      after.notes.has(note)
    }
  }
}

proof fn step_keeps_right_notes(before: Climb, after: Climb, finding: Finding) {
  require identical(after.puzzle, before.puzzle) and before.is_next_step(finding)
  require after.has_written(finding, finding.positions, before)
  claim keeps_right_notes(after, before)

  prove every note in before.notes {
    if note == before.right_mark(note.cell) and after.entries.at(note.cell) == blank {
      after.notes.has(note)
    }
  } by {
    right_heights_differ(before, note.cell)
  }
}

proof fn writing_raises_no_doubt(before: Climb, after: Climb) {
  require identical(after.puzzle, before.puzzle) and before.is_on_course()
  require before.entries.leads_to(after.entries) and after.entries.leads_to(after.puzzle.solution)
  require every note in after.notes { before.notes.has(note) }
  require keeps_right_notes(after, before)
  claim raises_no_doubt(after, before)
  claim after.is_on_course()
}
