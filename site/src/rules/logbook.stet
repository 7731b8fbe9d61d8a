// The climbs that this browser remembers. A record holds a ticket and not its puzzle, so nothing
// that's saved can make a bad puzzle, or change a given height.
import json { Json, RawJson }
import ./climb { Climb, Mark }
import ./grid { Cell }
import ./puzzle { Puzzle }
import ./ticket { Ticket }

part reading

// The limit on records that are at rest, which means finished or empty. The others have none.
// The claims say 30, as README.md does, so that a slip here can't change them too.
const max_at_rest = 30

// The player's entries and notes on one map.
pub data Marks { placed: List<Mark>, notes: List<Mark> }

// Whether these are all that the player has done in this climb, and nothing else.
pub spec fn Marks.are_of(self, climb: Climb) -> Bool {
  @notes == climb.notes and every mark: Mark { @placed.has(mark) == climb.has_entered(mark) }
}

pub fn Marks.new(climb: Climb) -> Marks {
  claim result.are_of(climb)

  Marks { placed: climb.placed(), notes: climb.notes }
}

// Whether each is on a map of this size, and has one of its heights.
fn Marks.fit(self, size: Int) -> Bool {
  @placed.all(mark => fits(mark, size)) and @notes.all(mark => fits(mark, size))
}

fn fits(mark: Mark, size: Int) -> Bool {
  0 <= mark.cell.row < size and 0 <= mark.cell.column < size and 1 <= mark.height <= size
}

pub data Record {
  ticket: Ticket,
  marks: Marks,
  cleared: Marks? = none,  // What Start over took off the map, if that was the last move.
  is_finished: Bool,
  was_ever_finished: Bool = false,
}

pub Record is Json

pub spec fn Record.is_of(self, climb: Climb) -> Bool {
  @ticket == climb.puzzle.ticket and @marks.are_of(climb)
}

// One that isn't has been damaged, since a logbook never saves such a record.
fn Record.is_sound(self) -> Bool {
  @marks.fit(@ticket.size) and (@cleared?.fit(@ticket.size) else true)
}

pub fn Record.new(climb: Climb) -> Record {
  claim result.is_sound()
  claim result.is_of(climb) and result.is_finished == (climb.entries == climb.puzzle.solution)
  claim result.is_under_way()
    == (climb.entries != climb.puzzle.solution and not climb.is_untouched())

  Record { ticket: climb.puzzle.ticket, marks: Marks(climb), is_finished: climb.is_finished() }
}

pub fn Record.is_under_way(self) -> Bool {
  claim result == (not @is_finished and @marks.placed.size + @marks.notes.size > 0)

  not @is_finished and not (@marks.placed.is_empty() and @marks.notes.is_empty())
}

// An old save only says whether its map is finished now.
pub fn Record.is_climbed(self) -> Bool {
  claim if @is_finished { result }

  @is_finished or @was_ever_finished
}

// Whether it has this climb's entries and notes, whatever came before them.
pub fn Record.shows(self, climb: Climb) -> Bool {
  @ticket == climb.puzzle.ticket and @marks == Marks(climb) and @is_finished == climb.is_finished()
}

// How much of the saved text couldn't be read.
pub type Damage = part | whole

pub type Logbook {
  pub readonly records: List<Record> = [],  // The one that was played last comes first.
  // What couldn't be read is saved with the records, so no save can replace it without keeping it.
  pub readonly set_aside: List<RawJson> = [],
  pub readonly damage: Damage? = none,  // It isn't saved, so the next reading finds none.
}
  claim every method { identical(@set_aside, old @set_aside) }
  claim every record in @records { record.is_sound() }
  // No range is listed twice.
  // allow(slow-guard): a browser's storage only has room for some thousands of records.
  claim every later in 0..@records.size {
    every earlier in 0..later { @records[earlier].ticket != @records[later].ticket }
  }

pub Logbook is Json {
  is_saved = true
  skip damage
}

pub fn Logbook.new() -> Logbook { Logbook {} }

pub fn Logbook.find(self, ticket: Ticket) -> Record? {
  claim (result is none) == every record in @records { record.ticket != ticket }
  claim if result is some(record) { record.ticket == ticket and @records.has(record) }
  claim every record in @records {
    if record.ticket == ticket { result == record }
  }

  @records.first_where(record => record.ticket == ticket)
}

// What one or more moves did to a climb. The map may have been finished only partway through them.
pub data Change {
  before: Climb,
  after: Climb,
  cleared: Marks? = none,  // What the last of them took off the map, if it was Start over.
  was_ever_finished: Bool = false,
}

// The two as one change, if the later one starts where this one ends.
pub fn Change.joined_to(self, later: Change) -> Change? {
  if Record(@after) != Record(later.before) { return none }
  was_ever_finished = @was_ever_finished or later.was_ever_finished
  Change { before: @before, after: later.after, cleared: later.cleared, was_ever_finished }
}

// Only what has changed is written, since another tab may have saved moves that this one never saw.
pub fn Logbook.save(edit self, change: Change) {
  require change.cleared?.fit(change.after.entries.size) else true
  spec ticket = change.after.puzzle.ticket

  // The first five claims are about the range that's saved. It comes first, and it's finished just
  // when its saved entries are the answer.
  claim @records.first() is some(record) and record.ticket == ticket and any climb: Climb {
    identical(climb.puzzle, change.after.puzzle)
      and record.is_of(climb)
      and record.is_finished == (climb.entries == climb.puzzle.solution)
  }

  // If it had no record, it has just the marks that the change left.
  claim if (old self).find(ticket) is none {
    @find(ticket) is some(record) and record.is_of(change.after)
  }

  // The harm: if it had one, a save loses neither the new entries, nor any that were saved in
  // other cells.
  claim every left: Climb {
    if identical(left.puzzle, change.after.puzzle)
        and (old self).find(ticket) is some(earlier)
        and earlier.is_of(left) {
      @find(ticket) is some(record) and every mark: Mark {
        record.marks.placed.has(mark)
          == if change.before.entries.at(mark.cell) == change.after.entries.at(mark.cell) {
            left.has_entered(mark)
          } else {
            change.after.has_entered(mark)
          }
      }
    }
  }

  // What Start over cleared is kept, until the next change to this range.
  claim @find(ticket) is some(record) and record.cleared == change.cleared

  // Finishing the map is the only way to be marked as climbed.
  claim @find(ticket) is some(record)
    and record.is_climbed()
      == (record.is_finished
        or change.was_ever_finished
        or change.before.entries == change.before.puzzle.solution
        or change.after.entries == change.after.puzzle.solution
        or ((old self).find(ticket) is some(earlier) and earlier.is_climbed()))

  // Any other range is left as it was, unless there were 30 at rest and it's forgotten.
  claim every other: Ticket {
    other == ticket
      or @find(other) == old @find(other)
      or (@find(other) is none and at_rest(old @records).size >= 30)
  }

  // The harm: the claim above doesn't say which may be forgotten. It's never one that's under way.
  claim every other: Ticket {
    if other != ticket and (old self).find(other) is some(record) and record.is_under_way() {
      @find(other) == record
    }
  }

  // The harm: a range that's been climbed says so for as long as it's in the logbook.
  claim every kept: Ticket {
    if (old self).find(kept) is some(earlier)
        and earlier.is_climbed()
        and @find(kept) is some(record) {
      record.is_climbed()
    }
  }

  cleared = change.cleared
  is_climbed = change.was_ever_finished or change.before.is_finished() or change.after.is_finished()
  saved = @find(change.after.puzzle.ticket)
    else return @write(Record { ..Record(change.after), cleared, was_ever_finished: is_climbed })

  var newest = @resume(change.after.puzzle)
  newest.merge(change.before, change.after)
  @write(Record { ..Record(newest), cleared, was_ever_finished: is_climbed or saved.is_climbed() })
}

spec fn at_rest(records: [Record]) -> [Record] {
  records.filter(record => not record.is_under_way())
}

fn Logbook.write(edit self, take record: Record) {
  proved require record.is_sound()
  spec all = [old record] + (old @records).filter(other => other.ticket != old record.ticket)
  claim @records == all.filter(other => not at_rest(all)[min(at_rest(all).size, 30)..].has(other))
  claim @find(old record.ticket) == old record

  // The harm: saving one range never alters another, and only forgets one that's at rest.
  claim every ticket: Ticket {
    ticket == old record.ticket
      or @find(ticket) == old @find(ticket)
      or (@find(ticket) is none
        and at_rest(old @records).size >= 30
        and (old self).find(ticket) is some(forgotten)
        and not forgotten.is_under_way())
  }

  prove @records.all_distinct(other => other.ticket)
  @records.retain(other => other.ticket != record.ticket)
  prove at_rest(@records).size <= at_rest(old @records).size
  @records.insert(0, record)
  prove identical(@records, all)
  prove @records.all_distinct(other => other.ticket)

  // The list is newest first, so it's the tail of those at rest that goes.
  resting = @records.filter(other => not other.is_under_way())
  prove resting.size <= at_rest(old @records).size + 1
  forgotten = resting[min(resting.size, max_at_rest)..]
  prove every other in forgotten { not other.is_under_way() }
  prove resting.all_distinct(other => other.ticket)
  prove not forgotten.has(old record)
  @records.retain(other => not forgotten.has(other))
  prove @records.all_distinct(other => other.ticket)
  prove every other: Record {
    @records.has(other) == (all.has(other) and not forgotten.has(other))
  }
}

pub fn Logbook.resume(self, take puzzle: Puzzle) -> Climb {
  claim identical(result.puzzle, old puzzle)
  claim if @find(old puzzle.ticket) is none {
    result.entries == result.puzzle.givens and result.notes.is_empty()
  }

  // A climb that was saved on this puzzle comes back as it was left.
  claim every left: Climb {
    if identical(left.puzzle, old puzzle)
        and @find(old puzzle.ticket) is some(record)
        and record.is_of(left) {
      (every cell: Cell { result.entries.at(cell) == left.entries.at(cell) })
        and every note: Mark { result.notes.has(note) == left.notes.has(note) }
    }
  }

  record = @find(puzzle.ticket) else return Climb(puzzle)
  record.marks.replay(puzzle)
}

// The climb that Undo brings back, if the last move in this range was Start over.
pub fn Logbook.before_start_over(self, puzzle: Puzzle) -> Climb? {
  claim (result is none) == (@find(puzzle.ticket)?.cleared is none)

  // The harm: Start over never costs an entry or a note. On an empty map, nothing else comes back.
  claim every left: Climb {
    if identical(left.puzzle, puzzle)
        and @find(puzzle.ticket) is some(record)
        and record.cleared is some(cleared)
        and cleared.are_of(left) {
      result is some(climb)
        and (every mark: Mark {
          if left.has_entered(mark) { climb.has_entered(mark) }
        })
        and if record.marks.placed.is_empty() and record.marks.notes.is_empty() {
          (every cell: Cell { climb.entries.at(cell) == left.entries.at(cell) })
            and every note: Mark { climb.notes.has(note) == left.notes.has(note) }
        }
    }
  }

  // The map may have another tab's moves, which the one that started over hadn't seen.
  cleared = try @find(puzzle.ticket)?.cleared
  var climb = @resume(puzzle)
  climb.merge(Climb(puzzle), cleared.replay(puzzle))
  climb
}

// Plays the saved moves again, so any that the puzzle wouldn't allow are left out.
fn Marks.replay(self, take puzzle: Puzzle) -> Climb {
  claim identical(result.puzzle, old puzzle)
  claim if @placed.is_empty() and @notes.is_empty() {
    result.entries == result.puzzle.givens and result.notes.is_empty()
  }

  claim every left: Climb {
    if identical(left.puzzle, old puzzle) and @are_of(left) {
      (every cell: Cell { result.entries.at(cell) == left.entries.at(cell) })
        and every note: Mark { result.notes.has(note) == left.notes.has(note) }
    }
  }

  var climb = Climb(puzzle)
  for at, mark in @placed {
    invariant identical(climb.puzzle, old puzzle) and climb.notes.is_empty()
    invariant every left: Climb {
      if identical(left.puzzle, old puzzle) and @are_of(left) {
        every cell: Cell {
          climb.entries.at(cell)
            == if @placed[..at].has(Mark { cell, height: left.entries.at(cell) }) {
              left.entries.at(cell)
            } else {
              left.puzzle.givens.at(cell)
            }
        }
      }
    }

    climb.place(mark)
  }

  for at, note in @notes {
    invariant every left: Climb {
      if identical(left.puzzle, old puzzle) and @are_of(left) {
        (every cell: Cell { climb.entries.at(cell) == left.entries.at(cell) })
          and every other: Mark { climb.notes.has(other) == @notes[..at].has(other) }
      }
    }

    climb.toggle_note(note)
  }

  climb
}
