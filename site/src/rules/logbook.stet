// The climbs that this browser remembers. A record holds a ticket and not its puzzle, so nothing
// that's saved can make a bad puzzle, or change a given height.
import json { Json }
import ./climb { Climb, Mark }
import ./puzzle { Puzzle }
import ./ticket { Ticket }

pub const max_records = 30

pub data Record { ticket: Ticket, placed: List<Mark>, notes: List<Mark>, is_finished: Bool }

pub fn Record.new(climb: Climb) -> Record {
  Record {
    ticket: climb.puzzle.ticket,
    placed: climb.placed(),
    notes: climb.notes,
    is_finished: climb.is_finished(),
  }
}

// The one that was played last comes first.
pub data Logbook { records: List<Record> = [] }
Logbook is Json

pub fn Logbook.find(self, ticket: Ticket) -> Record? {
  @records.first_where(record => record.ticket == ticket)
}

pub fn Logbook.write(edit self, take record: Record) {
  @records.retain(other => other.ticket != record.ticket)
  @records.insert(0, record)
  @records.truncate(max_records)
}

// Plays the saved moves again, so any that the puzzle wouldn't allow are left out.
pub fn Logbook.resume(self, take puzzle: Puzzle) -> Climb {
  var climb = Climb(puzzle)
  record = @find(climb.puzzle.ticket) else return climb
  for mark in record.placed { climb.place(mark) }
  for note in record.notes { climb.toggle_note(note) }
  climb
}
