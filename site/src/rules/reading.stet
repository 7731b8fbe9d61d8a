// The text that a logbook is saved as, and how it's read. If it can't be read whole, it's read a
// record at a time.
part of logbook

// A record as it's written, with the names that earlier pages read. `format.Flat` would write the
// same text, but a full logbook then takes about 15% longer to load.
// `cut_record` finds the end of one by `is_finished`, so no list or record may follow that.
data SavedRecord {
  ticket: Ticket,
  placed: List<Mark>,
  notes: List<Mark>,
  cleared: Marks? = none,
  is_finished: Bool,
  was_ever_finished: Bool = false,
}

pub Record is StandIn {
  fn stand_in(self) -> SavedRecord {
    Record { ticket, marks: Marks { placed, notes }, cleared, is_finished, was_ever_finished } =
      self
    SavedRecord { ticket, placed, notes, cleared, is_finished, was_ever_finished }
  }

  fn from_stand_in(take saved: SavedRecord) -> Record? {
    SavedRecord { ticket, placed, notes, cleared, is_finished, was_ever_finished } = take saved
    Record { ticket, marks: Marks { placed, notes }, cleared, is_finished, was_ever_finished }
  }
}

pub proof fn record_survives_saving(record: Record) {
  claim Record.from_stand_in(record.stand_in()) == record
}

// A saved logbook whose records have been told apart, but not yet read.
data Pieces { records: List<RawJson>, set_aside: List<RawJson> = [] }
Pieces is Json

// The result is optional because a slot asks for that, but any text gives a logbook.
pub fn Logbook.from_text(text: Str) -> Logbook? {
  if read_whole(text) is some(logbook) { return logbook }
  pieces = json.try_decode<Pieces>(text) else return salvage(text)
  from_pieces(pieces.records, pieces.set_aside)
}

fn read_whole(text: Str) -> Logbook? {
  logbook = json.decode_saved<Logbook>(text) catch _ { return none }

  // The decoder takes a list that's missing or null for an empty one.
  if logbook.records.is_empty() and json.try_decode<Pieces>(text) is none { return none }
  logbook
}

// Reads each piece as a record, or else sets it aside, as it does a second record of one range.
fn from_pieces(pieces: [RawJson], take set_aside: List<RawJson>) -> Logbook {
  spec sound = pieces.filter_map(read_record)

  // The harm: a damaged record never costs a sound one, or its place, and nothing is destroyed.
  claim if sound.all_distinct(record => record.ticket) { result.records == sound }
  claim every record in sound { result.records.any(kept => kept.ticket == record.ticket) }
  claim every piece in old set_aside { result.set_aside.has(piece) }
  claim every piece in pieces {
    result.set_aside.has(piece)
      or (read_record(piece) is some(record) and result.records.has(record))
  }

  claim result.damage == if result.records.size == pieces.size { none } else { some(:part) }

  var records = List<Record>()
  for piece in pieces {
    if read_record(piece) is some(record) and records.all(other => other.ticket != record.ticket) {
      records.push(record)
    } else {
      set_aside.push(piece)
    }
  }

  damage: Damage? = if records.size == pieces.size { none } else { :part }
  Logbook { records, set_aside, damage }
}

fn read_record(piece: RawJson) -> Record? {
  record = try json.try_decode<Record>(piece.text())
  if record.is_sound() { record } else { none }
}

const record_start = `{"ticket":`

// The list itself is broken, but a record that's whole can still be told by how it starts and ends.
// The rest of the text is set aside as one string.
fn salvage(text: Str) -> Logbook {
  parts = text.split_text(record_start)
  var found = List<RawJson>(), rest: Text = parts[0]
  for part in parts[1..] {
    if cut_record(record_start + part) is some((record, after)) {
      found.push(record)
      rest.add(after)
    } else {
      rest.add(record_start + part)
    }
  }

  if found.is_empty() {
    return Logbook { set_aside: [json.encode_raw(text)], damage: :whole }
  }

  from_pieces(found + [json.encode_raw(rest)], [])
}

// Gives the JSON of the record that a text starts with, and what follows it.
fn cut_record(text: Str) -> (RawJson, Text)? {
  last_fields = try text.bytes.find_bytes(`"is_finished":`)
  end = last_fields + (try text[last_fields..].find('}')) + 1
  (try RawJson.read_json(text[..end]), text[end..])
}

// Gives none if a newer page may have saved the text. That can look just like damage, so damage
// only counts as such if it was there when this page loaded.
pub fn Logbook.from_text_unless_newer(text: Str, was_there_at_load: Bool) -> Logbook? {
  if read_whole(text) is some(logbook) { return logbook }
  if was_there_at_load and not looks_newer(text) { Logbook.from_text(text) } else { none }
}

// Whether the text is sound JSON, but has a name or a shape that this page never writes.
fn looks_newer(text: Str) -> Bool {
  if RawJson.read_json(text) is none { return false }
  pieces = json.decode_strict<Pieces>(text) catch _ { return true }
  for piece in pieces.records {
    if json.try_decode<Record>(piece.text()) is none { continue }
    _ = json.decode_strict<Record>(piece.text()) catch _ { return true }
  }

  false
}
