// Reads the text that a logbook was saved as. If it can't be read whole, it's read a record at a
// time.
import json { Json, RawJson }
import ./logbook { Logbook, Record }

// A saved logbook whose records have been told apart, but not yet read.
data Pieces { records: List<RawJson>, set_aside: List<RawJson> = [] }
Pieces is Json

// The result is optional because a slot asks for that, but any text gives a logbook.
pub fn read(text: Str) -> Logbook? {
  if read_whole(text) is some(logbook) { return logbook }
  pieces = json.try_decode<Pieces>(text) else return salvage(text)
  Logbook.from_pieces(pieces.records, pieces.set_aside)
}

fn read_whole(text: Str) -> Logbook? {
  logbook = json.decode_saved<Logbook>(text) catch _ { return none }

  // The decoder takes a list that's missing or null for an empty one.
  if logbook.records.is_empty() and json.try_decode<Pieces>(text) is none { return none }
  logbook
}

const record_start = `{"ticket":`

// The list itself is broken, but a record that's whole can still be told by how it starts and ends.
// The rest of the text is set aside as one string.
fn salvage(text: Str) -> Logbook {
  parts = text.split_text(record_start)
  var found = List<RawJson>(), rest: Text = parts[0]
  for part in parts[1..] {
    if cut_record(record_start + part) is some((record, after)) {
      found.push(record)
      rest.add(after)
    } else {
      rest.add(record_start + part)
    }
  }

  if found.is_empty() { return Logbook.unreadable(text) }
  Logbook.from_pieces(found + [json.encode_raw(rest)], [])
}

// Gives the JSON of the record that a text starts with, and what follows it.
fn cut_record(text: Str) -> (RawJson, Text)? {
  last_fields = try text.bytes.find_bytes(`"is_finished":`)
  end = last_fields + (try text[last_fields..].find('}')) + 1
  (try RawJson.read_json(text[..end]), text[end..])
}

// Gives none if a newer page may have saved the text. That can look just like damage, so damage
// only counts as such if it was there when this page loaded.
pub fn read_unless_newer(text: Str, was_there_at_load: Bool) -> Logbook? {
  if read_whole(text) is some(logbook) { return logbook }
  if was_there_at_load and not looks_newer(text) { read(text) } else { none }
}

// Whether the text is sound JSON, but has a name or a shape that this page never writes.
fn looks_newer(text: Str) -> Bool {
  if RawJson.read_json(text) is none { return false }
  pieces = json.decode_strict<Pieces>(text) catch _ { return true }
  for piece in pieces.records {
    if json.try_decode<Record>(piece.text()) is none { continue }
    _ = json.decode_strict<Record>(piece.text()) catch _ { return true }
  }

  false
}
