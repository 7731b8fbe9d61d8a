import ./helpers { mark }
import ./ticket { Grade, TicketSize }

fn record_of(size: TicketSize, grade: Grade) -> Record {
  Record {
    ticket: Ticket { size, grade, number: 12 },
    marks: Marks { placed: [mark(0, 1, size)], notes: [mark(2, 3, 1)] },
    is_finished: false,
    was_ever_finished: grade == :trek,
  }
}

fn started_over(record: Record) -> Record {
  Record { ..record, marks: Marks { placed: [], notes: [] }, cleared: record.marks }
}

const sound: List<Record> = [
  record_of(4, :stroll), record_of(5, :trek), started_over(record_of(6, :expedition)),
]

fn saved_as(pieces: [Text]) -> Text { `{"records":[` + pieces.join(",") + "]}" }

fn read_back(text: Str) -> Logbook {
  Logbook.from_text(text) else panic("any text gives a logbook")
}

// Every way to put one of these in at a place in the text, or in place of one or several bytes.
fn damaged(text: Str) -> List<Text> {
  var copies = List<Text>()
  for at in 0..text.size {
    for junk in ["", "9", "x", `"`, ",", ":", "\\", "[", "]", "\{", "}", "é"] {
      for lost in [0, 1, 40] {
        copies.push(text[..at] + junk + text[min(at + lost, text.size)..])
      }
    }
  }

  copies
}

test "however one record is damaged, the others are read as they were, in the same order" {
  set_time_limit(2m)
  at = each(0..3)
  others = sound.filter(record => record != sound[at])
  var pieces = sound.map(record => json.encode(record))
  for piece in damaged(json.encode(sound[at])) {
    pieces[at] = piece
    expect read_back(saved_as(pieces)).records.filter(record => others.has(record)) == others
  }
}

test "a logbook that's cut short keeps the records that are whole, and sets the rest aside" {
  pieces = sound.map(record => json.encode(record))
  text = saved_as(pieces)
  for end in 0..text.size {
    whole = pieces.filter(piece => text[..end].contains(piece))
    logbook = read_back(text[..end])
    expect logbook.records == sound[..whole.size]
    expect logbook.damage == if whole.is_empty() { Damage.whole } else { Damage.part }
    var rest: Text = text[..end]
    for piece in whole { rest = rest.replace(piece, "") }
    expect logbook.set_aside.map(raw => raw.json()) == [json.quote(rest)]
  }
}

test "a piece that isn't a record is set aside as it was written, and is damage only once" {
  piece =
    each("7", "null", "\{}", json.encode(sound[0]), json.encode(sound[1]).replace("trek", "trk"))
  logbook = read_back(saved_as([json.encode(sound[0]), piece, json.encode(sound[2])]))
  expect logbook.records == [sound[0], sound[2]] and logbook.damage == :part
  again = read_back(json.encode(logbook))
  expect again.records == logbook.records and again.damage is none
  expect again.set_aside.map(raw => raw.json()) == [piece]
}

type Shelf = placed | notes | cleared_placed | cleared_notes

// The text of a record of a Stroll no. 12, which has just this mark.
fn with_one_mark(size: TicketSize, shelf: Shelf, row: Int, column: Int, height: Int) -> Text {
  written = json.fill(`{"cell":{"row":?,"column":?},"height":?}`, row, column, height)
  lists = Shelf.all.map(other => if other == shelf { "[{written}]" } else { "[]" })
  text = """
    \{"ticket":\{"size":{size},"grade":"stroll","number":12},"placed":{lists[0]},"notes":{lists[1]},
    "cleared":\{"placed":{lists[2]},"notes":{lists[3]}},"is_finished":false}
    """
  text.replace("\n", "")
}

fn expect_read_first_if(is_sound: Bool, piece: Text, rival: Record) {
  alone = read_back(saved_as([piece]))
  expect alone.records.size == Int(is_sound) and (alone.damage is none) == is_sound

  // A list that's broken is read in another way.
  pieces = [piece, json.encode(rival)]
  for text in [saved_as(pieces), saved_as(pieces) + "]"] {
    logbook = read_back(text)
    expect logbook.records == if is_sound { alone.records } else { [rival] }
    expect logbook.set_aside[0].json() == pieces[Int(is_sound)] and logbook.damage == :part
  }
}

test "a record is read just when its marks are on its map, and otherwise displaces no other" {
  set_time_limit(2m)
  size = TicketSize(each(4..=7))
  edges = [-1, 0, 1, size - 1, size, size + 1]
  for shelf in Shelf.all {
    for row in edges {
      for column in edges {
        for height in edges {
          is_sound = 0 <= row < size and 0 <= column < size and 1 <= height <= size
          piece = with_one_mark(size, shelf, row, column, height)
          expect_read_first_if(is_sound, piece, record_of(size, :stroll))
        }
      }
    }
  }
}

test "any text gives a logbook that can be saved, and read again with no damage" (text: Str) {
  expect read_back(json.encode(read_back(text))).damage is none
}

test "JSON with no list of records can't be read at all, and a name that's unknown isn't damage" {
  for text in ["", "null", "[]", `{}`, `{"records":null}`, `{"records":"moved"}`, `{"ranges":[]}`] {
    expect read_back(text).damage == :whole
  }

  expect read_back(`{"records":[7]}`).damage == :part
  expect read_back(`{"records":[],"medals":3}`).damage is none
}

test looks_newer {
  saved_as([json.encode(sound[0])]) => false
  saved_as([json.encode(sound[0]).replace(`"size":4`, `"size":9`)]) => false
  "["                               => false
  saved_as([json.encode(sound[0]).replace(`"size"`, `"rope":1,"size"`)]) => true
  `{"records":[7],"medals":3}`      => true
  `{"records":"moved"}`             => true
}
