import ./climb { Mark }
import ./grid { Cell }
import ./logbook { Record }
import ./ticket { Grade, Ticket, TicketSize }

fn record_of(size: TicketSize, grade: Grade) -> Record {
  Record {
    ticket: Ticket { size, grade, number: 12 },
    placed: [Mark { cell: Cell { row: 0, column: 1 }, height: size }],
    notes: [Mark { cell: Cell { row: 2, column: 3 }, height: 1 }],
    is_finished: false,
    was_ever_finished: grade == :trek,
  }
}

const sound: List<Record> = [record_of(4, :stroll), record_of(5, :trek), record_of(6, :expedition)]

fn saved_as(pieces: [Text]) -> Text { `{"records":[` + pieces.join(",") + "]}" }

// Every way to put one of these in at a place in the text, or in place of one or several bytes.
fn damaged(text: Str) -> List<Text> {
  var copies = List<Text>()
  for at in 0..text.size {
    for junk in ["", "9", "x", `"`, ",", ":", "\\", "[", "]", "\{", "}", "é"] {
      for lost in [0, 1, 40] {
        copies.push(text[..at] + junk + text[min(at + lost, text.size)..])
      }
    }
  }

  copies
}

test "however one record is damaged, the others are read as they were, in the same order" {
  set_time_limit(2m)
  at = each(0..3)
  others = sound.filter(record => record != sound[at])
  var pieces = sound.map(record => json.encode(record))
  for piece in damaged(json.encode(sound[at])) {
    pieces[at] = piece
    logbook = read(saved_as(pieces)) else Logbook()
    expect logbook.records.filter(record => others.has(record)) == others
  }
}
