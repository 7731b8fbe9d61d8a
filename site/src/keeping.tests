// What the logbook keeps, and what it says of each range.
import json
import test_tabs { BrowserTab, css, open_blank_tab, open_tab }
import ./helpers {
  fresh_map, listed, open_nearly_solved, open_solved, shown_map, store_nearly_solved, tors,
  type_row,
}
import ./rules/climb { Mark }
import ./rules/grid { Cell }
import ./rules/logbook { Record }
import ./rules/ticket { Ticket, TicketNumber }
import ./storage_helpers {
  make_room_and_wait, open_tabs_apart, share_save, store_records, store_text,
}

with test_tabs

// The lines of the 4 × 4 Treks with nothing placed, from the last number down to the first.
fn treks(last: Int, first: Int) -> List<Text> {
  List.filled_by(last - first + 1, at => "4 × 4 Trek, no. {last - at}: 0 placed")
}

fn enter_and_undo(tab: BrowserTab, trek: Int) {
  tab.visit("/?range=4-trek-{trek}")
  for key in ["1", "ctrl+z"] { tab.press(key) }
}

test "a half-done range outlasts any number of empty ones, of which the last 30 are kept" {
  set_time_limit(5m)
  tab = open_tab("/")
  type_row(tab, 1, "2")
  for trek in 1..=30 { enter_and_undo(tab, trek) }
  expect listed(tab) == treks(30, 1) + ["{tors}: 1 placed"]
  tab.visit("/?range=5-stroll-4")
  expect shown_map(tab) == "21... ..... ..... ..5.. ....3"
  enter_and_undo(tab, 31)
  expect listed(tab) == treks(31, 2) + ["{tors}: 1 placed"]
}

test "one note is enough to keep a range, however many have one" {
  set_time_limit(5m)
  tab = open_tab("/")
  for trek in 1..=40 {
    tab.visit("/?range=4-trek-{trek}")
    for key in ["n", "3"] { tab.press(key) }
  }

  tab.reload()
  expect listed(tab) == treks(40, 1)
  tab.visit("/?range=4-trek-1")
  expect tab.texts(css(".notes span")) == ["3"]
}

test "300 ranges under way are all kept and listed, even if a save fails at first" {
  notes = List.filled_by(49, at => Mark { cell: Cell { row: at / 7, column: at % 7 }, height: 1 })
  records = List.filled_by(300, at => {
    ticket = Ticket { size: 7, grade: :trek, number: TicketNumber(at + 1) }
    Record { ticket, placed: [], notes, is_finished: false }
  })

  tab = open_tab("/")
  store_records(tab, records)
  tab.set_storage_full(each(false, true))
  type_row(tab, 1, "2.435")
  make_room_and_wait(tab)
  tab.reload()
  expect listed(tab)
    == ["{tors}: 4 placed"] + List.filled_by(300, at => "7 × 7 Trek, no. {at + 1}: 0 placed")
}

test "a range stays climbed through Climb it again, a reload, a new entry and Start over" {
  tab = open_solved()
  tab.click("Climb it again")
  tab.reload()
  expect shown_map(tab) == fresh_map and listed(tab) == ["{tors}: Climbed"]
  expect not tab.is_visible("Summit!")
  type_row(tab, 1, "2")
  expect listed(tab) == ["{tors}: Climbed, 1 placed"] and tab.is_enabled("Undo")
  tab.click("Start over")
  expect listed(tab) == ["{tors}: Climbed"]
  tab.click("Notes")
  type_row(tab, 1, "2")
  expect listed(tab) == ["{tors}: Climbed, 0 placed"]
}

test "undoing the last entry brings the map back, and leaves the range climbed" {
  tab = open_solved()
  tab.press("ctrl+z")
  expect shown_map(tab) == "2143. 12354 35142 43521 54213" and not tab.is_visible("Summit!")
  expect listed(tab) == ["{tors}: Climbed, 21 placed"] and tab.is_enabled("Redo")
}

// A record as the page wrote it before it had a mark for a climbed range.
fn old_record(size: Int, number: Int, placed: [Str], is_finished: Bool) -> Text {
  var marks = List<Text>()
  for row, digits in placed {
    for column, digit in digits.bytes {
      height = digit.to_digit(10) else continue
      marks.push(json.fill(`{"cell":{"row":?,"column":?},"height":?}`, row, column, height))
    }
  }

  ticket = json.fill(`{"size":?,"grade":"stroll","number":?}`, size, number)
  `{"ticket":`
    + ticket
    + `,"placed":[`
    + marks.join(",")
    + `],"notes":[],"is_finished":`
    + "{is_finished}}"
}

fn open_old_save() -> BrowserTab {
  finished = old_record(5, 4, ["2.435", "12354", "35142", "43.21", "5421."], true)
  begun = old_record(4, 1, ["1"], false)
  tab = open_blank_tab()
  tab.set_reduced_motion(true)
  store_text(tab, `{"records":[` + "{finished},{begun}]}")
  tab.visit("/")
  tab
}

test "a range that's finished in an old save is climbed, even if saving fails at first" {
  tab = open_old_save()
  lines = ["{tors}: Climbed", "4 × 4 Stroll, no. 1: 1 placed"]
  expect listed(tab) == lines
  tab.set_storage_full(each(false, true))
  tab.click("Climb it again")
  make_room_and_wait(tab)
  tab.reload()
  expect listed(tab) == lines and shown_map(tab) == fresh_map
}

test "a tab that missed the finishing move leaves the range climbed" {
  (asleep, other) = open_tabs_apart()
  store_nearly_solved(asleep)
  share_save(asleep, other)
  type_row(other, 1, "....5")
  share_save(other, asleep, is_heard: false)
  type_row(asleep, 1, "0")
  expect listed(asleep) == ["{tors}: Climbed, 21 placed"]
  expect shown_map(asleep) == ".1435 12354 35142 43521 54213"
}

test "a finish that was undone before it could be saved still counts" {
  tab = open_nearly_solved()
  tab.set_storage_full(true)
  type_row(tab, 1, "....5")
  tab.press("ctrl+z")
  make_room_and_wait(tab)
  tab.reload()
  expect listed(tab) == ["{tors}: Climbed, 21 placed"]
}
