// What the logbook keeps, and what it says of each range.
import test_tabs { BrowserTab, css, open_tab }
import ./helpers {
  fresh_map, listed, open_solved, shown_map, small_range, store_300_ranges, tors, type_row,
}
import ./rules/ticket { Ticket, TicketNumber }
import ./storage_helpers { store_records, unfinished, wait_for_retry }

with test_tabs

// The lines of the 4 × 4 Treks with nothing placed, from the last number down to the first.
fn treks(last: Int, first: Int) -> List<Text> {
  List.filled_by(last - first + 1, at => "4 × 4 Trek, no. {last - at}: 0 placed")
}

fn enter_and_undo(tab: BrowserTab, trek: Int) {
  tab.visit("/?range=4-trek-{trek}")
  for key in ["1", "ctrl+z"] { tab.press(key) }
}

test "a half-done range outlasts any number of empty ones, of which the last 30 are kept" {
  set_time_limit(5m)
  tab = open_tab("/")
  type_row(tab, 1, "2")
  for trek in 1..=30 { enter_and_undo(tab, trek) }
  expect listed(tab) == treks(30, 1) + ["{tors}: 1 placed"]
  tab.visit("/?range=5-stroll-4")
  expect shown_map(tab) == "21... ..... ..... ..5.. ....3"
  enter_and_undo(tab, 31)
  expect listed(tab) == treks(31, 2) + ["{tors}: 1 placed"]
}

test "one note is enough to keep a range, however many have one" {
  set_time_limit(5m)
  tab = open_tab("/")
  for trek in 1..=40 {
    tab.visit("/?range=4-trek-{trek}")
    for key in ["n", "3"] { tab.press(key) }
  }

  tab.reload()
  expect listed(tab) == treks(40, 1)
  tab.visit("/?range=4-trek-1")
  expect tab.texts(css(".notes span")) == ["3"]
}

test "the page keeps the last 30 empty ranges, and only looking at another forgets none" {
  records = List.filled_by(30, i => {
    unfinished(Ticket { size: 4, grade: :trek, number: TicketNumber(i + 1) })
  })

  tab = open_tab("/")
  store_records(tab, records)
  tab.visit(small_range)
  tab.click("New range")
  before = tab.texts(css(".logbook small"))
  expect before.size == 30 and before[29] == "4 × 4 Trek, no. 30"
  tab.click("Cancel")
  type_row(tab, 1, "1")
  tab.click("Undo")
  tab.reload()
  tab.click("New range")
  after = tab.texts(css(".logbook small"))
  expect after[0] == "4 × 4 Stroll, no. 1" and after[1..] == before[..29]
}

test "300 ranges under way are all kept and listed" {
  tab = open_tab("/")
  others = store_300_ranges(tab)
  type_row(tab, 1, "2.435")
  wait_for_retry()
  tab.reload()
  expect listed(tab) == ["{tors}: 4 placed"] + others
}

test "a range stays climbed through Climb it again, a reload, a new entry and Start over" {
  tab = open_solved()
  tab.click("Climb it again")
  tab.reload()
  expect shown_map(tab) == fresh_map and listed(tab) == ["{tors}: Climbed"]
  expect not tab.is_visible("Summit!")
  type_row(tab, 1, "2")
  expect listed(tab) == ["{tors}: Climbed, 1 placed"] and tab.is_enabled("Undo")
  tab.click("Start over")
  expect listed(tab) == ["{tors}: Climbed"]
  tab.click("Notes")
  type_row(tab, 1, "2")
  expect listed(tab) == ["{tors}: Climbed, 0 placed"]
}

test "undoing the last entry brings the map back, and leaves the range climbed" {
  tab = open_solved()
  tab.press("ctrl+z")
  expect shown_map(tab) == "2143. 12354 35142 43521 54213" and not tab.is_visible("Summit!")
  expect listed(tab) == ["{tors}: Climbed, 21 placed"] and tab.is_enabled("Redo")
}
