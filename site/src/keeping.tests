// What the logbook keeps, and what it says of each range.
import test_tabs { BrowserTab, css, open_tab }
import ./helpers { listed, shown_map, type_row }

with test_tabs

const tors = "5 × 5 Stroll, no. 4"

// The lines of the 4 × 4 Treks with nothing placed, from the last number down to the first.
fn treks(last: Int, first: Int) -> List<Text> {
  List.filled_by(last - first + 1, at => "4 × 4 Trek, no. {last - at}: 0 placed")
}

fn enter_and_undo(tab: BrowserTab, trek: Int) {
  tab.visit("/?range=4-trek-{trek}")
  for key in ["1", "ctrl+z"] { tab.press(key) }
}

test "a half-done range outlasts any number of empty ones, of which the last 30 are kept" {
  set_time_limit(5m)
  tab = open_tab("/")
  type_row(tab, 1, "2")
  for trek in 1..=30 { enter_and_undo(tab, trek) }
  expect listed(tab) == treks(30, 1) + ["{tors}: 1 placed"]
  tab.visit("/?range=5-stroll-4")
  expect shown_map(tab) == "21... ..... ..... ..5.. ....3"
  enter_and_undo(tab, 31)
  expect listed(tab) == treks(31, 2) + ["{tors}: 1 placed"]
}

test "one note is enough to keep a range, however many have one" {
  set_time_limit(5m)
  tab = open_tab("/")
  for trek in 1..=40 {
    tab.visit("/?range=4-trek-{trek}")
    for key in ["n", "3"] { tab.press(key) }
  }

  tab.reload()
  expect listed(tab) == treks(40, 1)
  tab.visit("/?range=4-trek-1")
  expect tab.texts(css(".notes span")) == ["3"]
}
