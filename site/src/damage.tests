// Saved text that can't be read, in whole or in part.
import test_tabs { BrowserTab, css, open_tab, role, wait }
import ./helpers { fresh_map, listed, shown_map, type_row }

with test_tabs

const part_unread = "Part of your logbook couldn't be read."
const all_unread = "Your logbook couldn't be read."
const tors = "5 × 5 Stroll, no. 4"

fn messages(tab: BrowserTab) -> List<Text> { tab.texts(css(".alert p")) }

fn saved_text(tab: BrowserTab) -> Text {
  tab.stored(:local, "logbook") else panic("nothing was saved")
}

fn is_in_storage(tab: BrowserTab, text: Str) -> Bool {
  tab.stored_keys(:local).any(key => (tab.stored(:local, key) else "").contains(text))
}

fn reopen_with(tab: BrowserTab, text: Str) {
  tab.store(:local, "logbook", text, is_heard: false)
  tab.visit("/")
}

// Row 1 of the first range is complete, and 4 × 4 Stroll no. 1 was played after it.
fn open_two_ranges() -> BrowserTab {
  tab = open_tab("/")
  type_row(tab, 1, "2.435")
  tab.visit("/?range=4-stroll-1")
  type_row(tab, 1, "1")
  tab
}

fn damaged_record(size: Int) -> Text {
  `{"ticket":{"size":`
    + "{size}"
    + `,"grade":"stroll","number":1},`
    + `"placed":[{"cell":{"row":0,"column":0},"height":1}],"notes":[],"is_finished":false`
}

test "a damaged record costs only itself, and the page says so until it's been set aside" {
  tab = open_two_ranges()
  reopen_with(tab, saved_text(tab).replace(`"size":4`, `"size":9`))
  expect shown_map(tab) == "21435 ..... ..... ..5.. ....3" and messages(tab) == [part_unread]
  type_row(tab, 2, "1")
  expect messages(tab) == [part_unread]
  tab.reload()
  expect listed(tab) == ["{tors}: 5 placed"] and messages(tab).is_empty()
  expect is_in_storage(tab, damaged_record(9))
}

test "text with no records to tell apart opens an empty logbook, and the page says so" {
  tab = open_tab("/")
  reopen_with(tab, "[")
  expect shown_map(tab) == fresh_map and messages(tab) == [all_unread] and listed(tab).is_empty()
  type_row(tab, 1, "2")
  tab.reload()
  expect shown_map(tab) == "21... ..... ..... ..5.. ....3" and messages(tab).is_empty()
}
