// Saved text that can't be read, in whole or in part.
import test_tabs { BrowserTab, css, open_tab, role, wait }
import ./helpers { first_row, fresh_map, listed, shown_map, type_notes, type_row }

with test_tabs

const part_unread = "Part of your logbook couldn't be read."
const all_unread = "Your logbook couldn't be read."
const tors = "5 × 5 Stroll, no. 4"

fn messages(tab: BrowserTab) -> List<Text> { tab.texts(css(".alert p")) }

fn saved_text(tab: BrowserTab) -> Text {
  tab.stored(:local, "logbook") else panic("nothing was saved")
}

fn is_in_storage(tab: BrowserTab, text: Str) -> Bool {
  tab.stored_keys(:local).any(key => (tab.stored(:local, key) else "").contains(text))
}

fn reopen_with(tab: BrowserTab, text: Str) {
  tab.store(:local, "logbook", text, is_heard: false)
  tab.visit("/")
}

// Row 1 of the first range is complete, and 4 × 4 Stroll no. 1 was played after it.
fn open_two_ranges() -> BrowserTab {
  tab = open_tab("/")
  type_row(tab, 1, "2.435")
  tab.visit("/?range=4-stroll-1")
  type_row(tab, 1, "1")
  tab
}

fn damaged_record(size: Int) -> Text {
  `{"ticket":{"size":`
    + "{size}"
    + `,"grade":"stroll","number":1},`
    + `"placed":[{"cell":{"row":0,"column":0},"height":1}],"notes":[],"is_finished":false`
}

test "a damaged record costs only itself, and the page says so until it's been set aside" {
  tab = open_two_ranges()
  reopen_with(tab, saved_text(tab).replace(`"size":4`, `"size":9`))
  expect shown_map(tab) == "21435 ..... ..... ..5.. ....3" and messages(tab) == [part_unread]
  type_row(tab, 2, "1")
  expect messages(tab) == [part_unread]
  tab.reload()
  expect listed(tab) == ["{tors}: 5 placed"] and messages(tab).is_empty()
  expect is_in_storage(tab, damaged_record(9))
}

test "a record with an entry off its map doesn't displace the one whose range it names" {
  tab = open_tab("/")
  type_row(tab, 1, "2.435")
  tab.visit("/?range=7-stroll-4")
  type_row(tab, 7, "1")
  if each(false, true) { tab.click("Start over") }
  tab.store(:local, "logbook", saved_text(tab).replace(`"size":7`, `"size":5`), is_heard: false)
  tab.visit("/?range=5-stroll-4")
  expect shown_map(tab) == first_row and messages(tab) == [part_unread]
  expect listed(tab) == ["{tors}: 4 placed"]
}

test "a record with an impossible entry or note is reported, and set aside whole" {
  (sound, damage) = each(
    (`"height":2`, `"height":9`),
    (`"row":0,"column":0`, `"row":9,"column":0`),
    (`"height":1`, `"height":0`),
  )

  tab = open_tab("/")
  type_row(tab, 1, "2.435")
  type_notes(tab, 3, 3, "1")
  text = saved_text(tab).replace(sound, damage)
  reopen_with(tab, text)
  expect shown_map(tab) == fresh_map and listed(tab).is_empty() and messages(tab) == [part_unread]
  type_row(tab, 2, "1")
  tab.reload()
  expect listed(tab) == ["{tors}: 1 placed"] and messages(tab).is_empty()
  expect is_in_storage(tab, text.replace(`{"records":[`, "").replace(`],"set_aside":[]}`, ""))
}

test "text with no records to tell apart opens an empty logbook, and the page says so" {
  tab = open_tab("/")
  reopen_with(tab, "[")
  expect shown_map(tab) == fresh_map and messages(tab) == [all_unread] and listed(tab).is_empty()
  type_row(tab, 1, "2")
  tab.reload()
  expect shown_map(tab) == "21... ..... ..... ..5.. ....3" and messages(tab).is_empty()
}

test "either message can be dismissed, and the keys still play" {
  tab = open_tab("/")
  reopen_with(tab, each("[", `{"records":[7]}`))
  expect messages(tab).size == 1
  tab.press_in("Dismiss", "enter")
  tab.press("2")
  expect shown_map(tab) == "21... ..... ..... ..5.. ....3" and not tab.is_visible(role(:alert))
}

test "damage while the page is open is reported too, and never replaces what's been set aside" {
  set_time_limit(2m)
  is_heard = each(true, false)
  tab = open_two_ranges()
  for size in [8, 9] {
    tab.store(
      :local,
      "logbook",
      saved_text(tab).replace(`"size":4`, `"size":` + "{size}"),
      is_heard: is_heard,
    )
    type_row(tab, 1, "2")
    expect messages(tab) == [part_unread] and shown_map(tab, size: 4) == "2... 4.2. .... ...."
    tab.click("Dismiss")
    type_row(tab, 1, "1")
    expect messages(tab).is_empty()
  }

  tab.reload()
  expect listed(tab) == ["4 × 4 Stroll, no. 1: 1 placed", "{tors}: 4 placed"]
  expect is_in_storage(tab, damaged_record(8)) and is_in_storage(tab, damaged_record(9))
}

test "a move in a damaged logbook is saved once there's room, though no other follows it" {
  tab = open_two_ranges()
  (text, damage) =
    each((saved_text(tab).replace(`"size":4`, `"size":9`), damaged_record(9)), ("[oops", "[oops"))

  reopen_with(tab, text)
  tab.set_storage_full(true)
  type_row(tab, 2, "1")
  wait(6s)
  expect saved_text(tab) == text
  tab.set_storage_full(false)
  wait(6s)
  tab.reload()
  expect shown_map(tab).words().list()[1] == "1...." and messages(tab).is_empty()
  expect is_in_storage(tab, damage)
}

test "trying a save again leaves alone a newer page's save that was there from the start" {
  newer = each(`{"records":[],"medals":3}`, `{"records":"moved"}`)
  tab = open_tab("/")
  reopen_with(tab, newer)
  tab.set_storage_full(true)
  type_row(tab, 1, "2")
  tab.set_storage_full(false)
  wait(6s)
  expect saved_text(tab) == newer
}

test "trying a save again leaves alone what looks like damage, if it came after the page loaded" {
  tab = open_two_ranges()
  newer = saved_text(tab).replace(`"size":5`, `"size":8`)
  tab.store(:local, "logbook", newer)
  tab.set_storage_full(true)
  type_row(tab, 1, "2")
  tab.set_storage_full(false)
  wait(6s)
  expect saved_text(tab) == newer
}
