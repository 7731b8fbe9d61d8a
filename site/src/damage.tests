// Saved text that can't be read, in whole or in part.
import test_tabs { open_tab, role }
import ./helpers {
  broken_link, first_row, fresh_map, listed, messages, note_count, open_two_ranges, shown_map,
  small_range, tors, type_notes, type_row,
}
import ./storage_helpers { damaged_record, is_in_storage, reopen_with, saved_text, store_text }

with test_tabs

const part_unread = "Part of your logbook couldn't be read."
const all_unread = "Your logbook couldn't be read."

test "a damaged record costs only itself, and the page says so until it's been set aside" {
  tab = open_two_ranges()
  reopen_with(tab, saved_text(tab).replace(`"size":4`, `"size":9`))
  expect shown_map(tab) == "21435 ..... ..... ..5.. ....3" and messages(tab) == [part_unread]
  type_row(tab, 2, "1")
  expect messages(tab) == [part_unread]
  tab.reload()
  expect listed(tab) == ["{tors}: 5 placed"] and messages(tab).is_empty()
  expect is_in_storage(tab, damaged_record(9))
}

test "a record with an entry off its map doesn't displace the one whose range it names" {
  tab = open_tab("/")
  type_row(tab, 1, "2.435")
  tab.visit("/?range=7-stroll-4")
  type_row(tab, 7, "1")
  if each(false, true) { tab.click("Start over") }
  reopen_with(tab, saved_text(tab).replace(`"size":7`, `"size":5`), address: "/?range=5-stroll-4")
  expect shown_map(tab) == first_row and messages(tab) == [part_unread]
  expect listed(tab) == ["{tors}: 4 placed"]
}

test "a record with an impossible entry or note is reported, and set aside whole" {
  (sound, damage) = each(
    (`"height":2`, `"height":9`),
    (`"row":0,"column":0`, `"row":9,"column":0`),
    (`"height":1`, `"height":0`),
  )

  tab = open_tab("/")
  type_row(tab, 1, "2.435")
  type_notes(tab, 3, 3, "1")
  text = saved_text(tab).replace(sound, damage)
  reopen_with(tab, text)
  expect shown_map(tab) == fresh_map and listed(tab).is_empty() and messages(tab) == [part_unread]
  type_row(tab, 2, "1")
  tab.reload()
  expect listed(tab) == ["{tors}: 1 placed"] and messages(tab).is_empty()
  expect is_in_storage(tab, text.replace(`{"records":[`, "").replace(`],"set_aside":[]}`, ""))
}

test "text with no records to tell apart opens an empty logbook, and the page says so" {
  tab = open_tab("/")
  reopen_with(tab, "[")
  expect shown_map(tab) == fresh_map and messages(tab) == [all_unread] and listed(tab).is_empty()
  type_row(tab, 1, "2")
  tab.reload()
  expect shown_map(tab) == "21... ..... ..... ..5.. ....3" and messages(tab).is_empty()
}

test "either message can be dismissed, and the keys still play" {
  tab = open_tab("/")
  reopen_with(tab, each("[", `{"records":[7]}`))
  expect messages(tab).size == 1
  tab.press_in("Dismiss", "enter")
  tab.press("2")
  expect shown_map(tab) == "21... ..... ..... ..5.. ....3" and not tab.is_visible(role(:alert))
}

test "damage while the page is open is reported too, and never replaces what's been set aside" {
  set_time_limit(2m)
  is_heard = each(true, false)
  tab = open_two_ranges()
  for size in [8, 9] {
    store_text(tab, saved_text(tab).replace(`"size":4`, `"size":` + "{size}"), is_heard: is_heard)
    type_row(tab, 1, "2")
    expect messages(tab) == [part_unread] and shown_map(tab, size: 4) == "2... 4.2. .... ...."
    tab.click("Dismiss")
    type_row(tab, 1, "1")
    expect messages(tab).is_empty()
  }

  tab.reload()
  expect listed(tab) == ["4 × 4 Stroll, no. 1: 1 placed", "{tors}: 4 placed"]
  expect is_in_storage(tab, damaged_record(8)) and is_in_storage(tab, damaged_record(9))
}

test "a save that's been tampered with can't change a given height" {
  tab = open_tab("/")
  type_row(tab, 1, "2")
  stored = saved_text(tab)
  for text in [
    stored.replace(`"column":0`, `"column":1`),
    stored.replace(`"height":2`, `"height":9`),
    "[",
  ] {
    reopen_with(tab, text)
    expect shown_map(tab) == fresh_map
  }
}

test "a logbook that's cut short keeps a whole record, with what Start over cleared" {
  tab = open_tab(small_range)
  type_row(tab, 1, "1")
  tab.visit("/?range=5-stroll-4")
  type_row(tab, 1, "2.435")
  for label in ["Fill notes", "Start over"] { tab.click(label) }
  text = saved_text(tab)
  reopen_with(tab, text[..text.size - 30])
  expect messages(tab) == [part_unread] and listed(tab) == ["{tors}: 0 placed"]
  tab.click("Undo")
  expect shown_map(tab) == first_row and note_count(tab) == 60
}

test "a broken link and an unreadable logbook are both reported, and Dismiss is only for the logbook" {
  tab = open_tab("/")
  reopen_with(tab, "[", address: "/?range=9-trek-1")
  expect shown_map(tab) == fresh_map and tab.is_visible(broken_link) and tab.is_visible(all_unread)
  tab.click("Dismiss")
  expect tab.is_visible(broken_link) and not tab.is_visible(all_unread)
}
