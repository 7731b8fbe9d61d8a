// One Undo takes back Start over, wherever the player has been since.
import test_tabs { css, open_tab }
import ./helpers {
  first_row, fresh_map, listed, note_count, open_solved, shown_map, solution, tors, type_row,
}
import ./storage_helpers { make_room_and_wait, open_tabs_apart, share_save }

with test_tabs

test "after Start over and a reload, one Undo brings back every entry and note" {
  tab = open_tab("/")
  type_row(tab, 1, "2.435")
  tab.click("Fill notes")
  expect note_count(tab) == 60
  tab.click("Start over")
  tab.reload()
  expect shown_map(tab) == fresh_map and note_count(tab) == 0
  expect listed(tab) == ["{tors}: 0 placed"]
  tab.click("Undo")
  expect shown_map(tab) == first_row and note_count(tab) == 60
  expect listed(tab) == ["{tors}: 4 placed"]
  tab.reload()
  expect shown_map(tab) == first_row and note_count(tab) == 60
}

test "after Climb it again and a visit to another range, one Undo brings back the summit" {
  tab = open_solved()
  for label in ["Climb it again", "New range", "Set out", "Fill notes"] { tab.click(label) }
  notes = tab.texts(css(".notes"))
  tab.back()
  expect listed(tab)[1] == "{tors}: Climbed"
  tab.click("Undo")
  tab.click("Map")
  expect shown_map(tab) == solution.join(" ")
  tab.forward()
  expect not notes.is_empty() and tab.texts(css(".notes")) == notes
}

test "a Start over that couldn't be saved at first can be undone, with the moves before it" {
  tab = open_tab("/")
  type_row(tab, 1, "2")
  tab.set_storage_full(true)
  type_row(tab, 1, "..435")
  tab.click("Start over")
  make_room_and_wait(tab)
  tab.close()
  later = open_tab("/")
  expect shown_map(later) == fresh_map
  later.press("ctrl+z")
  expect shown_map(later) == first_row
}

test "a tab that missed another's moves can undo its own Start over, and keeps theirs" {
  (asleep, other) = open_tabs_apart()
  for tab in [asleep, other] { type_row(tab, 1, "2.435") }
  type_row(other, 2, "1")
  share_save(other, asleep, is_heard: false)
  asleep.click("Start over")
  expect shown_map(asleep) == ".1... 1.... ..... ..5.. ....3"
  asleep.press("ctrl+z")
  expect shown_map(asleep) == "21435 1.... ..... ..5.. ....3"
}

test "a tab that wakes to the same empty map undoes the latest Start over, and not its own" {
  (asleep, other) = open_tabs_apart()
  type_row(asleep, 1, "2")
  type_row(other, 1, "2.435")
  for tab in [asleep, other] { tab.click("Start over") }
  share_save(other, asleep)
  asleep.press("ctrl+z")
  expect shown_map(asleep) == first_row
}
