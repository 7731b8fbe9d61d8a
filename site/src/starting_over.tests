// One Undo takes back Start over, wherever the player has been since.
import test_tabs { css, open_tab }
import ./helpers {
  first_row, fresh_map, listed, note_count, open_solved, shown_map, shown_notes, solution, tors,
  type_notes, type_row,
}

with test_tabs

test "starting over by mistake can be undone" {
  tab = open_tab("/")
  type_row(tab, 1, "2.435")
  tab.click("Start over")
  expect shown_map(tab) == fresh_map
  tab.click("Undo")
  expect shown_map(tab) == "21435 ..... ..... ..5.. ....3"
}

test "after Start over and a reload, one Undo brings back every entry and note" {
  tab = open_tab("/")
  type_row(tab, 1, "2.435")
  tab.click("Fill notes")
  expect note_count(tab) == 60
  tab.click("Start over")
  tab.reload()
  expect shown_map(tab) == fresh_map and note_count(tab) == 0
  expect listed(tab) == ["{tors}: 0 placed"]
  tab.click("Undo")
  expect shown_map(tab) == first_row and note_count(tab) == 60
  expect listed(tab) == ["{tors}: 4 placed"]
  tab.reload()
  expect shown_map(tab) == first_row and note_count(tab) == 60
}

test "after Climb it again and a visit to another range, one Undo brings back the summit" {
  tab = open_solved()
  for label in ["Climb it again", "New range", "Set out", "Fill notes"] { tab.click(label) }
  notes = tab.texts(css(".notes"))
  tab.back()
  expect listed(tab)[1] == "{tors}: Climbed"
  tab.click("Undo")
  tab.click("Map")
  expect shown_map(tab) == solution.join(" ")
  tab.forward()
  expect not notes.is_empty() and tab.texts(css(".notes")) == notes
}

test "erasing the last entry isn't Start over, but a Redo that empties the map is" {
  tab = open_tab("/")
  type_row(tab, 1, "2")
  tab.click("Erase")
  tab.reload()
  expect tab.is_disabled("Undo")
  type_row(tab, 1, "2")
  for label in ["Erase", "Undo", "Redo"] { tab.click(label) }
  tab.reload()
  expect shown_map(tab) == fresh_map and listed(tab) == ["{tors}: 0 placed"]
  tab.click("Undo")
  expect shown_map(tab) == "21... ..... ..... ..5.. ....3"
}

test "after another move, Start over can only be undone until the player leaves" {
  tab = open_tab("/")
  type_row(tab, 1, "2.435")
  tab.click("Start over")
  type_notes(tab, 2, 1, "1")
  for _ in 0..2 { tab.click("Undo") }
  expect shown_map(tab) == first_row
  tab.click("Start over")
  type_notes(tab, 2, 1, "1")
  tab.reload()
  expect shown_map(tab) == fresh_map and note_count(tab) == 1 and shown_notes(tab, 2, 1) == "1"
  expect tab.is_disabled("Undo")
}
