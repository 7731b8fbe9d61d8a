import test_tabs { css, open_tab }
import ./helpers { fresh_map, listed, note_count, shown_map, shown_notes, type_notes, type_row }

with test_tabs

test "Fill notes gives each blank its candidates, and they're saved" {
  tab = open_tab("/")
  tab.click("Fill notes")
  expect note_count(tab) == 86 and shown_map(tab) == fresh_map
  expect shown_notes(tab, 1, 1) == "2345" and shown_notes(tab, 4, 5) == "124"
  expect tab.is_disabled("Fill notes") and listed(tab) == ["5 × 5 Stroll, no. 4: 0 placed"]
  tab.reload()
  expect note_count(tab) == 86 and tab.is_disabled("Fill notes")
}

test "filling the notes is one move, however often F is pressed" {
  tab = open_tab("/")
  for _ in 0..2 { tab.press("f") }
  expect note_count(tab) == 86
  tab.click("Undo")
  expect note_count(tab) == 0 and tab.is_disabled("Undo") and tab.is_enabled("Fill notes")
}

test "Fill notes leaves a cell's own notes as they are" {
  tab = open_tab("/")
  type_notes(tab, 1, 1, "2")
  tab.click("Fill notes")
  expect shown_notes(tab, 1, 1) == "2" and note_count(tab) == 83
}

// Row 1, column 1 has a 1, a 2 and a 3 in its row, and a 4 and a 5 in its column.
test "a blank that has no candidates gives Fill notes nothing to do" {
  tab = open_tab("/")
  for row, digits in ["..23.", "4", "5"] { type_row(tab, row + 1, digits) }
  tab.click("Fill notes")
  expect shown_notes(tab, 1, 1) == "" and tab.is_disabled("Fill notes")
}

test "each height keeps its own place among a cell's notes" {
  size = each(4, 7)
  tab = open_tab("/?range={size}-trek-4")
  tab.resize(360, 640)
  tab.press("n")
  for height in 1..=size { tab.press("{height}") }
  (cell, places) = (tab.bounding_box(css(".cursor")), tab.bounding_boxes(css(".notes span")))
  for at, place in places {
    expect places.count(other => other.overlaps(place)) == 1
    expect cell.y <= place.y and place.y + place.height <= cell.y + cell.height
    expect tab.bounding_boxes(css(".notes span")) == places[at..]
    tab.press("{at + 1}")
  }

  expect places.size == size and note_count(tab) == 0
}
