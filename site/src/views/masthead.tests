import test_tabs { css, open_tab, role }
import ../helpers { clue, follow_a_hint, fresh_map, note_count, shown_map, type_row }

with test_tabs

test "a new range has the size and grade that were chosen, and Back returns to the old one" {
  tab = open_tab("/")
  type_row(tab, 5, "54.1.")
  tab.click("Hint")
  tab.click(clue("bottom", 5))
  for label in ["New range", "4 × 4", "Trek", "Set out"] { tab.click(label) }
  expect tab.address().starts_with("/?range=4-trek-") and tab.has_text(css(".range"), "4 × 4 Trek")
  expect tab.count(css(".cell")) == 16 and tab.count(css(".cursor")) == 1
  expect tab.count(css("#hint, .rope, dialog")) == 0 and tab.is_disabled("Undo")
  tab.back()
  expect shown_map(tab) == ".1... ..... ..... ..5.. 54.13"
}

test "each new range is a different one, and starts with notes off" {
  tab = open_tab("/")
  var addresses = Set<Text>()
  for _ in 0..3 {
    for label in ["Notes", "New range", "Set out"] { tab.click(label) }
    expect tab.attribute("Notes", "aria-pressed") == "false"
    addresses.add(tab.address())
  }

  expect addresses.size == 3
}

test "the map takes no keys while the dialog is open, and Cancel changes nothing" {
  tab = open_tab("/")
  for label in ["New range", "7 × 7"] { tab.click(label) }
  tab.press("2")
  tab.click("Cancel")
  expect shown_map(tab) == fresh_map and tab.address() == "/"
  tab.click("New range")
  expect tab.attribute("5 × 5", "aria-pressed") == "true" and tab.count(css(".logbook")) == 0
}

test "the logbook lists the ranges that were played, newest first, and opens them" {
  tab = open_tab("/")
  type_row(tab, 1, "2.43")
  tab.visit("/?range=4-stroll-1")
  type_row(tab, 1, "1")
  tab.click("New range")
  expect tab.texts(css(".logbook small")) == ["4 × 4 Stroll, no. 1", "5 × 5 Stroll, no. 4"]
  expect tab.texts(css(".progress")) == ["1 placed", "3 placed"]
  tab.click(css(".logbook li:last-child button"))
  expect shown_map(tab) == "2143. ..... ..... ..5.. ....3" and not tab.is_visible(role(:dialog))
}

test "a copied link gives a friend the same range, with none of the entries" {
  tab = open_tab("/")
  type_row(tab, 1, "2")
  tab.click("Copy a link to this range")
  expect tab.is_visible("Link copied. It opens this range without your entries.")
  expect (tab.copied() else "").ends_with("/?range=5-stroll-4")
  expect shown_map(open_tab("/?range=5-stroll-4", browser: "friend")) == fresh_map
  tab.visit("/?range=6-expedition-99999")
  tab.click("Copy a link to this range")
  expect (tab.copied() else "").ends_with("/?range=6-expedition-99999")
}

test "the largest, hardest range is set and played" {
  tab = open_tab("/")
  for label in ["New range", "7 × 7", "Expedition"] { tab.click(label) }
  expect tab.is_checked("Expedition")
  tab.click("Set out")
  expect tab.count(css(".cell")) == 49 and tab.is_visible("Height 7")
  for label in ["Hint", "Show me why", "Rule them out"] { tab.click(label) }
  expect note_count(tab) > 0
  while tab.count(css(".cell:not(.given) .height")) == 0 { _ = follow_a_hint(tab) }
}

test "the help is about the size that's being played, and closing it keeps the selected clue" {
  tab = open_tab("/")
  tab.click(clue("left", 1))
  tab.click("How to play")
  expect tab.is_visible("A clue of 5 climbs all the way, and a clue of 1 only goes down.")
  tab.press("escape")
  expect not tab.is_visible(role(:dialog)) and tab.is_visible("Row 1 from the left")
}

test "the help explains candidates, Fill notes and its key, and the six kinds of hint" {
  tab = open_tab("/")
  tab.click("How to play")
  expect tab.texts(css("dialog i")) == ["candidates", "way"] and tab.count(css("dialog ol li")) == 6
  expect tab.texts(css("dialog b")) == ["Fill notes", "Show me why", "Rule them out"]
  expect tab.has_text(css(".shortcuts"), "Fill notes")
}
