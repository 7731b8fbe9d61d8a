import test_tabs { BrowserTab, css, open_tab }
import ../helpers {
  advice, clue, follow_a_hint, fresh_map, note_count, open_after_hints, shown_map, shown_notes,
  solution, type_notes, type_row,
}

with test_tabs

const first_hint = "Look at row 4 from the left. Its clue rules out 3 candidates."

test "a list of orders says where to look, then why, and only writes the heights in when asked" {
  tab = open_after_hints("6-expedition-26", 10)
  before = "..1..4 ..2... ..3... ..4... ..6... ..5..."
  tab.click("Hint")
  expect advice(tab) == "Look at row 1. You can work out 4 heights there."
  expect tab.count(css(".hinted")) == 6 and tab.count(css("#cell-0-0.hinted")) == 1
  tab.click("Show me why")
  expect advice(tab)
    == "Only one order fits row 1, its clues and the lines that cross it. From left to right:"
  expect tab.texts(css(".orders span")) == ["6", "5", "1", "2", "3", "4"]
  expect tab.texts(css(".agreed")) == ["6", "5", "2", "3"] and shown_map(tab, size: 6) == before
  tab.click("Write it in")
  expect shown_map(tab, size: 6) == "651234" + before[6..] and tab.count(css("#hint")) == 0
  tab.click("Undo")
  expect shown_map(tab, size: 6) == before
}

test "a hint shows every order that fits, and writes in only the height that they agree on" {
  tab = open_after_hints("5-expedition-14", 14)
  tab.click(clue("top", 3))
  tab.click("Hint")
  expect advice(tab) == "Look at column 3. You can work out 1 height there."
  expect tab.count(css(".hinted")) == 5 and tab.count(css(".hinted[id$='-2']")) == 5
  expect tab.count(css(".rope")) == 0
  tab.click("Show me why")
  expect shown_orders(tab) == ["23154", "24135", "24153", "25134"]
  expect tab.texts(css(".agreed")) == ["1", "1", "1", "1"]
  tab.click("Write it in")
  expect shown_map(tab) == "5.21. ....1 ..1.5 ..... ....2"
}

fn shown_orders(tab: BrowserTab) -> List<Text> {
  tab.texts(css(".orders span")).chunks(5).map(order => order.join(""))
}

test "a hint points out a wrong height that breaks no clue yet" {
  tab = open_tab("/")
  type_row(tab, 3, "..2..")
  expect tab.count(css(".broken, .repeated")) == 0
  tab.press("h")
  expect tab.is_visible("The 2 in row 3, column 3 doesn’t belong there.")
  expect tab.count(css(".hinted")) == 1 and tab.count(css("#cell-2-2.hinted")) == 1
  tab.click("Take it out")
  expect shown_map(tab) == fresh_map
}

test "notes that leave out their cell's height are pointed out after any wrong entry" {
  tab = open_tab("/")
  type_notes(tab, 1, 1, "34")
  type_notes(tab, 2, 2, "24")
  type_row(tab, 5, "4")
  expect follow_a_hint(tab) == "The 4 in row 5, column 1 doesn’t belong there."
  tab.click("Hint")
  expect advice(tab) == "The notes in row 1, column 1 leave out its height."
  expect tab.count(css(".hinted")) == 1 and tab.count(css("#cell-0-0.hinted")) == 1
  tab.click("Clear them")
  expect note_count(tab) == 2 and shown_notes(tab, 2, 2) == "24" and shown_map(tab) == fresh_map
  tab.click("Undo")
  expect shown_notes(tab, 1, 1) == "3"
}

// Row 1 already has a 1, so that note isn't a candidate.
test "a blank with one candidate is pointed out before its height is named" {
  tab = open_tab("/")
  type_notes(tab, 1, 1, "12")
  tab.click("Hint")
  expect advice(tab) == "Look at row 1, column 1. It has only one candidate."
  expect tab.count(css(".hinted")) == 1 and tab.count(css(".marked")) == 0
  tab.click("Show me why")
  expect advice(tab) == "Only the 2 is left for row 1, column 1." and shown_map(tab) == fresh_map
  expect tab.texts(css("#cell-0-0 .marked")) == ["2"]
  tab.click("Write it in")
  expect shown_map(tab) == "21... ..... ..... ..5.. ....3" and note_count(tab) == 0
}

// Row 4 has a 5 already, and the notes keep it out of rows 2 and 5.
test "a height with one place in a line isn't named or placed until that's asked for" {
  tab = open_tab("/")
  type_notes(tab, 2, 2, "23")
  type_notes(tab, 5, 2, "24")
  tab.click("Hint")
  expect advice(tab) == "Look at column 2. One of its heights has only one place."
  expect tab.count(css(".hinted[id$='-1']")) == 5 and tab.count(css(".marked")) == 0
  tab.click("Show me why")
  expect advice(tab) == "The 5 has only one place in column 2."
  expect tab.is_visible("Row 3, column 2: blank, the hint marks 5") and note_count(tab) == 4
  tab.click("Write it in")
  expect shown_map(tab) == ".1... ..... .5... ..5.. ....3"
}

test "holding H a moment too long doesn't give the heights away" {
  tab = open_tab("/")
  tab.key_down("h")
  tab.key_repeat("h")
  tab.key_up("h")
  expect advice(tab) == first_hint
}

test "a hint goes when the map changes, and the next one starts unexplained" {
  tab = open_tab("/")
  tab.click("Hint")
  tab.click("Hint")
  expect tab.is_visible("Rule them out")
  type_row(tab, 1, "2")
  expect tab.count(css("#hint")) == 0
  tab.click("Hint")
  expect tab.is_visible("Show me why")
  tab.click("Undo")
  expect tab.count(css("#hint")) == 0
}

test "once a wrong entry and wrong notes are gone, the hints start as on a fresh map" {
  tab = open_tab("/")
  type_notes(tab, 1, 1, "34")
  type_row(tab, 5, "4")
  for label in ["Hint", "Take it out", "Hint", "Clear them", "Hint"] { tab.click(label) }
  expect advice(tab) == first_hint
}

test "hints alone finish the map, even with notes switched on" {
  set_time_limit(2m)
  tab = open_tab("/")
  tab.set_reduced_motion(true)
  tab.click("Notes")
  for _ in 1..13 { _ = follow_a_hint(tab) }
  expect tab.count(css("#cell-1-1 .height")) == 0
  expect follow_a_hint(tab) == "The 2 has only one place in column 2."
  expect tab.texts(css("#cell-1-1 .height")) == ["2"]
  for _ in 14..=29 { _ = follow_a_hint(tab) }
  tab.click("Map")
  expect shown_map(tab) == solution.join(" ")
}

test "a Trek needs a list of orders only once, when no clue rules anything out" {
  set_time_limit(2m)
  tab = open_tab("/?range=5-trek-4")
  for _ in 1..23 { expect not follow_a_hint(tab).contains("order") }
  for label in ["Hint", "Show me why"] { tab.click(label) }
  expect advice(tab)
    == "Only 2 orders fit row 4, its clues and the lines that cross it, and they agree on the 3 and 1. From left to right:"
  expect shown_orders(tab) == ["32415", "35412"]
  tab.click("Write it in")
  for _ in 24..=34 { expect not follow_a_hint(tab).contains("order") }
  expect tab.is_visible("Summit!")
}
