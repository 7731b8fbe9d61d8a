import test_tabs { css, open_tab }
import ../helpers {
  advice, clue, follow_a_hint, fresh_map, note_count, shown_map, shown_notes, solution, type_notes,
  type_row,
}

with test_tabs

// Row 4 needs four camps from the right, and has its 5 in the middle. The 5 can't be one of them,
// so the other heights have to climb: 4 3 5 2 1.
test "a hint says where to look, then why, and only writes the heights in when asked" {
  tab = open_tab("/")
  tab.click("Hint")
  expect tab.texts(css(".advice p")) == ["Look at row 4. You can work out 4 heights there."]
  expect tab.count(css(".hinted")) == 5 and tab.count(css("#cell-3-0.hinted")) == 1
  tab.click("Show me why")
  expect tab.texts(css(".advice p"))
    == ["Only one order fits row 4, its clues and the lines that cross it. From left to right:"]
  expect tab.texts(css(".orders span")) == ["4", "3", "5", "2", "1"]
  expect tab.texts(css(".agreed")) == ["4", "3", "2", "1"] and shown_map(tab) == fresh_map
  tab.click("Write it in")
  expect shown_map(tab) == ".1... ..... ..... 43521 ....3" and tab.count(css("#hint")) == 0
  tab.click("Undo")
  expect shown_map(tab) == fresh_map
}

// Column 1 ends in a 4 and has two camps from the top, so its 3, 2 and 1 come in that order. It has
// three from the bottom, so the 5 can go anywhere among them but first.
test "a hint shows every order that fits, and writes in only the height that they agree on" {
  tab = open_tab("/?range=5-expedition-5")
  tab.click(clue("top", 1))
  tab.click("Hint")
  expect tab.texts(css(".advice p")) == ["Look at column 1. You can work out 1 height there."]
  expect tab.count(css(".hinted")) == 5 and tab.count(css(".hinted[id$='-0']")) == 5
  expect tab.count(css(".rope")) == 0
  tab.click("Show me why")
  expect tab.texts(css(".orders span")).chunks(5).map(order => order.join(""))
    == ["32154", "32514", "35214"]
  expect tab.texts(css(".agreed")) == ["3", "3", "3"]
  tab.click("Write it in")
  expect shown_map(tab) == "3.... ..1.. ..... ..... 4...."
}

test "a hint points out a wrong height that breaks no clue yet" {
  tab = open_tab("/")
  type_row(tab, 3, "..2..")
  expect tab.count(css(".broken, .repeated")) == 0
  tab.press("h")
  expect tab.is_visible("The 2 in row 3, column 3 doesn’t belong there.")
  expect tab.count(css(".hinted")) == 1 and tab.count(css("#cell-2-2.hinted")) == 1
  tab.click("Take it out")
  expect shown_map(tab) == fresh_map
}

test "notes that leave out their cell's height are pointed out after any wrong entry" {
  tab = open_tab("/")
  type_notes(tab, 1, 1, "34")
  type_notes(tab, 2, 2, "24")
  type_row(tab, 5, "4")
  expect follow_a_hint(tab) == "The 4 in row 5, column 1 doesn’t belong there."
  tab.click("Hint")
  expect advice(tab) == "The notes in row 1, column 1 leave out its height."
  expect tab.count(css(".hinted")) == 1 and tab.count(css("#cell-0-0.hinted")) == 1
  tab.click("Clear them")
  expect note_count(tab) == 2 and shown_notes(tab, 2, 2) == "24" and shown_map(tab) == fresh_map
  tab.click("Undo")
  expect shown_notes(tab, 1, 1) == "3"
}

// Row 1 already has a 1, so that note isn't a candidate.
test "a blank with one candidate is pointed out before its height is named" {
  tab = open_tab("/")
  type_notes(tab, 1, 1, "12")
  tab.click("Hint")
  expect advice(tab) == "Look at row 1, column 1. It has only one candidate."
  expect tab.count(css(".hinted")) == 1 and tab.count(css(".marked")) == 0
  tab.click("Show me why")
  expect advice(tab) == "Only the 2 is left for row 1, column 1." and shown_map(tab) == fresh_map
  expect tab.texts(css("#cell-0-0 .marked")) == ["2"]
  tab.click("Write it in")
  expect shown_map(tab) == "21... ..... ..... ..5.. ....3" and note_count(tab) == 0
}

// Row 4 has a 5 already, and the notes keep it out of rows 2 and 5.
test "a height with one place in a line isn't named or placed until that's asked for" {
  tab = open_tab("/")
  type_notes(tab, 2, 2, "23")
  type_notes(tab, 5, 2, "24")
  tab.click("Hint")
  expect advice(tab) == "Look at column 2. One of its heights has only one place."
  expect tab.count(css(".hinted[id$='-1']")) == 5 and tab.count(css(".marked")) == 0
  tab.click("Show me why")
  expect advice(tab) == "The 5 has only one place in column 2."
  expect tab.is_visible("Row 3, column 2: blank, the hint marks 5") and note_count(tab) == 4
  tab.click("Write it in")
  expect shown_map(tab) == ".1... ..... .5... ..5.. ....3"
}

test "holding H a moment too long doesn't give the heights away" {
  tab = open_tab("/")
  tab.key_down("h")
  tab.key_repeat("h")
  tab.key_up("h")
  expect tab.texts(css(".advice p")) == ["Look at row 4. You can work out 4 heights there."]
}

test "a hint goes when the map changes, and the next one starts unexplained" {
  tab = open_tab("/")
  tab.click("Hint")
  tab.click("Hint")
  expect tab.is_visible("Write it in")
  type_row(tab, 1, "2")
  expect tab.count(css("#hint")) == 0
  tab.click("Hint")
  expect tab.is_visible("Show me why")
  tab.click("Undo")
  expect tab.count(css("#hint")) == 0
}

test "hints alone finish the map, even with notes switched on" {
  tab = open_tab("/")
  tab.click("Notes")
  for _ in 0..22 {
    if tab.is_visible("Summit!") { break }
    _ = follow_a_hint(tab)
  }

  tab.click("Map")
  expect shown_map(tab) == solution.join(" ")
}
