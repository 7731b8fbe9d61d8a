import test_tabs { BrowserTab, css, open_tab }
import ../helpers {
  advice, clue, follow_a_hint, fresh_map, listed, note_count, shown_map, shown_notes, type_notes,
}

with test_tabs

fn shown_way(tab: BrowserTab) -> Text { tab.texts(css(".way .entry")).join("") }

test "a clue's hint says where to look, then marks its candidates and gives each a reason" {
  tab = open_tab("/")
  if each(false, true) { tab.click("Fill notes") }
  tab.click("Hint")
  expect advice(tab) == "Look at row 4 from the left. Its clue rules out 3 candidates."
  expect tab.count(css(".hinted[id^='cell-3-']")) == 5 and tab.count(css(".marked")) == 0
  expect tab.name_of(css(".asked")) == "Row 4 from the left: 2 camps"
  tab.click("Show me why")
  expect tab.texts(css("#cell-3-0 .ruled-out")) == ["1", "2"]
  expect tab.texts(css("#cell-3-1 .ruled-out")) == ["4"] and tab.count(css(".marked")) == 3
  for (height, column) in [(1, 1), (2, 1), (4, 2), (1, 1)] {
    expect advice(tab)
      == "With the {height} in row 4, column {column}, the team would make at least 3 camps. Its clue is 2."
    expect tab.texts(css("#cell-3-{column - 1} .current")) == ["{height}"]
    expect tab.count(css(".current")) == 1 and tab.texts(css(".spotlight")) == ["{height}"]
    expect tab.count(css(".way .tent")) == 3 and tab.count(css(".way .extra")) == 1
    expect height != 2 or ["23514", "23541", "24531"].any(way => way == shown_way(tab))
    tab.click("Next reason")
  }
}

test "only Rule them out changes anything, and it's one move" {
  tab = open_tab("/")
  for label in ["Hint", "Show me why", "Next reason"] { tab.click(label) }
  expect listed(tab) == [] and note_count(tab) == 0 and tab.is_disabled("Undo")
  tab.click("Rule them out")
  expect shown_notes(tab, 4, 1) == "34" and shown_notes(tab, 4, 2) == "23" and note_count(tab) == 4
  expect shown_map(tab) == fresh_map and listed(tab).size == 1 and tab.count(css(".marked")) == 0
  tab.click("Undo")
  expect note_count(tab) == 0 and tab.is_disabled("Undo")
}

test "the clue at the other end finds too few camps, and leaves one candidate in each blank" {
  tab = open_tab("/")
  for label in ["Hint", "Show me why", "Next reason", "Rule them out", "Hint"] { tab.click(label) }
  expect advice(tab) == "Look at row 4 from the right. Its clue rules out 7 candidates."
  tab.click("Show me why")
  expect advice(tab)
    == "With the 3 in row 4, column 1, the team could make at most 3 camps. Its clue is 4."
  expect tab.name_of(css(".way svg"))
    == "One way, from left to right: 3, 2, 5, 1 and 4. The team camps on 1, 2 and 3."
  expect shown_way(tab) == "32514" and tab.attribute(css(".way .post"), "cx") == "380"
  tab.click("Rule them out")
  expect [1, 2, 4, 5].map(column => shown_notes(tab, 4, column)) == ["4", "3", "2", "1"]
  expect follow_a_hint(tab) == "Only the 4 is left for row 4, column 1."
}

// Row 4 has its 5, so a note of 5 there is no candidate.
test "a note that's no candidate goes from a marked cell, and stays in any other" {
  tab = open_tab("/")
  for column in [1, 4] { type_notes(tab, 4, column, "12345") }
  _ = follow_a_hint(tab)
  expect shown_notes(tab, 4, 1) == "34" and shown_notes(tab, 4, 4) == "12345"
}

test "the keyboard steps through the reasons, and leaves the map's cursor where it is" {
  tab = open_tab("/")
  for key in ["h", "h", "right"] { tab.press(key) }
  expect tab.is_visible("2 of 3") and tab.attribute(css(".cursor"), "id") == "cell-0-0"
  for key in ["left", "left"] { tab.press(key) }
  expect tab.is_visible("3 of 3")
  tab.press_in("Previous reason", "enter")
  expect tab.is_visible("2 of 3") and tab.is_focused("Previous reason")
}

test "asking again keeps the reason that's showing, but a hint that was closed starts afresh" {
  tab = open_tab("/")
  for label in ["Hint", "Show me why", "Next reason", "Hint"] { tab.click(label) }
  expect tab.is_visible("2 of 3") and advice(tab).starts_with("With the 2 in row 4, column 1,")
  for label in ["Close the hint", "Hint"] { tab.click(label) }
  expect advice(tab) == "Look at row 4 from the left. Its clue rules out 3 candidates."
  expect tab.count(css(".marked")) == 0
  tab.click("Show me why")
  expect tab.is_visible("1 of 3") and listed(tab).is_empty()
}

test "a clue's report leaves the reason as it is, and goes when the next one is asked for" {
  tab = open_tab("/")
  for label in ["Hint", "Show me why", "Next reason", "Next reason", clue("left", 1)] {
    tab.click(label)
  }

  expect tab.is_visible("Row 1 from the left") and tab.is_visible("3 of 3")
  tab.press("escape")
  expect not tab.is_visible("Row 1 from the left") and tab.is_visible("3 of 3")
  for label in [clue("left", 1), "Next reason"] { tab.click(label) }
  expect not tab.is_visible("Row 1 from the left") and tab.is_visible("1 of 3")
}
