import test_tabs { css, open_tab }
import ./helpers { click_cell, clue, fresh_map, shown_map, type_row }

with test_tabs

test "the page opens on a puzzle, with each clue at its own end of its line" {
  tab = open_tab("/")
  expect shown_map(tab) == fresh_map
  expect tab.texts(css(".clue[data-side=left] .camps")) == ["3", "2", "2"]
  expect tab.texts(css(".clue[data-side=right] .camps")) == ["2", "3", "4"]
  expect tab.texts(css(".clue[data-side=top] .camps")) == ["4", "4", "2", "2", "2"]
  expect tab.texts(css(".clue[data-side=bottom] .camps")) == ["2", "3", "4", "4"]
}

test "cells are laid out in reading order, and each clue is beside its own line's end" {
  tab = open_tab("/")
  corner = tab.bounding_box(css("#cell-0-0"))
  places = [
    (css("#cell-1-3"), 1.0, 3.0),
    (clue("left", 4), 3.0, -1.0),
    (clue("right", 2), 1.0, 5.0),
    (clue("top", 2), -1.0, 1.0),
    (clue("bottom", 4), 5.0, 3.0),
  ]

  for (target, down, across) in places {
    box = tab.bounding_box(target)
    expect box.x.is_near(corner.x + across * corner.width, 1.0)
    expect box.y.is_near(corner.y + down * corner.height, 1.0)
  }
}

test "heights go in by the keypad or the keyboard, and come out again" {
  tab = open_tab("/")
  click_cell(tab, 2, 3)
  tab.click("Height 4")
  tab.press("down")
  tab.press("left")
  tab.press("2")
  expect shown_map(tab) == ".1... ..4.. .2... ..5.. ....3"
  expect tab.is_focused("Row 3, column 2: 2")
  expect tab.count(css("#cell-1-2 path")) == 4
  tab.press("backspace")
  click_cell(tab, 2, 3)
  tab.click("Erase")
  expect shown_map(tab) == fresh_map
}

test "a given height stays, a height that's too big is ignored, and the cursor stops at the edge" {
  tab = open_tab("/")
  click_cell(tab, 1, 2)
  expect tab.is_disabled("Height 3") and tab.is_disabled("Erase")
  for key in ["3", "delete", "up", "left", "left", "6", "x"] { tab.press(key) }
  expect shown_map(tab) == fresh_map
  expect tab.is_focused("Row 1, column 1: blank")
}

test "both copies of a repeated height are marked" {
  tab = open_tab("/")
  type_row(tab, 1, "2.5")
  expect tab.count(css(".repeated")) == 2
  expect tab.is_visible("Row 1, column 3: 5, repeated")
  expect tab.is_visible("Row 4, column 3: 5, given, repeated")
}

test "notes are pencilled in and out, and an entry rubs out those that it rules out" {
  tab = open_tab("/")
  tab.click("Notes")
  for height in [4, 2, 3, 4] { tab.click("Note {height}") }
  expect tab.texts(css("#cell-0-0 .notes span")) == ["2", "3"] and shown_map(tab) == fresh_map
  tab.press("n")
  type_row(tab, 1, "...3.")
  expect tab.is_visible("Row 1, column 1: blank, notes 2")
  tab.press("n")
  expect tab.is_disabled("Note 2")
  tab.click("Undo")
  expect tab.is_visible("Row 1, column 1: blank, notes 2 and 3")
}

test "undo and redo go a move at a time, and skip presses that did nothing" {
  tab = open_tab("/")
  expect tab.is_disabled("Undo") and tab.is_disabled("Redo") and tab.is_disabled("Start over")
  type_row(tab, 1, "254")
  tab.press("4")
  tab.press("ctrl+z")
  expect shown_map(tab) == "21... ..... ..... ..5.. ....3"
  tab.click("Undo")
  expect shown_map(tab) == fresh_map and tab.is_disabled("Undo")
  tab.press("ctrl+shift+z")
  expect shown_map(tab) == "21... ..... ..... ..5.. ....3" and tab.is_enabled("Redo")
  type_row(tab, 2, "1")
  expect tab.is_disabled("Redo")
}

test "the largest range and its buttons fit a small phone" {
  tab = open_tab("/?range=7-stroll-1")
  tab.resize(360, 640)
  expect not tab.overflows_horizontally(css("html"))
  expect tab.bounding_box(css("#cell-0-0")).width >= 36.0
  keypad = tab.bounding_box(css(".keypad"))
  expect keypad.y + keypad.height <= 640.0
  tab.click("Hint")
  card = tab.bounding_box(css("#hint"))
  expect card.y + card.height <= 641.0
}

test "in a narrow window, the map and its tools stay clear of the card beside them" {
  tab = open_tab("/")
  for width in [896, 1024, 1088] {
    tab.resize(width, 640)
    card = tab.bounding_box(css(".guide"))
    for box in tab.bounding_boxes(css(".stage, .toolbar button")) {
      expect box.x + box.width < card.x
    }
  }
}

test "no clicking or typing makes the page panic" {
  set_time_limit(120s)
  open_tab("/").run_random_steps(60)
}
