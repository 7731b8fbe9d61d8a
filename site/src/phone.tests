// On a phone, upright or on its side, a line, its clues and what's said about it are on the screen
// together.
import random
import test_tabs { css }
import ./helpers {
  advice, clue, expect_with_map, follow_a_hint, on_its_side, open_phone, store_after_hints,
  type_row, upright,
}

with test_tabs

test "every reason of the first hint at 7 × 7 shares the screen with the map" {
  tab = open_phone("7-trek-4", each(false, true))
  tab.click("Hint")
  expect advice(tab) == "Look at row 4 from the left. Its clue rules out 9 candidates."
  expect_with_map(tab, "#hint, .keypad, .toolbar")
  tab.click("Show me why")
  expect advice(tab)
    == "With the 2 in row 4, column 1, the team would make at least 4 camps. Its clue is 2."
  for _ in 0..9 {
    expect_with_map(tab, ".advice > p, .dismiss, .way, .steps > *")
    expect_with_map(tab, "#hint")
    tab.tap("Next reason")
  }
}

test "on its side, the screen has a reason with its row, and then a report with its column" {
  tab = open_phone("7-trek-4", each(false, true), screen: on_its_side)
  for label in ["Hint", "Show me why"] { tab.click(label) }
  expect advice(tab)
    == "With the 2 in row 4, column 1, the team would make at least 4 camps. Its clue is 2."
  expect_with_map(tab, ".advice > p, .dismiss, .way, .steps > *", screen: on_its_side)
  for label in ["Close the hint", clue("top", 1)] { tab.click(label) }
  expect tab.is_visible("Column 1 from the top")
  expect_with_map(tab, "#report", screen: on_its_side)
}

test "each of 57 hints shares the screen with the map, and the last one finishes it" {
  set_time_limit(5m)
  tab = open_phone("7-trek-4", true)
  for _ in 1..57 {
    for key in ["h", "h"] { tab.press(key) }
    expect_with_map(tab, "#hint")
    tab.press("enter")
  }

  _ = follow_a_hint(tab)
  expect tab.is_visible("Summit!")
}

test "the longest list of orders shares the screen with the map" {
  screen = each(upright, on_its_side)
  tab = open_phone("7-expedition-14", each(false, true), screen: screen)
  store_after_hints(tab, "7-expedition-14", 18)
  for label in ["Hint", "Show me why"] { tab.click(label) }
  expect tab.count(css(".orders li")) == 6
  expect_with_map(tab, ".advice > p, .orders, .follow", screen: screen)
}

test "a clue's report shares the screen with the map and the keypad, however it was selected" {
  tab = open_phone("7-trek-4", each(false, true))
  tab.click(clue("bottom", 7))
  expect_with_map(tab, "#report, .keypad, .toolbar")
  tab.reload()
  type_row(tab, 4, "2.4..67")
  expect tab.count(css(".report .bad")) == 1
  expect_with_map(tab, "#report, .keypad, .toolbar")
}

test "of a hint and a report, the one that was asked for last is next to the map" {
  tab = open_phone("7-trek-4", true)
  for label in ["Hint", clue("left", 4)] { tab.click(label) }
  expect_with_map(tab, "#report, .advice > p")
  for label in ["Show me why", clue("top", 1)] { tab.click(label) }
  expect_with_map(tab, "#report")
  tab.click("Next reason")
  expect_with_map(tab, "#hint")
}

test "a report shares the screen with the risen range" {
  screen = each(upright, on_its_side)
  tab = open_phone("7-trek-4", each(false, true), screen: screen)
  store_after_hints(tab, "7-trek-4", 57)
  tab.click("Column 7 from the bottom: 5 camps, met")
  expect_with_map(tab, "#report, .viewing", screen: screen)
}

test "whatever was last asked for shares the screen with the map, however the phone is held" {
  set_time_limit(5m)
  (seed, sideways) = each((1, on_its_side), (2, on_its_side), (3, (667, 375)), (4, (915, 412)))
  var rng = random.new(seed), screen = sideways
  tab = open_phone("7-trek-4", true, screen: screen)
  tab.set_storage_full(seed % 2 == 0)
  tab.press("f")
  for _ in 0..25 {
    asks = ["Hint", "Show me why", "Next reason", clue("left", 4), clue("bottom", 7)].filter(
      ask => tab.is_visible(ask)
    )
    if tab.is_visible(css(".follow")) and rng.below(3) == 0 {
      tab.click(css(".follow"))
      continue
    }

    tab.click(asks[rng.below(asks.size)])
    if rng.below(4) == 0 {
      screen = if screen == upright { sideways } else { upright }
      tab.resize(screen.0, screen.1)
    }

    card = if tab.is_visible(css("#report")) { "#report" } else { "#hint" }
    if tab.is_visible(css(card)) { expect_with_map(tab, "{card}, .unsaved", screen: screen) }
  }
}
