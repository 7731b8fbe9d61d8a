import test_tabs { BrowserTab, css, open_tab }
import ../helpers { click_cell, clue, type_row }

with test_tabs

// The rows and columns, counting from 1, of the cells that the rope's rings are drawn on.
fn ringed(tab: BrowserTab) -> List<(Int, Int)> {
  List.filled_by(tab.count(css(".rope .camp")), i => {
    ring = css(".rope .leg:nth-child({i + 1}) .camp")
    (cell_at(tab.attribute(ring, "cy")), cell_at(tab.attribute(ring, "cx")))
  })
}

fn cell_at(coordinate: Text?) -> Int {
  (coordinate?.to_int() else panic("no coordinate")) / 100 + 1
}

test "a selected clue draws a best chain from its own end, which follows the entries" {
  tab = open_tab("/")
  tab.click(clue("right", 4))
  expect ringed(tab) == [(4, 3)]
  type_row(tab, 4, "43.21")
  expect ringed(tab) == [(4, 5), (4, 4), (4, 2), (4, 1)]
  tab.click(clue("left", 4))
  expect ringed(tab) == [(4, 1), (4, 3)]
  tab.click(clue("bottom", 5))
  expect ringed(tab) == [(5, 5)]
  tab.click(clue("top", 5))
  expect ringed(tab) == [(4, 5), (5, 5)]
  expect tab.count(css(".on-route")) == 5
}

test "a second click or Escape lets a clue go" {
  tab = open_tab("/")
  tab.click(clue("left", 1))
  expect tab.attribute(clue("left", 1), "aria-pressed") == "true" and ringed(tab) == [(1, 2)]
  tab.click(clue("left", 1))
  expect ringed(tab) == []
  tab.click(clue("left", 1))
  tab.press("escape")
  expect tab.attribute(clue("left", 1), "aria-pressed") == "false" and ringed(tab) == []
}

test "a clue is only ticked once its line is full" {
  tab = open_tab("/")
  type_row(tab, 1, "2.4.5")
  expect tab.count(css(".clue.met")) == 0
  type_row(tab, 1, "...3.")
  expect tab.count(css(".clue.met")) == 1 and tab.is_visible("Row 1 from the left: 3 camps, met")
}

test "an entry that makes a chain too long shows it, with the extra camp marked" {
  tab = open_tab("/")
  type_row(tab, 5, "12")
  expect tab.is_visible("Row 5 from the left: 2 camps, 1 too many")
  expect ringed(tab) == [(5, 1), (5, 2), (5, 5)]
  expect tab.attribute(css(".leg.extra .camp"), "cx") == "450"
  expect tab.texts(css(".clue[data-side=left] .flag")) == ["+1"]
  click_cell(tab, 5, 1)
  tab.press("5")
  expect tab.count(css(".leg.extra")) == 0 and tab.count(css(".clue[data-side=left] .flag")) == 0
}

test "a clue that's out of reach shows its shortfall before the line is full" {
  tab = open_tab("/")
  type_row(tab, 4, "1...4")
  expect tab.is_visible("Row 4 from the right: 4 camps, 2 short")
  expect tab.texts(css(".clue[data-side=right] .flag")) == ["−2"]
}

test "a shortfall still shows when its line repeats a height too" {
  tab = open_tab("/")
  type_row(tab, 4, "1..44")
  expect tab.attribute(clue("right", 4), "aria-label") == "Row 4 from the right: 4 camps, 2 short"
}

test "the rope runs from the clue to each camp in turn, over the peaks that it skips" {
  tab = open_tab("/")
  type_row(tab, 1, "2.435")
  tab.click(clue("left", 1))
  expect ringed(tab) == [(1, 1), (1, 3), (1, 5)]
  pitches =
    [1, 2, 3].map(leg => tab.attribute(css(".rope .leg:nth-child({leg}) .pitch"), "d") else "")
  expect pitches
    == ["M -30 29 C -8 2 8 2 30 29", "M 70 29 C 92 2 208 2 230 29", "M 270 29 C 292 2 408 2 430 29"]
}

test "a rope from the bottom goes up its own column, and marks just that column" {
  tab = open_tab("/")
  tab.click(clue("bottom", 5))
  expect tab.attribute(css(".rope .pitch"), "d") == "M 429 530 C 402 508 402 492 429 470"
  expect tab.count(css(".on-route")) == 5 and tab.count(css(".on-route[id$='-4']")) == 5
  tab.click(clue("right", 2))
  expect tab.count(css(".on-route")) == 5 and tab.count(css(".on-route[id^='cell-1-']")) == 5
}

test "a broken clue takes the selection only from a clue that isn't broken by the same cell" {
  tab = open_tab("/")
  tab.click(clue("bottom", 5))

  // This leaves both the row and the column short.
  type_row(tab, 4, "....4")
  expect tab.count(css(".broken")) == 2
    and tab.attribute(clue("bottom", 5), "aria-pressed") == "true"
  tab.click(clue("left", 1))
  type_row(tab, 1, "2")
  expect tab.attribute(clue("left", 1), "aria-pressed") == "true"
}
