import test_tabs { BrowserTab, css, open_tab }
import ../helpers { clue, type_row }

with test_tabs

fn report(tab: BrowserTab) -> Text { tab.texts(css(".report")).join("") }

// Where a rope's tents stand in the side view. In a line of five, the peaks are at x = 73.6, 136.8,
// 200, 263.2 and 326.4, and a tent on height h is at y = 181 - 28h.
fn tents(tab: BrowserTab, rope: Str) -> List<Text> {
  List.filled_by(tab.count(css(".{rope}-rope .tent")), i => {
    transform =
      tab.attribute(css(".{rope}-rope .leg:nth-child({i + 1}) .tent"), "transform") else ""
    transform.cut(')').0.replace("translate(", "")
  })
}

test "the example's picture shows the chains that its words describe" {
  tab = open_tab("/")
  expect tab.texts(css(".entry")) == ["4", "1", "2", "5", "3"]
  expect tab.texts(css(".post-clue")) == ["3", "2"]
  expect best_chain(example).size == 3 and best_chain(example.reversed()).size == 2
  expect tents(tab, "plain") == ["136.8 153.0", "200.0 125.0", "263.2 41.0"]
  expect tents(tab, "rival") == ["326.4 97.0", "73.6 69.0"]
}

test "the side view keeps the map's order, and the team comes from its own side" {
  tab = open_tab("/")
  tab.click(clue("right", 3))
  expect report(tab) == "0 of 3 camps so far. There’s nowhere to camp until this line has a height."
  type_row(tab, 3, "3..42")
  expect tab.is_visible("Row 3 from the right")
  expect tab.texts(css(".entry")) == ["3", "?", "?", "4", "2"]
  expect tents(tab, "plain") == ["326.4 125.0", "263.2 69.0"]
  expect report(tab) == "2 of 3 camps so far. A best chain through these entries camps on 2 and 4."
  expect tab.count(css(".tally .tent")) == 3 and tab.count(css(".tally .made")) == 2
  type_row(tab, 3, ".51..")
  expect report(tab) == "Just right. The team can camp on 2, 4 and 5, and no chain is longer."
  tab.click("Deselect the clue")
  expect tab.is_visible("A clue counts camps")
}

test "README.md's example runs as shown" {
  tab = open_tab("/")
  type_row(tab, 1, "2.435")
  expect tab.count(css(".clue.met")) == 1 and tab.is_visible("Row 1 from the left: 3 camps, met")
  tab.click(clue("left", 1))
  expect report(tab) == "Just right. The team can camp on 2, 4 and 5, and no chain is longer."
  expect tab.count(css(".rope .camp")) == 3
}

test "a chain that's too long is spelled out" {
  tab = open_tab("/")
  type_row(tab, 5, "12")
  expect report(tab) == "1 camp too many. The clue is 2, but the team can camp on 1, 2 and 3."
  expect tab.count(css(".tally .extra")) == 1 and tab.count(css(".plain-rope .extra")) == 1
}

test "a shortfall shows the best that the blanks could do" {
  tab = open_tab("/")
  type_row(tab, 4, "1...4")
  tab.press("escape")
  tab.click(clue("right", 4))
  expect report(tab)
    == "2 camps short. The clue is 4, but however the blanks are filled, the team can make only 2."
  expect tab.texts(css(".entry")) == ["1", "(3)", "5", "(2)", "4"]
  expect tents(tab, "imagined").size == 2 and tab.count(css(".tally .missing")) == 2
  type_row(tab, 4, ".3.2.")
  expect report(tab)
    == "2 camps short. The clue is 4, but the best that the team can do is to camp on 4 and 5."
  expect tents(tab, "imagined").is_empty()
}

test "a chain that's two camps too long says so" {
  tab = open_tab("/")
  type_row(tab, 4, "12.34")
  tab.press("escape")
  tab.click(clue("left", 4))
  expect report(tab) == "2 camps too many. The clue is 2, but the team can camp on 1, 2, 3 and 4."
  expect tab.texts(css(".report .bad")) == ["2 camps too many."]
}

// From the bottom, column 5 begins 3, 4. That's two camps so far, and the 5 could make a third.
test "a shortfall counts the camps that the blanks could still add" {
  tab = open_tab("/")
  type_row(tab, 4, "....4")
  tab.press("escape")
  tab.click(clue("bottom", 5))
  expect report(tab)
    == "1 camp short. The clue is 4, but however the blanks are filled, the team can make only 3."
  expect tents(tab, "plain").size == 2 and tents(tab, "imagined").size == 3
}

test "a full line that repeats a height isn't ticked, even if its count is right" {
  tab = open_tab("/")
  type_row(tab, 1, "1.255")
  tab.click(clue("left", 1))
  expect report(tab)
    == "3 of 3 camps so far. The team can camp on 1, 2 and 5, but this line repeats a height."
  expect tab.count(css(".clue.met")) == 0
}

test "each mountain stands over its own number, at its own height" {
  tab = open_tab("/")
  type_row(tab, 3, "3..42")
  tab.click(clue("right", 3))
  peaks = tab.bounding_boxes(css(".mountain .outline")).sorted_by(box => box.x + box.width / 2.0)
  numbers = tab.bounding_boxes(css(".entry:not(.unknown)"))
  expect peaks.size == 3
  for i, height in [3.0, 4.0, 2.0] {
    expect (peaks[i].x + peaks[i].width / 2.0).is_near(numbers[i].x + numbers[i].width / 2.0, 1.5)
    expect peaks[i].height.is_near(28.0 * height, 3.0)
  }
}
