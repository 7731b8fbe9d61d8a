// What Set out and Another like this give the player. The steps are those of the plain model.
import test_tabs { BrowserTab, css, open_tab, wait }
import ./helpers { type_row }
import ./rules/grid { Line }
import ./rules/model { after_steps, steps_finish }

with test_tabs

// Returns the code in the address, once it's clear that the page shows that size and grade.
fn expect_range(tab: BrowserTab, size: Int, grade: Str) -> Text {
  [_, code] = tab.address().split('=').list() else panic("the address names no range")
  number = code.strip_prefix("{size}-{grade.lower_ascii()}-") else panic("{code} wasn't chosen")
  expect tab.texts(css(".range small")) == ["{size} × {size} {grade}, no. {number}"]
  expect tab.count(css(".cell")) == size * size
  code
}

fn set_out(tab: BrowserTab, size: Int, grade: Str) -> Text {
  for label in ["New range", "{size} × {size}", grade, "Set out"] { tab.click(label) }
  expect_range(tab, size, grade)
}

test "setting out 20 times gives ranges that need their grade's steps, and at least 15 different" {
  set_time_limit(2m)
  size = each(5..=7)
  (grade, easier_cap, own_cap) = each(("Trek", 3, 4), ("Expedition", 4, 6))
  tab = open_tab("/")
  var codes = Set<Text>()
  for _ in 0..20 {
    code = set_out(tab, size, grade)
    expect not steps_finish(code, easier_cap) and steps_finish(code, own_cap)
    codes.add(code)
  }

  expect codes.size >= 15
}

test "another like a finished Expedition is too hard for a Trek, stays, and is one Back away" {
  tab = open_tab("/?range=5-expedition-11")
  tab.set_reduced_motion(true)
  solution = after_steps("5-expedition-11", 6).entries
  for index in 0..5 {
    type_row(tab, index + 1, solution.along(Line { axis: :row, index }).map(it => "{it}").join(""))
  }

  tab.click("Another like this")
  code = expect_range(tab, 5, "Expedition")
  expect not steps_finish(code, 4) and not tab.is_visible("Summit!")
  wait(10s)
  expect expect_range(tab, 5, "Expedition") == code
  tab.back()
  expect tab.texts(css(".range small")) == ["5 × 5 Expedition, no. 11"]
  expect tab.address() == "/?range=5-expedition-11" and tab.is_visible("Summit!")
}

test "a 4 × 4 range or a Stroll opens at once" {
  tab = open_tab("/")
  for (size, grade) in [(4, "Trek"), (4, "Expedition"), (7, "Stroll")] {
    _ = set_out(tab, size, grade)
  }
}

test "a link still opens a range that's too easy to be drawn" {
  expect expect_range(open_tab("/?range=5-expedition-1"), 5, "Expedition") == "5-expedition-1"
}

test "New range promises a harder step from 5 × 5 up, by the size that's chosen there" {
  stroll = "Most of the clues, and a few heights to start from."
  tab = open_tab(each("/", "/?range=4-trek-1"))
  tab.click("New range")
  for size in [6, 5, 7] {
    tab.click("{size} × {size}")
    expect tab.texts(css(".grade small")) == [
      stroll,
      "About half of the clues, and a step too hard for a Stroll.",
      "Not one clue to spare, and a step too hard for a Trek.",
    ]

    tab.click("4 × 4")
    expect tab.texts(css(".grade small"))
      == [stroll, "About half of the clues, and longer steps.", "Not one clue to spare."]
  }
}
