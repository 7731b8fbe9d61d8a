import test_tabs { BrowserTab, css, open_tab }
import ./helpers { click_cell, clue, fresh_map, open_solved, shown_map, type_row }

with test_tabs

// Holds a key just long enough for it to repeat once.
fn hold(tab: BrowserTab, key: Str) {
  tab.key_down(key)
  tab.key_repeat(key)
  tab.key_up(key)
}

test "a slow press does just what a quick one does" {
  set_time_limit(2m)
  (slow, quick) = (open_tab("/"), open_tab("/", browser: "other"))
  focused = each("Row 1, column 1: blank", "Hint", "Notes", clue("left", 1))
  for tab in [slow, quick] { tab.focus(focused) }
  for key in ["enter", "2", "backspace", "n", "3", "4", "delete", "h", "h", "escape"] {
    hold(slow, key)
    quick.press(key)
    expect slow.screen() == quick.screen()
  }
}

test "a slow press selects a clue on the risen range" {
  tab = open_solved()
  tab.focus("Column 1 from the bottom: 2 camps, met")
  hold(tab, each("enter", "space"))
  expect tab.texts(css(".high-route text")) == ["1", "2"]
}

test "the arrows, undo and redo go on while they're held" {
  tab = open_tab("/")
  hold(tab, "down")
  expect tab.is_focused("Row 3, column 1: blank")
  type_row(tab, 1, "2.4")
  tab.key_down("ctrl")
  hold(tab, "z")
  expect shown_map(tab) == fresh_map
  tab.key_down("shift")
  hold(tab, "z")
  expect shown_map(tab) == "214.. ..... ..... ..5.. ....3"
}

test "after Back, the focus isn't left on one cell while numbers go into another" {
  tab = open_tab("/")
  for label in ["New range", "Set out"] { tab.click(label) }
  click_cell(tab, 3, 3)
  tab.back()
  expect tab.count(css(".cell:focus:not(.cursor)")) == 0
}

type Approach = arrow | click | tabbing | slipped_press | screen_reader | history

fn approach(tab: BrowserTab, way: Approach) {
  match way {
    :arrow => tab.press("down")
    :click => click_cell(tab, 2, 4)
    :tabbing => tab.press_in("New range", "tab")
    :slipped_press => tab.drag(css("#cell-2-1"), css("#cell-2-2"))
    :screen_reader => tab.focus(css("#cell-4-0"))
    :history => {
      tab.back()
      tab.forward()
    }
  }
}

test "a cell that has the focus has the cursor too, however they got there" {
  set_time_limit(2m)
  tab = open_tab("/")
  for label in ["New range", "Set out"] { tab.click(label) }
  for first in Approach.all {
    for second in Approach.all {
      for way in [first, second] { approach(tab, way) }
      expect tab.count(css(".cell:focus:not(.cursor)")) == 0
      expect second == :history or tab.is_focused(css(".cursor"))
    }
  }
}
