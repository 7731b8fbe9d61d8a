// A second tap makes no move with a button that the first one put under the finger.
import test_tabs { BrowserTab, css, wait }
import ./helpers { first_row, fresh_map, listed, open_phone, shown_map, type_row }

with test_tabs

data Spot { x: F64, y: F64 }

fn middle_of(tab: BrowserTab, target: Str) -> Spot {
  box = tab.bounding_box(target)
  Spot { x: box.x + box.width / 2.0, y: box.y + box.height / 2.0 }
}

// Taps or clicks a place on the screen, whatever is there.
fn tap_at(tab: BrowserTab, spot: Spot, has_touch: Bool) {
  (html, page) = (css("html"), tab.bounding_box(css("html")))
  if has_touch {
    tab.finger_down(html, spot.x - page.x, spot.y - page.y)
    tab.finger_up()
  } else {
    tab.point_at(html, spot.x - page.x, spot.y - page.y)
    tab.pointer_down()
    tab.pointer_up()
  }
}

fn tap_twice(tab: BrowserTab, target: Str, has_touch: Bool) {
  tab.hover(target)
  spot = middle_of(tab, target)
  tap_at(tab, spot, has_touch)
  wait(1s)
  tap_at(tab, spot, has_touch)
}

test "a second tap on Hint enters nothing, but a tap on a key elsewhere does at once" {
  has_touch = each(false, true)
  tab = open_phone("5-stroll-4", has_touch)
  tap_twice(tab, "Hint", has_touch)
  expect shown_map(tab) == fresh_map and listed(tab).is_empty()
  other = open_phone("5-stroll-4", has_touch)
  for label in ["Hint", "Height 2"] { tap_at(other, middle_of(other, label), has_touch) }
  expect shown_map(other) == "21... ..... ..... ..5.. ....3"
}

test "a second tap on a hint's × or in the logbook changes nothing, but one on Undo does" {
  has_touch = each(false, true)
  tab = open_phone("5-stroll-4", has_touch)
  type_row(tab, 1, "2.435")
  tab.click("Hint")
  tap_twice(tab, "Close the hint", has_touch)
  expect shown_map(tab) == first_row
  tab.visit("/?range=4-trek-1")
  for label in ["Fill notes", "New range"] { tab.click(label) }
  tap_twice(tab, css(".progress", text: "4 placed"), has_touch)
  expect shown_map(tab) == first_row
  wait(3s)
  type_row(tab, 2, "12")
  undo = middle_of(tab, "Undo")
  for _ in 0..2 { tap_at(tab, undo, has_touch) }
  expect shown_map(tab) == first_row
}

test "the spot makes no move for two seconds, though the finger wanders or taps elsewhere" {
  tab = open_phone("5-stroll-4", true)
  spot = middle_of(tab, "Hint")
  tap_at(tab, spot, true)
  for (right, down) in [(0.0, 0.0), (-12.0, -12.0), (12.0, 4.0)] {
    wait(600ms)
    tap_at(tab, Spot { x: spot.x + right, y: spot.y + down }, true)
    tab.tap(css("#cell-0-0"))
    expect shown_map(tab) == fresh_map
  }

  wait(200ms)
  tap_at(tab, spot, true)
  expect shown_map(tab) == "31... ..... ..... ..5.. ....3"
}

test "the keyboard works at once, even on the key that's under the finger" {
  tab = open_phone("5-stroll-4", true)
  tab.tap("Hint")
  if each(true, false) { tab.press("3") } else { tab.press_in("Height 3", "enter") }
  expect shown_map(tab) == "31... ..... ..... ..5.. ....3"
}

test "a key that the player scrolls to the spot of the last tap works at once" {
  tab = open_phone("5-stroll-4", false)
  spot = middle_of(tab, css("#cell-4-0"))
  tap_at(tab, spot, false)
  tab.scroll_by(css("#cell-4-0"), 0.0, middle_of(tab, "Height 2").y - spot.y)
  wait(500ms)
  tap_at(tab, spot, false)
  expect shown_map(tab) == ".1... ..... ..... ..5.. 2...3"
}
