// A second tap makes no move with a button that the first one put under the finger.
import random { Rng }
import test_tabs { BoundingBox, BrowserTab, css, wait }
import ./helpers {
  clue, first_row, fresh_map, listed, on_its_side, open_phone, open_solved, shown_map, type_row,
  upright,
}
import ./storage_helpers { stored_text }

with test_tabs

fn middle_of(tab: BrowserTab, target: Str) -> ScreenPoint {
  box = tab.bounding_box(target)
  ScreenPoint { x: box.x + box.width / 2.0, y: box.y + box.height / 2.0 }
}

// Taps or clicks a place on the screen, whatever is there.
fn tap_at(tab: BrowserTab, spot: ScreenPoint, has_touch: Bool) {
  top = if tab.is_visible(css("dialog")) { css("dialog") } else { css("html") }
  box = tab.bounding_box(top)
  if has_touch {
    tab.finger_down(top, spot.x - box.x, spot.y - box.y)
    tab.finger_up()
  } else {
    tab.point_at(top, spot.x - box.x, spot.y - box.y)
    tab.pointer_down()
    tab.pointer_up()
  }
}

fn tap_twice(tab: BrowserTab, target: Str, has_touch: Bool) {
  tab.hover(target)
  spot = middle_of(tab, target)
  tap_at(tab, spot, has_touch)
  wait(1s)
  tap_at(tab, spot, has_touch)
}

test "a second tap on Hint enters nothing, but a tap on a key elsewhere does at once" {
  has_touch = each(false, true)
  tab = open_phone("5-stroll-4", has_touch)
  tap_twice(tab, "Hint", has_touch)
  expect shown_map(tab) == fresh_map and listed(tab).is_empty()
  other = open_phone("5-stroll-4", has_touch)
  for label in ["Hint", "Height 2"] { tap_at(other, middle_of(other, label), has_touch) }
  expect shown_map(other) == "21... ..... ..... ..5.. ....3"
}

test "a second tap on a hint's × or in the logbook changes nothing, but one on Undo does" {
  has_touch = each(false, true)
  tab = open_phone("5-stroll-4", has_touch)
  type_row(tab, 1, "2.435")
  tab.click("Hint")
  tap_twice(tab, "Close the hint", has_touch)
  expect shown_map(tab) == first_row
  tab.visit("/?range=4-trek-1")
  for label in ["Fill notes", "New range"] { tab.click(label) }
  tap_twice(tab, css(".progress", text: "4 placed"), has_touch)
  expect shown_map(tab) == first_row
  wait(3s)
  type_row(tab, 2, "12")
  undo = middle_of(tab, "Undo")
  for _ in 0..2 { tap_at(tab, undo, has_touch) }
  expect shown_map(tab) == first_row
}

test "the spot makes no move for two seconds, though the finger wanders or taps elsewhere" {
  tab = open_phone("5-stroll-4", true)
  spot = middle_of(tab, "Hint")
  tap_at(tab, spot, true)
  for (right, down) in [(0.0, 0.0), (-12.0, -12.0), (12.0, 4.0)] {
    wait(600ms)
    tap_at(tab, ScreenPoint { x: spot.x + right, y: spot.y + down }, true)
    tab.tap(css("#cell-0-0"))
    expect shown_map(tab) == fresh_map
  }

  wait(200ms)
  tap_at(tab, spot, true)
  expect shown_map(tab) == "31... ..... ..... ..5.. ....3"
}

test "the keyboard works at once, even on the key that's under the finger" {
  tab = open_phone("5-stroll-4", true)
  tab.tap("Hint")
  if each(true, false) { tab.press("3") } else { tab.press_in("Height 3", "enter") }
  expect shown_map(tab) == "31... ..... ..... ..5.. ....3"
}

test "a key that the player scrolls to the spot of the last tap works at once" {
  tab = open_phone("5-stroll-4", false)
  spot = middle_of(tab, css("#cell-4-0"))
  tap_at(tab, spot, false)
  tab.scroll_by(css("#cell-4-0"), 0.0, middle_of(tab, "Height 2").y - spot.y)
  wait(500ms)
  tap_at(tab, spot, false)
  expect shown_map(tab) == ".1... ..... ..... ..5.. 2...3"
}

// The taps are on the 4, the 5, the 4 and Undo, near where those meet.
test "buttons that haven't moved work at once, however close together they're tapped" {
  has_touch = each(false, true)
  tab = open_phone("5-stroll-4", has_touch)
  four = tab.bounding_box(css(".key", text: "4"))
  (x, y) = (four.x + four.width - 8.0, four.y + four.height - 5.0)
  for (right, down, height) in [
    (0.0, 0.0, "4"), (20.0, 0.0, "5"), (0.0, 0.0, "4"), (-8.0, 20.0, "5"),
  ] {
    tap_at(tab, ScreenPoint { x: x + right, y: y + down }, has_touch)
    expect shown_map(tab).starts_with(height)
  }
}

test "a second click beside a dialog doesn't climb the range again" {
  tab = open_solved()
  spot = middle_of(tab, "Climb it again")
  tab.click("New range")
  for _ in 0..3 {
    expect tab.is_visible("Summit!")
    tap_at(tab, spot, false)
    wait(1s)
  }

  expect shown_map(tab) == fresh_map
}

test "a second tap on a toast's button doesn't start over" {
  tab = open_phone("5-stroll-4", true)
  type_row(tab, 1, "2.435")
  tab.tap("Copy a link to this range")
  wait(2s)
  spot = middle_of(tab, "Dismiss")
  expect button_at(tab, spot) is not none
  tap_twice(tab, "Dismiss", true)
  expect shown_map(tab) == first_row
}

// Which of the keys and tools is at a spot, if no dialog covers it.
fn button_at(tab: BrowserTab, spot: ScreenPoint) -> Int? {
  if tab.is_visible(css("dialog")) { return none }
  point = BoundingBox { x: spot.x, y: spot.y, width: 0.1, height: 0.1 }
  tab.bounding_boxes(css(".keypad button, .toolbar button")).find_where(box => box.overlaps(point))
}

// Gives a spot on something that opens or closes a card or a dialog, or that enters a height.
fn choose_spot(tab: BrowserTab, edit rng: Rng) -> ScreenPoint {
  is_in_dialog = tab.is_visible(css("dialog"))
  if is_in_dialog and rng.below(4) == 0 {
    box = tab.bounding_box(css("dialog"))
    return ScreenPoint { x: box.x + box.width + 4.0, y: box.y + box.height * rng.float() }
  }

  targets: List<Text> = if is_in_dialog {
    ["Cancel", "Got it", css(".logbook button")]
  } else {
    ["Hint", "Show me why", "Close the hint", css(".follow"), clue("left", 4), "Deselect the clue"]
      + ["Height 5", "New range", "How to play"]
  }

  shown = targets.filter(target => tab.is_visible(target))
  target = shown[rng.below(shown.size)]
  tab.hover(target)
  box = tab.bounding_box(target)
  ScreenPoint { x: box.x + box.width * (0.2 + 0.6 * rng.float()), y: box.y + box.height / 2.0 }
}

test "wherever a tap puts a key or a tool under the finger, a second tap there makes no move" {
  set_time_limit(5m)
  (seed, screen) = each((1, upright), (2, upright), (3, upright), (4, on_its_side))
  var rng = random.new(seed), arrivals = 0
  tab = open_phone("5-stroll-4", true, screen: screen)
  type_row(tab, 2, "1")
  tab.press("down")
  while arrivals < 8 {
    spot = choose_spot(tab, edit rng)
    before = button_at(tab, spot)
    tap_at(tab, spot, true)
    wait(Duration.from_ms(rng.below(1900)))
    if button_at(tab, spot) is some(button) and before != button {
      saved = stored_text(tab)
      tap_at(tab, spot, true)
      expect stored_text(tab) == saved
      arrivals += 1
    }

    wait(2s)
  }
}
