import test_tabs { BrowserTab, css, open_tab, wait }
import ../helpers {
  click_cell, fresh_map, open_after_hints, open_nearly_solved, open_solved, shown_map, solution,
  type_row,
}

with test_tabs

test "a full map only rises once it's right" {
  tab = open_nearly_solved()
  tab.set_frame_rate(12)
  type_row(tab, 1, "....4")
  expect not tab.is_visible("Summit!") and tab.count(css(".range-view")) == 0
  tab.press("5")
  expect tab.is_visible("Summit!") and tab.has_text(css(".summit"), "You’ve mapped The Cloudy Tors")

  // It starts flat, with each number where it was on the map.
  expect tab.texts(css(".fading text")).join("") == solution.join("")
  flat = tab.attribute(css(".ledge"), "points")
  wait(3s)
  expect tab.count(css(".fading")) == 0 and tab.attribute(css(".ledge"), "points") != flat
}

test "a clue on the range draws its team's chain over the summits" {
  tab = open_solved()
  tab.type("Turn the range", "0")
  tab.click("Row 4 from the right: 4 camps, met")
  expect tab.texts(css(".high-route text")) == ["1", "2", "3", "4"]

  // Seen square on, a cell is 82.6 wide. The rope leaves from beyond column 5, and skips column 3.
  points =
    (tab.attribute(css(".high-rope"), "points") else "").words().list().map(pair => pair.cut(','))
  expect points.map(((x, _)) => x) == ["247.8", "165.2", "82.6", "-82.6", "-165.2"]
  climbed = points.map(((_, y)) => -(y?.to_float() else 0.0))
  expect climbed.is_sorted()
  tab.press_in("Column 1 from the bottom: 2 camps, met", "enter")
  expect tab.texts(css(".high-route text")) == ["1", "2"]
}

test "the land has a summit under each camp, and each clue lies where its rope starts" {
  tab = open_solved()
  tab.type("Turn the range", "0")
  post = "Row 4 from the right: 4 camps, met"
  tab.click(post)
  expect tab.texts(css(".post[aria-pressed=true] text")) == ["4"]
  expect (tab.attribute(post, "transform") else "").starts_with("translate(247.8,")
  camps = (tab.attribute(css(".high-rope"), "points") else "").words().list()[1..]
  expect camps.size == 4
  for camp in camps { expect tab.count(css(".land polygon[points*='{camp}']")) > 0 }
}

fn degrees(tab: BrowserTab) -> Text { tab.value("Turn the range") }

fn open_large_range() -> BrowserTab {
  tab = open_after_hints("7-trek-4", 57)
  tab.resize(360, 640)
  tab.set_reduced_motion(true)
  tab.reload()
  tab
}

test "as the range first stands, nothing covers any part of a clue" {
  tab = open_large_range()
  signs = tab.bounding_boxes(css(".post ellipse"))
  expect signs.size == 14 and tab.count(css(".land ~ .post")) == 14
  expect tab.count(css(".range-view .post ~ :not(.post)")) == 0
  for sign in signs { expect signs.count(other => other.overlaps(sign)) == 1 }
  expect tab.bounding_boxes(css(".post text")).all(digit => digit.height > 12.0)
}

test "a selected team climbs up the screen, with no turning by hand" {
  tab = open_large_range()
  for label in ["Row 2 from the left: 5 camps, met", "Column 7 from the bottom: 5 camps, met"] {
    tab.click(label)
    tents = tab.bounding_boxes(css(".high-route .tent"))
    expect tents.size == 5
    for at in 1..5 { expect tents[at].y < tents[at - 1].y - 5.0 }
  }
}

test "the range turns to a selected team by degrees, unless the player takes over" {
  tab = open_solved()
  tab.set_reduced_motion(false)
  tab.set_frame_rate(12)
  tab.click("Column 1 from the bottom: 2 camps, met")
  wait(250ms)
  expect degrees(tab).to_float() is some(part_way) and 30.0 < part_way < 90.0
  wait(1s)
  expect degrees(tab) == "90"
  tab.click("Row 4 from the right: 4 camps, met")
  tab.type("Turn the range", "-45")
  wait(1s)
  expect degrees(tab) == "-45"
}

test "dragging turns the range, until the pointer is let go or taken away" {
  tab = open_solved()

  // The picture is 700 units wide, so each 100 is 40 degrees.
  sky = css(".range-view")
  tab.point_at(sky, 200.0, 20.0)
  tab.pointer_down()
  tab.point_at(sky, 100.0, 20.0)
  tab.pointer_up()
  tab.point_at(sky, 50.0, 20.0)
  expect degrees(tab) == "70"
  tab.finger_down(sky, 300.0, 20.0)
  tab.finger_move(sky, 0.0, 20.0)
  tab.cancel_touch()
  tab.point_at(sky, 200.0, 20.0)
  expect degrees(tab) == "-170"
}

test "a finished map can be looked at but not changed, and is still finished after a reload" {
  tab = open_solved()
  tab.click("Map")
  click_cell(tab, 1, 1)
  for key in ["3", "delete"] { tab.press(key) }
  expect shown_map(tab) == solution.join(" ") and tab.count(css(".clue.met")) == 15
  tab.reload()
  tab.click("New range")
  expect tab.is_visible("Summit!") and tab.texts(css(".progress")) == ["Climbed"]
}

test "from the summit, the same range can be climbed again, or another like it" {
  tab = open_solved()
  tab.click("Climb it again")
  expect shown_map(tab) == fresh_map
  tab.click("Undo")
  tab.click("Another like this")
  expect tab.address().starts_with("/?range=5-stroll-") and shown_map(tab) != fresh_map
  expect not tab.is_visible("Summit!")
}

test "another like this has the finished range's size and grade" {
  tab = open_tab("/?range=4-trek-2027")
  tab.set_reduced_motion(true)
  for row, digits in ["2134", "134.", ".421", "4213"] { type_row(tab, row + 1, digits) }
  tab.click("Another like this")
  expect tab.address().starts_with("/?range=4-trek-") and tab.address() != "/?range=4-trek-2027"
}

test "on a phone, the range comes into view even if a hint had scrolled it away" {
  tab = open_nearly_solved()
  tab.set_reduced_motion(true)
  tab.resize(360, 400)
  for label in ["Hint", "Show me why"] { tab.click(label) }
  expect tab.bounding_box(css(".stage")).y < 0.0
  tab.click("Write it in")
  expect tab.bounding_box(css(".sky")).y >= -1.0
}
