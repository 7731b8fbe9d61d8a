// Two tabs on one logbook, whether or not each hears of the other's saves.
import test_tabs { open_tab }
import ./helpers { first_row, listed, shown_map, small_range, store_nearly_solved, tors, type_row }
import ./storage_helpers { open_tabs_apart, share_save }

with test_tabs

test "two tabs on one range share their moves, and Undo can't erase the other's" {
  (first, second) = (open_tab("/"), open_tab("/"))
  type_row(first, 1, "2")
  type_row(second, 2, "1")
  expect shown_map(first) == "21... 1.... ..... ..5.. ....3" and first.is_disabled("Undo")
  expect shown_map(second) == shown_map(first)
}

test "two tabs on different ranges leave each other alone" {
  (first, second) = (open_tab("/"), open_tab(small_range))
  type_row(first, 1, "2")
  type_row(second, 1, "1")
  expect shown_map(first) == "21... ..... ..... ..5.. ....3" and first.is_enabled("Undo")
  type_row(first, 2, "1")
  second.reload()
  expect shown_map(second, size: 4) == "1... 4.2. .... ...."
}

test "a tab that missed another's moves keeps them when it makes its own" {
  (asleep, other) = open_tabs_apart()
  type_row(asleep, 1, "2")
  type_row(other, 1, "2.435")
  share_save(other, asleep, is_heard: false)
  type_row(asleep, 2, "1")
  expect shown_map(asleep) == "21435 1.... ..... ..5.. ....3" and asleep.is_disabled("Undo")
  asleep.reload()
  expect shown_map(asleep) == "21435 1.... ..... ..5.. ....3"
}

test "a tab that missed the finishing move leaves the range climbed" {
  (asleep, other) = open_tabs_apart()
  store_nearly_solved(asleep)
  share_save(asleep, other)
  type_row(other, 1, "....5")
  share_save(other, asleep, is_heard: false)
  type_row(asleep, 1, "0")
  expect listed(asleep) == ["{tors}: Climbed, 21 placed"]
  expect shown_map(asleep) == ".1435 12354 35142 43521 54213"
}

test "a tab that missed another's moves can undo its own Start over, and keeps theirs" {
  (asleep, other) = open_tabs_apart()
  for tab in [asleep, other] { type_row(tab, 1, "2.435") }
  type_row(other, 2, "1")
  share_save(other, asleep, is_heard: false)
  asleep.click("Start over")
  expect shown_map(asleep) == ".1... 1.... ..... ..5.. ....3"
  asleep.press("ctrl+z")
  expect shown_map(asleep) == "21435 1.... ..... ..5.. ....3"
}

test "a tab that wakes to the same empty map undoes the latest Start over, and not its own" {
  (asleep, other) = open_tabs_apart()
  type_row(asleep, 1, "2")
  type_row(other, 1, "2.435")
  for tab in [asleep, other] { tab.click("Start over") }
  share_save(other, asleep)
  asleep.press("ctrl+z")
  expect shown_map(asleep) == first_row
}
