// Which range an address opens, and where Back goes.
import random
import test_tabs { css, open_tab }
import ./helpers { broken_link, fresh_map, shown_map, small_range, type_row }

with test_tabs

test "a link opens its own range, and the plain address opens the one that was played last" {
  tab = open_tab("/")
  type_row(tab, 1, "2")
  tab.visit(small_range)
  expect shown_map(tab, size: 4) == ".... 4.2. .... ...." and tab.count(css(".cell")) == 16
  type_row(tab, 1, "1")
  tab.visit("/")
  expect shown_map(tab, size: 4) == "1... 4.2. .... ...."
  tab.visit("/?range=5-stroll-4")
  expect shown_map(tab) == "21... ..... ..... ..5.. ....3"
}

test "a broken link says so, and there's still a puzzle to play" {
  tab = open_tab("/?range=9-trek-1")
  expect tab.is_visible(broken_link)
  expect shown_map(tab) == fresh_map
  for address in ["/", small_range] {
    tab.visit(address)
    expect not tab.is_visible(broken_link)
  }
}

test "Back returns to the old range even after the new one has been played and reloaded" {
  tab = open_tab("/")
  type_row(tab, 1, "2")
  for label in ["New range", "Set out", "Height 1"] { tab.click(label) }
  tab.reload()
  tab.back()
  expect shown_map(tab) == "21... ..... ..... ..5.. ....3"
}

test "each place in the tab's history goes on showing the range that it first did" {
  set_time_limit(2m)
  tab = open_tab(each("/", "/?range=broken", "/?range=4-trek-1"))
  var rng = random.new(1), visited = tab.texts(css(".range small")), at = 0
  for _ in 0..20 {
    match rng.below(4) {
      0 | 1 if at > 0 => {
        tab.back()
        at -= 1
      }
      2 if at < visited.size - 1 => {
        tab.forward()
        at += 1
      }
      else => {
        for label in ["New range", "Set out"] { tab.click(label) }
        at += 1
        visited = visited[..at] + tab.texts(css(".range small"))
      }
    }

    expect tab.texts(css(".range small")) == [visited[at]]
    tab.press("1")
    if rng.below(2) == 0 { tab.reload() }
  }
}
