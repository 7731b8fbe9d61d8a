import test_tabs { css, open_tab, wait }
import ./helpers { fresh_map, not_saved, open_nearly_solved, shown_map, type_row }
import ./rules/ticket { TicketNumber }
import ./storage_helpers {
  make_room_and_wait, open_tabs_apart, reopen_with, saved_text, share_save, store_records,
  store_text, stored_text, wait_for_retry,
}

with test_tabs

const small_range = "/?range=4-stroll-1"

test "entries and notes outlast a reload, and so does an undo" {
  tab = open_tab("/")
  type_row(tab, 1, "2.43")
  tab.click("Undo")
  tab.click("Notes")
  type_row(tab, 2, "3")
  tab.reload()
  expect shown_map(tab) == "214.. ..... ..... ..5.. ....3"
  expect tab.is_visible("Row 2, column 1: blank, notes 3")
}

test "a link opens its own range, and the plain address opens the one that was played last" {
  tab = open_tab("/")
  type_row(tab, 1, "2")
  tab.visit(small_range)
  expect shown_map(tab, size: 4) == ".... 4.2. .... ...." and tab.count(css(".cell")) == 16
  type_row(tab, 1, "1")
  tab.visit("/")
  expect shown_map(tab, size: 4) == "1... 4.2. .... ...."
  tab.visit("/?range=5-stroll-4")
  expect shown_map(tab) == "21... ..... ..... ..5.. ....3"
}

// The text is what the page saved when this test was written. rules/links.tests has the same
// puzzle, and this shows that the page's JavaScript agrees.
test "an old save opens the map that it was made on" {
  tab = open_tab("/")
  old_save = """
    \{"records":[\{"ticket":\{"size":7,"grade":"trek","number":2027},
    "placed":[\{"cell":\{"row":0,"column":0},"height":5},\{"cell":\{"row":0,"column":2},"height":2}],
    "notes":[\{"cell":\{"row":1,"column":0},"height":6}],"is_finished":false}]}
    """
  reopen_with(tab, old_save)
  expect shown_map(tab, size: 7) == "572..2. ..2.... .2..... 3...... ...1... 7...... ......."
  expect tab.is_visible("Row 2, column 1: blank, notes 6") and tab.is_visible("The Twilight Pikes")
  clues = ["left", "right", "top", "bottom"].map(side => {
    tab.texts(css(".clue[data-side={side}] .camps")).join("")
  })

  expect clues == ["342", "4534", "2523", "346"]
}

test "a broken link says so, and there's still a puzzle to play" {
  tab = open_tab("/?range=9-trek-1")
  expect tab.is_visible("That link doesn’t lead to a range, so here’s another.")
  expect shown_map(tab) == fresh_map
  for address in ["/", small_range] {
    tab.visit(address)
    expect not tab.is_visible("That link doesn’t lead to a range, so here’s another.")
  }
}

test "the page keeps the last 30 empty ranges, and only looking at another forgets none" {
  records = List.filled_by(30, i => {
    Record {
      ticket: Ticket { size: 4, grade: :trek, number: TicketNumber(i + 1) },
      placed: [],
      notes: [],
      is_finished: false,
    }
  })

  tab = open_tab("/")
  store_records(tab, records)
  tab.visit(small_range)
  tab.click("New range")
  before = tab.texts(css(".logbook small"))
  expect before.size == 30 and before[29] == "4 × 4 Trek, no. 30"
  tab.click("Cancel")
  type_row(tab, 1, "1")
  tab.click("Undo")
  tab.reload()
  tab.click("New range")
  after = tab.texts(css(".logbook small"))
  expect after[0] == "4 × 4 Stroll, no. 1" and after[1..] == before[..29]
}

test "two tabs on one range share their moves, and Undo can't erase the other's" {
  (first, second) = (open_tab("/"), open_tab("/"))
  type_row(first, 1, "2")
  type_row(second, 2, "1")
  expect shown_map(first) == "21... 1.... ..... ..5.. ....3" and first.is_disabled("Undo")
  expect shown_map(second) == shown_map(first)
}

test "a tab that missed another's moves keeps them when it makes its own" {
  (asleep, other) = open_tabs_apart()
  type_row(asleep, 1, "2")
  type_row(other, 1, "2.435")
  share_save(other, asleep, is_heard: false)
  type_row(asleep, 2, "1")
  expect shown_map(asleep) == "21435 1.... ..... ..5.. ....3" and asleep.is_disabled("Undo")
  asleep.reload()
  expect shown_map(asleep) == "21435 1.... ..... ..5.. ....3"
}

test "two tabs on different ranges leave each other alone" {
  (first, second) = (open_tab("/"), open_tab(small_range))
  type_row(first, 1, "2")
  type_row(second, 1, "1")
  expect shown_map(first) == "21... ..... ..... ..5.. ....3" and first.is_enabled("Undo")
  type_row(first, 2, "1")
  second.reload()
  expect shown_map(second, size: 4) == "1... 4.2. .... ...."
}

test "a save that's been tampered with can't change a given height" {
  tab = open_tab("/")
  type_row(tab, 1, "2")
  stored = saved_text(tab)
  for text in [
    stored.replace(`"column":0`, `"column":1`),
    stored.replace(`"height":2`, `"height":9`),
    "[",
  ] {
    reopen_with(tab, text)
    expect shown_map(tab) == fresh_map
  }
}

test "the game goes on when nothing can be saved" {
  tab = open_tab("/")
  type_row(tab, 1, "2")
  tab.set_storage_full(true)
  type_row(tab, 2, "123")
  expect shown_map(tab) == "21... 123.. ..... ..5.. ....3"
  wait_for_retry()
  for _ in 0..4 { tab.press("ctrl+z") }
  expect shown_map(tab) == fresh_map
}

test "moves that couldn't be saved are saved with the next one, once there's room" {
  tab = open_tab("/")
  tab.set_storage_full(true)
  type_row(tab, 2, "123")
  tab.set_storage_full(false)
  type_row(tab, 3, "3")
  tab.reload()
  expect shown_map(tab) == ".1... 123.. 3.... ..5.. ....3"
}

test "a tab whose save failed says so, keeps its moves, and never erases another tab's" {
  (first, second) = (open_tab("/"), open_tab(small_range))
  type_row(first, 1, "2")
  first.set_storage_full(true)
  type_row(first, 2, "123")
  expect first.has_text(css("body"), not_saved)
  first.set_storage_full(false)
  type_row(second, 1, "1")
  type_row(first, 3, "3")
  expect shown_map(first) == "21... 123.. 3.... ..5.. ....3"
  expect not first.has_text(css("body"), not_saved)
  second.reload()
  expect shown_map(second, size: 4) == "1... 4.2. .... ...."
  first.visit("/?range=5-stroll-4")
  expect shown_map(first) == "21... 123.. 3.... ..5.. ....3"
}

test "a last move that couldn't be saved is saved once there's room, though no other follows it" {
  tab = open_nearly_solved()
  tab.set_reduced_motion(true)
  tab.set_storage_full(true)
  type_row(tab, 1, "....5")
  wait(1m)
  expect tab.is_visible(not_saved) and not tab.is_visible("Dismiss")
  make_room_and_wait(tab)
  tab.reload()
  expect tab.is_visible("Summit!")
}

test "trying a save again never writes over what this version of the page can't read" {
  newer = each(
    `{"records":[],"medals":3}`,
    `{"records":"moved"}`,
    `{"records":[{"ticket":{"size":8,"grade":"trek","number":1},"placed":[],"notes":[],"is_finished":false}]}`,
  )

  tab = open_tab("/")
  tab.set_storage_full(true)
  type_row(tab, 1, "2")
  tab.set_storage_full(false)
  store_text(tab, newer)
  wait_for_retry()
  type_row(tab, 2, "1")
  expect stored_text(tab) == newer
  expect shown_map(tab) == "21... 1.... ..... ..5.. ....3"
}
