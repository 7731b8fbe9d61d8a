// What happens while the browser's storage is full, and once there's room again. A test of that
// goes here whatever else it involves, such as another tab, damage or Start over.
import json
import random { Rng }
import test_tabs { BrowserTab, css, open_tab, wait }
import ./helpers {
  click_cell, expect_with_map, first_row, fresh_map, listed, messages, not_saved, on_its_side,
  open_nearly_solved, open_phone, open_two_ranges, shown_map, small_range, store_300_ranges,
  store_nearly_solved, tors, type_notes, type_row, upright,
}
import ./old_saves { open_old_save }
import ./rules/grid { Cell }
import ./rules/logbook { Logbook }
import ./rules/ticket { Ticket }
import ./storage_helpers {
  damaged_record, is_in_storage, make_room_and_wait, open_tabs_apart, reopen_with, saved_text,
  share_save, store_records, store_text, stored_text, unfinished, wait_for_retry,
}

with test_tabs

test "the game goes on when nothing can be saved" {
  tab = open_tab("/")
  type_row(tab, 1, "2")
  tab.set_storage_full(true)
  type_row(tab, 2, "123")
  expect shown_map(tab) == "21... 123.. ..... ..5.. ....3"
  wait_for_retry()
  for _ in 0..4 { tab.press("ctrl+z") }
  expect shown_map(tab) == fresh_map
}

test "moves that couldn't be saved are saved with the next one, once there's room" {
  tab = open_tab("/")
  tab.set_storage_full(true)
  type_row(tab, 2, "123")
  tab.set_storage_full(false)
  type_row(tab, 3, "3")
  tab.reload()
  expect shown_map(tab) == ".1... 123.. 3.... ..5.. ....3"
}

test "a last move that couldn't be saved is saved once there's room, though no other follows it" {
  tab = open_nearly_solved()
  tab.set_reduced_motion(true)
  tab.set_storage_full(true)
  type_row(tab, 1, "....5")
  wait(1m)
  expect tab.is_visible(not_saved) and not tab.is_visible("Dismiss")
  make_room_and_wait(tab)
  tab.reload()
  expect tab.is_visible("Summit!")
}

test "the notice of a failed save stays, clear of the map and its buttons, until there's room" {
  tab = open_phone("5-stroll-4", each(false, true))
  notice = css("p", text: not_saved)
  type_row(tab, 1, "2")
  buttons = tab.bounding_boxes(css(".keypad button, .toolbar button"))
  tab.set_storage_full(true)
  type_row(tab, 1, "..435")
  expect tab.is_visible(not_saved) and not tab.is_visible("Dismiss")
  expect tab.bounding_boxes(css(".keypad button, .toolbar button")) == buttons
  expect_with_map(tab, ".unsaved, .keypad, .toolbar")
  wait(1m)
  expect tab.count(notice) == 1
  tab.click("New range")
  box = tab.bounding_box(css("dialog p", text: not_saved))
  (dialog, list) = (tab.bounding_box(css("dialog")), tab.bounding_box(css(".logbook")))
  expect box.y + box.height <= list.y <= dialog.y + dialog.height <= 640.0
  tab.click("Set out")
  expect tab.count(notice) == 1
  expect_with_map(tab, ".unsaved, .keypad, .toolbar")
  make_room_and_wait(tab)
  expect tab.count(notice) == 0
  tab.visit("/?range=5-stroll-4")
  expect shown_map(tab) == first_row
}

test "the notice is above the map on a phone on its side, and below it on an upright one" {
  tab = open_phone("5-stroll-4", each(false, true), screen: on_its_side)
  type_row(tab, 1, "2")
  buttons = tab.bounding_boxes(css(".keypad button, .toolbar button"))
  tab.set_storage_full(true)
  for key in ["right", "right", "4"] { tab.press(key) }
  expect tab.is_visible(not_saved) and shown_map(tab) == "214.. ..... ..... ..5.. ....3"
  (notice, map) = (tab.bounding_box(css(".unsaved")), tab.bounding_box(css(".stage")))
  expect notice.y + notice.height <= map.y
  expect tab.bounding_boxes(css(".keypad button, .toolbar button")) == buttons
  tab.resize(upright.0, upright.1)
  upright_map = tab.bounding_box(css(".stage"))
  expect tab.bounding_box(css(".unsaved")).y >= upright_map.y + upright_map.height
}

test "a tab whose save failed says so, keeps its moves, and never erases another tab's" {
  (first, second) = (open_tab("/"), open_tab(small_range))
  type_row(first, 1, "2")
  first.set_storage_full(true)
  type_row(first, 2, "123")
  expect first.has_text(css("body"), not_saved)
  first.set_storage_full(false)
  type_row(second, 1, "1")
  type_row(first, 3, "3")
  expect shown_map(first) == "21... 123.. 3.... ..5.. ....3"
  expect not first.has_text(css("body"), not_saved)
  second.reload()
  expect shown_map(second, size: 4) == "1... 4.2. .... ...."
  first.visit("/?range=5-stroll-4")
  expect shown_map(first) == "21... 123.. 3.... ..5.. ....3"
}

test "a finish that was undone before it could be saved still counts" {
  tab = open_nearly_solved()
  tab.set_storage_full(true)
  type_row(tab, 1, "....5")
  tab.press("ctrl+z")
  make_room_and_wait(tab)
  tab.reload()
  expect listed(tab) == ["{tors}: Climbed, 21 placed"]
}

test "a Start over that couldn't be saved at first can be undone, with the moves before it" {
  tab = open_tab("/")
  type_row(tab, 1, "2")
  tab.set_storage_full(true)
  type_row(tab, 1, "..435")
  tab.click("Start over")
  make_room_and_wait(tab)
  tab.close()
  later = open_tab("/")
  expect shown_map(later) == fresh_map
  later.press("ctrl+z")
  expect shown_map(later) == first_row
}

test "a summit, Climb it again and another range's notes are all saved once there's room" {
  tab = open_tab("/")
  tab.set_reduced_motion(true)
  tab.set_storage_full(true)
  for row, digits in ["2.435", "12354", "35142", "43.21", "5421."] {
    type_row(tab, row + 1, digits)
  }

  for label in ["Climb it again", "New range", "Set out", "Fill notes"] { tab.click(label) }
  notes = tab.texts(css(".notes"))
  expect tab.is_visible(not_saved)
  make_room_and_wait(tab)
  expect not tab.is_visible(not_saved)
  tab.reload()
  expect not notes.is_empty() and tab.texts(css(".notes")) == notes
  tab.visit("/?range=5-stroll-4")
  expect shown_map(tab) == fresh_map and listed(tab)[1] == "{tors}: Climbed"
  tab.click("Undo")
  expect tab.is_visible("Summit!")
}

test "300 ranges under way are all kept and listed, even if a save fails at first" {
  tab = open_tab("/")
  others = store_300_ranges(tab)
  tab.set_storage_full(true)
  type_row(tab, 1, "2.435")
  make_room_and_wait(tab)
  tab.reload()
  expect listed(tab) == ["{tors}: 4 placed"] + others
}

test "a range that's finished in an old save is climbed, even if saving fails at first" {
  tab = open_old_save()
  lines = ["{tors}: Climbed", "4 × 4 Stroll, no. 1: 1 placed"]
  expect listed(tab) == lines
  tab.set_storage_full(true)
  tab.click("Climb it again")
  make_room_and_wait(tab)
  tab.reload()
  expect listed(tab) == lines and shown_map(tab) == fresh_map
}

test "a move in a damaged logbook is saved once there's room, though no other follows it" {
  tab = open_two_ranges()
  (text, damage) =
    each((saved_text(tab).replace(`"size":4`, `"size":9`), damaged_record(9)), ("[oops", "[oops"))

  reopen_with(tab, text)
  tab.set_storage_full(true)
  type_row(tab, 2, "1")
  wait_for_retry()
  expect saved_text(tab) == text
  make_room_and_wait(tab)
  tab.reload()
  expect shown_map(tab).words().list()[1] == "1...." and messages(tab).is_empty()
  expect is_in_storage(tab, damage)
}

test "trying a save again never writes over what this version of the page can't read" {
  newer = each(
    `{"records":[],"medals":3}`,
    `{"records":"moved"}`,
    `{"records":[{"ticket":{"size":8,"grade":"trek","number":1},"placed":[],"notes":[],"is_finished":false}]}`,
  )

  tab = open_tab("/")
  tab.set_storage_full(true)
  type_row(tab, 1, "2")
  tab.set_storage_full(false)
  store_text(tab, newer)
  wait_for_retry()
  type_row(tab, 2, "1")
  expect stored_text(tab) == newer
  expect shown_map(tab) == "21... 1.... ..... ..5.. ....3"
}

test "trying a save again leaves alone a newer page's save that was there from the start" {
  newer = each(`{"records":[],"medals":3}`, `{"records":"moved"}`)
  tab = open_tab("/")
  reopen_with(tab, newer)
  tab.set_storage_full(true)
  type_row(tab, 1, "2")
  make_room_and_wait(tab)
  expect saved_text(tab) == newer
}

test "trying a save again leaves alone what looks like damage, if it came after the page loaded" {
  tab = open_two_ranges()
  newer = saved_text(tab).replace(`"size":5`, `"size":8`)
  store_text(tab, newer)
  tab.set_storage_full(true)
  type_row(tab, 1, "2")
  make_room_and_wait(tab)
  expect saved_text(tab) == newer
}

// The rest play at random. Each tab has a browser of its own, and the test carries the saves
// between them, so that it can choose which go unheard.

const tickets = [
  Ticket { size: 4, grade: :stroll, number: 1 },
  Ticket { size: 4, grade: :trek, number: 2027 },
]

// Each player keeps to one row, which has no given height in either range.
data Player { tab: BrowserTab, row: Int, ticket: Ticket = tickets[0] }

type Entries = Map<(Ticket, Cell), Int>

fn Player.new(browser: Str, row: Int) -> Player {
  tab = open_tab("/?range={tickets[0].code()}", browser: browser)
  records = tickets.map(ticket => unfinished(ticket))
  store_records(tab, records)
  Player { tab, row }
}

fn Player.open(edit self, ticket: Ticket) {
  @tab.click("New range")
  @tab.click(css(".logbook button", showing: ticket.grade.label))
  @ticket = ticket
}

// Changes one cell, where a height of 0 erases it.
fn Player.move(self, edit made: Entries, edit rng: Rng) {
  cell = Cell { row: @row, column: rng.below(4) }
  height = ((made.get((@ticket, cell)) else 0) + 1 + rng.below(4)) % 5
  click_cell(@tab, cell.row + 1, cell.column + 1)
  @tab.press("{height}")
  made[(@ticket, cell)] = height
  made.retain((_, entry) => entry != 0)
}

fn Player.expect_own_row(self, made: Entries) {
  digits = List.filled_by(4, column => "{made.get((@ticket, Cell { row: @row, column })) else 0}")
  expect shown_map(@tab, size: 4).words().list()[@row] == digits.join("").replace("0", ".")
}

fn Player.saved(self) -> Entries {
  var entries = Entries()
  for record in json.decode<Logbook>(saved_text(@tab)).records {
    for mark in record.marks.placed { entries[(record.ticket, mark.cell)] = mark.height }
  }

  entries
}

// Lets each tab in turn save what it couldn't.
fn make_room(players: [Player]) {
  for at, player in players {
    make_room_and_wait(player.tab)
    share_save(player.tab, players[1 - at].tab)
  }
}

test "every move is shown and saved, whichever saves fail at first or go unheard" {
  set_time_limit(5m)
  var rng = random.new(each(1..=3)), made = Entries(), saved = Entries()
  var players = [Player("first", 0), Player("second", 3)]
  for _ in 0..30 {
    (at, is_full) = (rng.below(2), rng.below(3) == 0)
    if rng.below(4) == 0 { players[at].open(tickets[rng.below(2)]) }
    player = players[at]
    player.tab.set_storage_full(is_full)
    player.move(edit made, edit rng)
    player.expect_own_row(made)

    // A save that works brings all of this player's moves with it, in both ranges.
    if not is_full {
      saved.retain(((_, cell), _) => cell.row != player.row)
      for place, height in made {
        if place.1.row == player.row { saved[place] = height }
      }
    }

    expect player.saved() == saved
    share_save(player.tab, players[1 - at].tab, is_heard: rng.below(2) == 0)
  }

  make_room(players)
  expect players[0].saved() == made
}

// Each tab puts in and takes out one of the last two heights, so they come and go from the summit.
test "a summit that either tab has shown is saved, whichever saves fail at first or go unheard" {
  set_time_limit(5m)
  var rng = random.new(each(1..=8))
  (first, second) = open_tabs_apart()
  players = [Player { tab: first, row: 0 }, Player { tab: second, row: 0 }]
  store_nearly_solved(first)
  type_row(first, 1, "0")
  share_save(first, second)
  for player in players { player.tab.set_reduced_motion(true) }
  var at = 0
  while not players[at].tab.is_visible("Summit!") {
    at = rng.below(2)
    is_blank = shown_map(players[at].tab)[4 * at] == '.'
    players[at].tab.set_storage_full(rng.below(2) == 0)
    type_row(players[at].tab, 1, if is_blank { ["2", "....5"][at] } else { ["0", "....0"][at] })
    share_save(players[at].tab, players[1 - at].tab, is_heard: rng.below(2) == 0)
  }

  for _ in 0..3 {
    at = rng.below(2)
    tab = players[at].tab
    tab.set_storage_full(rng.below(2) == 0)
    if tab.is_visible("Summit!") { tab.click("Climb it again") } else { type_row(tab, 2, "0") }
    share_save(players[at].tab, players[1 - at].tab, is_heard: rng.below(2) == 0)
  }

  make_room(players)
  expect listed(players[0].tab)[0].contains("Climbed")
}

// Each move is a note that's new, so it's been saved once the saved text has had it.
test "the page says that a move is unsaved for just as long as it is, whatever else is saved" {
  set_time_limit(5m)
  var rng = random.new(each(1..=4)), unsaved = List<Text>()
  var player = Player("first", 0)
  player.open(tickets[1])
  tab = player.tab
  sound = stored_text(tab)
  for step in 0..32 {
    match rng.below(8) {
      0 | 1 => tab.set_storage_full(rng.below(3) > 0)
      2 => wait_for_retry()
      3 => if tab.address().contains("trek") { tab.back() } else { tab.forward() }
      4 => {
        text = [sound, sound, none, some("[oops"), some(`{"records":[],"medals":3}`)][rng.below(5)]
        store_text(tab, text, is_heard: rng.below(2) == 0)
      }
      else => {
        (row, column, height) = (step / 16 * 3, step % 4, 1 + step / 4 % 4)
        type_notes(tab, row + 1, column + 1, "{height}")
        unsaved.push(json.fill(`{"cell":{"row":?,"column":?},"height":?}`, row, column, height))
      }
    }

    if tab.is_visible("Dismiss") { tab.click("Dismiss") }
    saved = stored_text(tab) else ""
    unsaved.retain(note => not saved.contains(note))
    expect tab.is_visible(not_saved) == not unsaved.is_empty()
  }
}
