// Two tabs play at random, and nothing that either does may be lost. Each tab has a browser of its
// own, and the test carries the saves between them, so that it can choose which go unheard.
import json
import random { Rng }
import test_tabs { BrowserTab, css, open_tab }
import ./helpers {
  click_cell, listed, not_saved, shown_map, store_nearly_solved, type_notes, type_row,
}
import ./rules/grid { Cell }
import ./rules/logbook { Logbook, Record }
import ./rules/ticket { Ticket }
import ./storage_helpers {
  make_room_and_wait, open_tabs_apart, saved_text, share_save, store_records, store_text,
  stored_text, wait_for_retry,
}

with test_tabs

const tickets = [
  Ticket { size: 4, grade: :stroll, number: 1 },
  Ticket { size: 4, grade: :trek, number: 2027 },
]

// Each player keeps to one row, which has no given height in either range.
data Player { tab: BrowserTab, row: Int, ticket: Ticket = tickets[0] }

type Entries = Map<(Ticket, Cell), Int>

fn Player.new(browser: Str, row: Int) -> Player {
  tab = open_tab("/?range={tickets[0].code()}", browser: browser)
  records = tickets.map(ticket => Record { ticket, placed: [], notes: [], is_finished: false })
  store_records(tab, records)
  Player { tab, row }
}

fn Player.open(edit self, ticket: Ticket) {
  @tab.click("New range")
  @tab.click(css(".logbook button", showing: ticket.grade.label))
  @ticket = ticket
}

// Changes one cell, where a height of 0 erases it.
fn Player.move(self, edit made: Entries, edit rng: Rng) {
  cell = Cell { row: @row, column: rng.below(4) }
  height = ((made.get((@ticket, cell)) else 0) + 1 + rng.below(4)) % 5
  click_cell(@tab, cell.row + 1, cell.column + 1)
  @tab.press("{height}")
  made[(@ticket, cell)] = height
  made.retain((_, entry) => entry != 0)
}

fn Player.expect_own_row(self, made: Entries) {
  digits = List.filled_by(4, column => "{made.get((@ticket, Cell { row: @row, column })) else 0}")
  expect shown_map(@tab, size: 4).words().list()[@row] == digits.join("").replace("0", ".")
}

fn Player.saved(self) -> Entries {
  var entries = Entries()
  for record in json.decode<Logbook>(saved_text(@tab)).records {
    for mark in record.placed { entries[(record.ticket, mark.cell)] = mark.height }
  }

  entries
}

// Lets each tab in turn save what it couldn't.
fn make_room(players: [Player]) {
  for at, player in players {
    make_room_and_wait(player.tab)
    share_save(player.tab, players[1 - at].tab)
  }
}

test "every move is shown and saved, whichever saves fail at first or go unheard" {
  set_time_limit(5m)
  var rng = random.new(each(1..=3)), made = Entries(), saved = Entries()
  var players = [Player("first", 0), Player("second", 3)]
  for _ in 0..30 {
    (at, is_full) = (rng.below(2), rng.below(3) == 0)
    if rng.below(4) == 0 { players[at].open(tickets[rng.below(2)]) }
    player = players[at]
    player.tab.set_storage_full(is_full)
    player.move(edit made, edit rng)
    player.expect_own_row(made)

    // A save that works brings all of this player's moves with it, in both ranges.
    if not is_full {
      saved.retain(((_, cell), _) => cell.row != player.row)
      for place, height in made {
        if place.1.row == player.row { saved[place] = height }
      }
    }

    expect player.saved() == saved
    share_save(player.tab, players[1 - at].tab, is_heard: rng.below(2) == 0)
  }

  make_room(players)
  expect players[0].saved() == made
}

// Each tab puts in and takes out one of the last two heights, so they come and go from the summit.
test "a summit that either tab has shown is saved, whichever saves fail at first or go unheard" {
  set_time_limit(5m)
  var rng = random.new(each(1..=8))
  (first, second) = open_tabs_apart()
  players = [Player { tab: first, row: 0 }, Player { tab: second, row: 0 }]
  store_nearly_solved(first)
  type_row(first, 1, "0")
  share_save(first, second)
  for player in players { player.tab.set_reduced_motion(true) }
  var at = 0
  while not players[at].tab.is_visible("Summit!") {
    at = rng.below(2)
    is_blank = shown_map(players[at].tab)[4 * at] == '.'
    players[at].tab.set_storage_full(rng.below(2) == 0)
    type_row(players[at].tab, 1, if is_blank { ["2", "....5"][at] } else { ["0", "....0"][at] })
    share_save(players[at].tab, players[1 - at].tab, is_heard: rng.below(2) == 0)
  }

  for _ in 0..3 {
    at = rng.below(2)
    tab = players[at].tab
    tab.set_storage_full(rng.below(2) == 0)
    if tab.is_visible("Summit!") { tab.click("Climb it again") } else { type_row(tab, 2, "0") }
    share_save(players[at].tab, players[1 - at].tab, is_heard: rng.below(2) == 0)
  }

  make_room(players)
  expect listed(players[0].tab)[0].contains("Climbed")
}

// Each move is a note that's new, so it's been saved once the saved text has had it.
test "the page says that a move is unsaved for just as long as it is, whatever else is saved" {
  set_time_limit(5m)
  var rng = random.new(each(1..=4)), unsaved = List<Text>()
  var player = Player("first", 0)
  player.open(tickets[1])
  tab = player.tab
  sound = stored_text(tab)
  for step in 0..32 {
    match rng.below(8) {
      0 | 1 => tab.set_storage_full(rng.below(3) > 0)
      2 => wait_for_retry()
      3 => if tab.address().contains("trek") { tab.back() } else { tab.forward() }
      4 => {
        text = [sound, sound, none, some("[oops"), some(`{"records":[],"medals":3}`)][rng.below(5)]
        store_text(tab, text, is_heard: rng.below(2) == 0)
      }
      else => {
        (row, column, height) = (step / 16 * 3, step % 4, 1 + step / 4 % 4)
        type_notes(tab, row + 1, column + 1, "{height}")
        unsaved.push(json.fill(`{"cell":{"row":?,"column":?},"height":?}`, row, column, height))
      }
    }

    if tab.is_visible("Dismiss") { tab.click("Dismiss") }
    saved = stored_text(tab) else ""
    unsaved.retain(note => not saved.contains(note))
    expect tab.is_visible(not_saved) == not unsaved.is_empty()
  }
}
