// Plays the page at random beside a plain model of it, which uses none of the rules' code.
import random { Rng }
import test_tabs { BrowserTab, css, open_tab }

with test_tabs

// The cells of the 4 × 4 Stroll no. 1, in reading order.
const givens: List<Int> = [0, 0, 0, 0, 4, 0, 2, 0, 0, 0, 0, 0, 0, 0, 0, 0]

// A note is a cell's position and a height.
data Sheet { heights: List<Int> = givens, notes: Set<(Int, Int)> = Set() }

data Model {
  sheet: Sheet = Sheet {},
  earlier: List<Sheet> = [],
  undone: List<Sheet> = [],
  cleared: Sheet? = none,  // What the last move took off the map, if it started over.
  cursor: Int = 0,
  is_noting: Bool = false,
}

fn share_a_line(a: Int, b: Int) -> Bool { a / 4 == b / 4 or a % 4 == b % 4 }

fn Model.move_to(edit self, take next: Sheet) {
  if next == @sheet { return }
  @earlier.push(replace(edit @sheet, next))
  @undone.clear()
  @cleared = none
}

// Only Start over can still be undone after leaving.
fn Model.leave(edit self) {
  earlier: List<Sheet> = if @cleared is some(sheet) { [sheet] } else { [] }
  self = Model { sheet: @sheet, earlier, cleared: @cleared, cursor: @sheet.heights.find(0) else 0 }
}

// A height of 0 erases.
fn Model.enter(edit self, height: Int) {
  if givens[@cursor] != 0 or height > 4 { return }
  var next = copy @sheet
  if height == 0 or not @is_noting {
    next.heights[@cursor] = height
    for at in 0..16 {
      for note in 1..=4 {
        if at == @cursor or (note == height and share_a_line(at, @cursor)) {
          _ = next.notes.swap_remove((at, note))
        }
      }
    }
  } else if next.notes.has((@cursor, height)) {
    _ = next.notes.swap_remove((@cursor, height))
  } else if next.heights[@cursor] == 0 {
    next.notes.add((@cursor, height))
  }

  @move_to(next)
}

fn Model.filled(self) -> Sheet {
  var next = copy @sheet
  for at in 0..16 {
    if @sheet.heights[at] != 0 or [1, 2, 3, 4].any(it => @sheet.notes.has((at, it))) { continue }
    for note in 1..=4 { next.notes.add((at, note)) }
    for other, height in @sheet.heights {
      if share_a_line(at, other) { _ = next.notes.swap_remove((at, height)) }
    }
  }

  next
}

// What a screen reader says of a cell, after its row and column.
fn Sheet.label(self, at: Int) -> Text {
  height = @heights[at]
  if height == 0 {
    notes = [1, 2, 3, 4].filter(note => @notes.has((at, note))).map(note => "{note}")
    last = notes.last() else return "blank"
    others = notes[..notes.size - 1].join(", ")
    return if others.is_empty() {
      "blank, notes {last}"
    } else {
      "blank, notes {others} and {last}"
    }
  }

  var label = if givens[at] == 0 { "{height}" } else { "{height}, given" }
  for other in 0..16 {
    if other != at and share_a_line(other, at) and @heights[other] == height {
      return "{label}, repeated"
    }
  }

  label
}

// Uses the button if it's chosen and enabled, and otherwise the key.
fn use(tab: BrowserTab, button: Str, key: Str, edit rng: Rng) {
  if rng.below(2) == 0 and tab.is_enabled(button) { tab.click(button) } else { tab.press(key) }
}

fn leave_and_return(tab: BrowserTab, edit rng: Rng) {
  match rng.below(3) {
    0 => return tab.reload()
    1 => tab.visit("/?range=4-trek-1")
    else => for label in ["New range", "Set out"] { tab.click(label) }
  }

  tab.press("f")
  tab.back()
}

fn take_a_step(tab: BrowserTab, edit model: Model, edit rng: Rng) {
  // After Start over, the steps that matter most are Undo, Redo and leaving.
  is_close = model.cleared is not none or model.undone.last() == Sheet {}
  match if is_close and rng.below(3) > 0 { [21, 24, 31][rng.below(3)] } else { rng.below(32) } {
    0..=9 => {
      height = 1 + rng.below(5)
      button = if model.is_noting { "Note {height}" } else { "Height {height}" }
      if height == 5 { tab.press("5") } else { use(tab, button, "{height}", edit rng) }
      model.enter(height)
    }
    10..=15 => {
      (key, down, right) =
        [("up", -1, 0), ("down", 1, 0), ("left", 0, -1), ("right", 0, 1)][rng.below(4)]
      tab.press(key)
      model.cursor =
        (model.cursor / 4 + down).clamp(0, 3) * 4 + (model.cursor % 4 + right).clamp(0, 3)
    }
    16..=17 => {
      use(tab, "Erase", ["backspace", "delete", "0"][rng.below(3)], edit rng)
      model.enter(0)
    }
    18..=20 => {
      use(tab, "Notes", "n", edit rng)
      model.is_noting = not model.is_noting
    }
    21..=23 => {
      use(tab, "Undo", "ctrl+z", edit rng)
      sheet = model.earlier.pop() else return
      model.undone.push(replace(edit model.sheet, sheet))
      model.cleared = none
    }
    24..=26 => {
      use(tab, "Redo", "ctrl+shift+z", edit rng)
      sheet = model.undone.pop() else return
      model.cleared = if sheet == Sheet {} { model.sheet } else { none }
      model.earlier.push(replace(edit model.sheet, sheet))
    }
    27 => tab.press(["ctrl+1", "alt+2", "meta+3"][rng.below(3)])  // These are the browser's.
    28 => if model.sheet != Sheet {} {
      tab.click("Start over")
      model.move_to(Sheet {})
      model.cleared = model.earlier.last()
    }
    29..=30 => {
      use(tab, "Fill notes", "f", edit rng)
      model.move_to(model.filled())
    }
    else => {
      leave_and_return(tab, edit rng)
      model.leave()
    }
  }
}

fn expect_sheet(tab: BrowserTab, sheet: Sheet) {
  for at in 0..16 {
    label = tab.attribute(css("#cell-{at / 4}-{at % 4}"), "aria-label")
    expect label == "Row {at / 4 + 1}, column {at % 4 + 1}: {sheet.label(at)}"
  }
}

// The second tab only knows what's been saved, so it shows that every move is.
test "the page agrees with a plain model after each step, and so does another tab" {
  set_time_limit(5m)
  var rng = random.new(each(1..=4)), model = Model {}
  (tab, watcher) = (open_tab("/?range=4-stroll-1"), open_tab("/?range=4-stroll-1"))
  expect tab.texts(css(".given")) == ["4", "2"] and tab.texts(css(".key")) == ["1", "2", "3", "4"]
  for _ in 0..100 {
    take_a_step(tab, edit model, edit rng)
    expect_sheet(tab, model.sheet)
    expect_sheet(watcher, model.sheet)
    expect tab.attribute(css(".cursor"), "id") == "cell-{model.cursor / 4}-{model.cursor % 4}"
    expect tab.is_disabled("Undo") == model.earlier.is_empty()
    expect watcher.is_disabled("Undo") == (model.cleared is none)
    expect tab.is_disabled("Redo") == model.undone.is_empty()
    expect tab.is_disabled("Fill notes") == (model.filled() == model.sheet)
    expect tab.is_disabled("Start over") == (model.sheet == Sheet {})
  }
}
