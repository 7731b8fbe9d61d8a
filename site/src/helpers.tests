// The page opens on this puzzle, The Cloudy Tors, where the three heights in brackets are given.
//
//         4   4   2   2   2
//     3   2  [1]  4   3   5
//         1   2   3   5   4   2
//         3   5   1   4   2   3
//     2   4   3  [5]  2   1   4
//     2   5   4   2   1  [3]
//         2       3   4   4
import test_tabs { BrowserTab, css, open_blank_tab, open_tab }
import ./rules/climb { Mark }
import ./rules/grid { Cell }
import ./rules/helpers { fresh_climb, line_of }
import ./rules/logbook { Record }
import ./rules/ticket { Ticket, TicketNumber }
import ./storage_helpers { store_records, unfinished }

pub const tors = "5 × 5 Stroll, no. 4"
pub const solution = ["21435", "12354", "35142", "43521", "54213"]
pub const fresh_map = ".1... ..... ..... ..5.. ....3"
pub const first_row = "21435 ..... ..... ..5.. ....3"
pub const small_range = "/?range=4-stroll-1"
pub const broken_link = "That link doesn’t lead to a range, so here’s another."
pub const not_saved = "Your changes couldn't be saved on this device."

// Rows and columns count from 1 here, as they do on the page.
pub fn click_cell(tab: BrowserTab, row: Int, column: Int) {
  tab.click(css("#cell-{row - 1}-{column - 1}"))
}

// Types a row such as "2.4", and passes over its dots.
pub fn type_row(tab: BrowserTab, row: Int, digits: Str) {
  for at, digit in digits.bytes {
    if digit == '.' { continue }
    click_cell(tab, row, at + 1)
    tab.press("{Char(digit)}")
  }
}

// The heights on the map, with a dot for each blank.
pub fn shown_map(tab: BrowserTab, size: Int = 5) -> Text {
  rows = List.filled_by(size, row => {
    List
      .filled_by(size, column => tab.texts(css("#cell-{row}-{column} .height")).first() else ".")
      .join("")
  })

  rows.join(" ")
}

// A cell's notes, as in "235".
pub fn shown_notes(tab: BrowserTab, row: Int, column: Int) -> Text {
  tab.texts(css("#cell-{row - 1}-{column - 1} .noted")).join("")
}

pub fn note_count(tab: BrowserTab) -> Int { tab.count(css(".noted")) }

// Pencils in heights such as "34", and switches notes off again.
pub fn type_notes(tab: BrowserTab, row: Int, column: Int, digits: Str) {
  click_cell(tab, row, column)
  for key in "n{digits}n".chars { tab.press("{key}") }
}

pub fn advice(tab: BrowserTab) -> Text { tab.texts(css(".advice > p")).join(" ") }

// Takes the next hint through its stages, and returns the last thing that it said.
pub fn follow_a_hint(tab: BrowserTab) -> Text {
  tab.click("Hint")
  if tab.is_visible("Show me why") { tab.click("Show me why") }
  said = advice(tab)
  tab.click(css(".follow"))
  said
}

// A clue, by the side that it's on and the number of its row or column.
pub fn clue(side: Str, line: Int) -> Text { css(".clue[data-side={side}][data-line='{line}']") }

// A screen's width and height.
pub const upright = (360, 640)
pub const on_its_side = (740, 360)

// A touch screen gets larger buttons and words.
pub fn open_phone(code: Str, has_touch: Bool, screen: (Int, Int) = upright) -> BrowserTab {
  tab = open_blank_tab()
  if has_touch { tab.add_touch_screen() }
  tab.resize(screen.0, screen.1)
  tab.set_reduced_motion(true)
  tab.visit("/?range={code}")
  tab
}

// The whole map or range, and each of these, is on the screen, and none covers another.
pub fn expect_with_map(tab: BrowserTab, selector: Str, screen: (Int, Int) = upright) {
  boxes = tab.bounding_boxes(css(".stage, {selector}"))
  expect boxes.size > 1
  for box in boxes {
    expect box.x >= 0.0 and box.x + box.width <= F64(screen.0)
    expect box.y > -1.0 and box.y + box.height < F64(screen.1 + 1)
    expect boxes.count(other => other.overlaps(box)) == 1
  }
}

// Saves all of the first range's solution, but for the 5 at the end of row 1.
pub fn store_nearly_solved(tab: BrowserTab) {
  var placed = List<Mark>()
  for row, digits in solution {
    for column, height in line_of(digits) {
      if (row, column) != (0, 4) { placed.push(Mark { cell: Cell { row, column }, height }) }
    }
  }

  ticket = Ticket { size: 5, grade: :stroll, number: 4 }
  store_records(tab, [unfinished(ticket, placed: placed)])
}

pub fn open_nearly_solved() -> BrowserTab {
  tab = open_tab("/")
  store_nearly_solved(tab)
  tab
}

// Saves 300 ranges that each have 49 notes, and returns the logbook's lines for them.
pub fn store_300_ranges(tab: BrowserTab) -> List<Text> {
  notes = List.filled_by(49, at => Mark { cell: Cell { row: at / 7, column: at % 7 }, height: 1 })
  records = List.filled_by(300, at => {
    ticket = Ticket { size: 7, grade: :trek, number: TicketNumber(at + 1) }
    unfinished(ticket, notes: notes)
  })

  store_records(tab, records)
  List.filled_by(300, at => "7 × 7 Trek, no. {at + 1}: 0 placed")
}

// Saves a range as it stands after this many hints have been followed.
pub fn store_after_hints(tab: BrowserTab, code: Str, count: Int) {
  var climb = fresh_climb(code)
  for _ in 0..count { climb.follow(climb.hint() else panic("it's finished")) }
  store_records(tab, [Record(climb)])
}

pub fn open_after_hints(code: Str, count: Int) -> BrowserTab {
  tab = open_tab("/?range={code}")
  store_after_hints(tab, code, count)
  tab
}

// Opens the first range, solved, and with no wait for it to rise.
pub fn open_solved() -> BrowserTab {
  tab = open_nearly_solved()
  tab.set_reduced_motion(true)
  type_row(tab, 1, "....5")
  tab
}

// Each line of the logbook, from the top, as in "4 × 4 Trek, no. 7: 2 placed".
pub fn listed(tab: BrowserTab) -> List<Text> {
  tab.click("New range")
  (ranges, progress) = (tab.texts(css(".logbook small")), tab.texts(css(".progress")))
  tab.click("Cancel")
  List.filled_by(ranges.size, at => "{ranges[at]}: {progress[at]}")
}

// What the page says of damage to the logbook.
pub fn messages(tab: BrowserTab) -> List<Text> { tab.texts(css(".alert p")) }

// Row 1 of the first range is complete, and 4 × 4 Stroll no. 1 was played after it.
pub fn open_two_ranges() -> BrowserTab {
  tab = open_tab("/")
  type_row(tab, 1, "2.435")
  tab.visit(small_range)
  type_row(tab, 1, "1")
  tab
}
