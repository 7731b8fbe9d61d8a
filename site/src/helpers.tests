// The page opens on this puzzle, where the three heights in brackets are given.
//
//         4   4   2   2   2
//     3   2  [1]  4   3   5
//         1   2   3   5   4   2
//         3   5   1   4   2   3
//     2   4   3  [5]  2   1   4
//     2   5   4   2   1  [3]
//         2       3   4   4
import test_tabs { BrowserTab, css }

pub const solution = ["21435", "12354", "35142", "43521", "54213"]
pub const fresh_map = ".1... ..... ..... ..5.. ....3"

// Rows and columns count from 1 here, as they do on the page.
pub fn click_cell(tab: BrowserTab, row: Int, column: Int) {
  tab.click(css("#cell-{row - 1}-{column - 1}"))
}

// Types a row such as "2.4", and passes over its dots.
pub fn type_row(tab: BrowserTab, row: Int, digits: Str) {
  for at, digit in digits.bytes {
    if digit == '.' { continue }
    click_cell(tab, row, at + 1)
    tab.press("{Char(digit)}")
  }
}

// The heights on the map, with a dot for each blank.
pub fn shown_map(tab: BrowserTab, size: Int = 5) -> Text {
  rows = List.filled_by(size, row => {
    List
      .filled_by(size, column => tab.texts(css("#cell-{row}-{column} .height")).first() else ".")
      .join("")
  })

  rows.join(" ")
}

// A clue, by the side that it's on and the number of its row or column.
pub fn clue(side: Str, line: Int) -> Text { css(".clue[data-side={side}][data-line='{line}']") }
