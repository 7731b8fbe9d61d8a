// Logbooks that earlier versions of the page saved. Each is text that today's code didn't write, so
// a change to the saved types can't change the tests too.
import json
import test_tabs { BrowserTab, css, open_blank_tab, open_tab }
import ./helpers { fresh_map, listed, messages, shown_map, shown_notes, tors }
import ./storage_helpers { is_in_storage, reopen_with, store_text, wait_for_retry }

with test_tabs

// The text is what the page saved when this test was written. rules/links.tests has the same
// puzzle, and this shows that the page's JavaScript agrees.
test "an old save opens the map that it was made on" {
  tab = open_tab("/")
  old_save = """
    \{"records":[\{"ticket":\{"size":7,"grade":"trek","number":2027},
    "placed":[\{"cell":\{"row":0,"column":0},"height":5},\{"cell":\{"row":0,"column":2},"height":2}],
    "notes":[\{"cell":\{"row":1,"column":0},"height":6}],"is_finished":false}]}
    """
  reopen_with(tab, old_save)
  expect shown_map(tab, size: 7) == "572..2. ..2.... .2..... 3...... ...1... 7...... ......."
  expect tab.is_visible("Row 2, column 1: blank, notes 6") and tab.is_visible("The Twilight Pikes")
  clues = ["left", "right", "top", "bottom"].map(side => {
    tab.texts(css(".clue[data-side={side}] .camps")).join("")
  })

  expect clues == ["342", "4534", "2523", "346"]
}

test "an old save keeps its climbed range, what Start over cleared and what was set aside" {
  tab = open_tab("/")
  old_save = """
    \{"records":[\{"ticket":\{"size":5,"grade":"stroll","number":4},"placed":[],"notes":[],
    "cleared":\{"placed":[\{"cell":\{"row":0,"column":0},"height":2}],
    "notes":[\{"cell":\{"row":1,"column":0},"height":1}]},
    "is_finished":false,"was_ever_finished":true}],"set_aside":["[oops"]}
    """
  reopen_with(tab, old_save)
  expect shown_map(tab) == fresh_map and listed(tab) == ["{tors}: Climbed"]
  tab.click("Undo")
  expect shown_map(tab) == "21... ..... ..... ..5.. ....3" and shown_notes(tab, 2, 1) == "1"
  expect messages(tab).is_empty() and is_in_storage(tab, "[oops")
}

// A record as the page wrote it before it had a mark for a climbed range.
fn old_record(size: Int, number: Int, placed: [Str], is_finished: Bool) -> Text {
  var marks = List<Text>()
  for row, digits in placed {
    for column, digit in digits.bytes {
      height = digit.to_digit(10) else continue
      marks.push(json.fill(`{"cell":{"row":?,"column":?},"height":?}`, row, column, height))
    }
  }

  ticket = json.fill(`{"size":?,"grade":"stroll","number":?}`, size, number)
  `{"ticket":`
    + ticket
    + `,"placed":[`
    + marks.join(",")
    + `],"notes":[],"is_finished":`
    + "{is_finished}}"
}

// The Tors is finished, and 4 × 4 Stroll no. 1 has one entry.
pub fn open_old_save() -> BrowserTab {
  finished = old_record(5, 4, ["2.435", "12354", "35142", "43.21", "5421."], true)
  begun = old_record(4, 1, ["1"], false)
  tab = open_blank_tab()
  tab.set_reduced_motion(true)
  store_text(tab, `{"records":[` + "{finished},{begun}]}")
  tab.visit("/")
  tab
}

test "a range that's finished in an old save is climbed" {
  tab = open_old_save()
  lines = ["{tors}: Climbed", "4 × 4 Stroll, no. 1: 1 placed"]
  expect listed(tab) == lines
  tab.click("Climb it again")
  wait_for_retry()
  tab.reload()
  expect listed(tab) == lines and shown_map(tab) == fresh_map
}
