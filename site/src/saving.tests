// What a move saves, when nothing goes wrong.
import test_tabs { open_tab }
import ./helpers { shown_map, small_range, type_notes, type_row }
import ./storage_helpers { saved_text }

with test_tabs

test "entries and notes outlast a reload, and so does an undo" {
  tab = open_tab("/")
  type_row(tab, 1, "2.43")
  tab.click("Undo")
  tab.click("Notes")
  type_row(tab, 2, "3")
  tab.reload()
  expect shown_map(tab) == "214.. ..... ..... ..5.. ....3"
  expect tab.is_visible("Row 2, column 1: blank, notes 3")
}

// Earlier pages read this text too, and rules/reading.stet goes by the order of its names.
test "the saved text has these names, in this order" {
  tab = open_tab(small_range)
  type_row(tab, 1, "1")
  type_notes(tab, 1, 2, "3")
  ticket = `"ticket":{"size":4,"grade":"stroll","number":1}`
  marks = `"placed":[{"cell":{"row":0,"column":0},"height":1}],`
    + `"notes":[{"cell":{"row":0,"column":1},"height":3}]`
  ending = `"is_finished":false,"was_ever_finished":false}],"set_aside":[]}`
  expect saved_text(tab) == `{"records":[{` + "{ticket},{marks},{ending}"
  tab.click("Start over")
  expect saved_text(tab)
    == `{"records":[{` + ticket + `,"placed":[],"notes":[],"cleared":{` + "{marks}},{ending}"
}
