// What a move saves, when nothing goes wrong.
import test_tabs { open_tab }
import ./helpers { shown_map, type_row }

with test_tabs

test "entries and notes outlast a reload, and so does an undo" {
  tab = open_tab("/")
  type_row(tab, 1, "2.43")
  tab.click("Undo")
  tab.click("Notes")
  type_row(tab, 2, "3")
  tab.reload()
  expect shown_map(tab) == "214.. ..... ..... ..5.. ....3"
  expect tab.is_visible("Row 2, column 1: blank, notes 3")
}
