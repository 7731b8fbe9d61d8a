import ./helpers { fresh_climb, line_of, mark }

const row_4 = Line { axis: :row, index: 3 }

test "the first clue of The Cloudy Tors rules out three candidates, with or without its notes" {
  var climb = fresh_climb("5-stroll-4")
  if each(false, true) { climb.fill_notes() }
  ruling = easiest_ruling(climb) else panic("none")
  expect ruling.team == Team { line: row_4, heading: :forward } and ruling.clue == 2
  expect ruling.marks() == [mark(3, 0, 1), mark(3, 0, 2), mark(3, 1, 4)]
  expect ruling.reasons.all(reason => reason.camps == 3)
  expect ["23514", "23541", "24531"].any(way => line_of(way) == ruling.reasons[1].way)
}

test "ways keep to the notes, and a team from the right still has its reasons in reading order" {
  var climb = fresh_climb("5-stroll-4")
  for note in [mark(3, 0, 3), mark(3, 0, 4), mark(3, 1, 2), mark(3, 1, 3)] {
    climb.toggle_note(note)
  }

  ruling = easiest_ruling(climb) else panic("none")
  expect ruling.team == Team { line: row_4, heading: :backward } and ruling.clue == 4
  expect ruling.reasons.size == 7 and ruling.marks().is_sorted_by(it => (it.cell.column, it.height))
  expect ruling.reasons[0].mark == mark(3, 0, 3) and ruling.reasons[0].camps == 3
}

test "ways that miss the clue on both sides rule nothing out, and nor does having no way" {
  ways = orders.Orders(4).all.filter(order => order.camps_forward is 1 | 3)
  expect nearest_miss(ways, :forward, 2) is none and nearest_miss([], :forward, 2) is none
  expect nearest_miss(ways, :forward, 4)?.camps_forward == 3
}
