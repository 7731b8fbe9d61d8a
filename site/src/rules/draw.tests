import ./grid { Line }
import ./helpers { fresh_climb, grid_of, line_of, mark }
import ./model { after_steps, orders_that_fit, steps_finish, steps_on_offer }
import ./ticket { Grade, TicketNumber, TicketSize }

test "5 × 5 Trek no. 3 is hard enough, since its first step weighs four orders" {
  expect is_hard_enough(Ticket { size: 5, grade: :trek, number: 3 })
  stuck = after_steps("5-trek-3", 3)
  expect stuck.entries == grid_of("...4. 3.... ....4 ..... .....")
  expect stuck.entries == stuck.puzzle.givens
  column = Line { axis: :column, index: 0 }
  expect steps_on_offer(stuck, 4) == [(column, mark(4, 0, 4))]
  expect orders_that_fit(stuck, column) == ["13254", "13524", "23154", "23514"].map(line_of)
}

test "5 × 5 Expedition no. 11 is hard enough, since one of its steps weighs five orders" {
  expect is_hard_enough(Ticket { size: 5, grade: :expedition, number: 11 })
  stuck = after_steps("5-expedition-11", 4)
  expect stuck.entries == grid_of("..... ..... ..... 43521 5....")
  column = Line { axis: :column, index: 1 }
  expect steps_on_offer(stuck, 6).map(((line, found)) => (line, found.height)) == [(column, 4)]
  expect orders_that_fit(stuck, column).size == 5
}

test "5 × 5 Expedition no. 1 is too easy, since even a Stroll's steps finish it" {
  expect not is_hard_enough(Ticket { size: 5, grade: :expedition, number: 1 })
  expect steps_finish("5-expedition-1", 3)
}

// How many of the first 300 ranges at 5 × 5 an easier grade's steps finish.
fn count_finished(grade: Grade, easier: Grade) -> Int {
  puzzles = List.filled_by(300, at => fresh_climb("5-{grade.name}-{at + 1}").puzzle)
  puzzles.count(puzzle => not puzzle.is_too_hard_for(easier))
}

test count_finished {
  :trek, :stroll       => 193
  :expedition, :trek   => 277
  :expedition, :stroll => 189
}

test "a range is hard enough just if the model's steps for the grade below get stuck" (
  number: TicketNumber,
) {
  set_time_limit(2m)
  (grade, max_orders) = each((Grade.trek, 3), (Grade.expedition, 4))
  ticket = Ticket { size: 5, grade, number }
  expect is_hard_enough(ticket) == not steps_finish(ticket.code(), max_orders)
}

test "every Stroll is hard enough, and so is every range at 4 × 4" (ticket: Ticket) {
  expect is_hard_enough(Ticket { ..ticket, grade: :stroll })
  expect is_hard_enough(Ticket { ..ticket, size: 4 })
}

// There are 99,999 numbers, so if one in 50 will do, there are thousands.
test "at every size and grade, more than one number in 50 is hard enough" {
  set_time_limit(2m)
  (size, grade) = (TicketSize(each(4..=7)), each(Grade.all))
  spread = List.filled_by(100, at => Ticket { size, grade, number: TicketNumber(999 * (at + 1)) })
  expect spread.count(ticket => is_hard_enough(ticket)) > 2
}

const first_ticket = Ticket { size: 5, grade: :stroll, number: 4 }

// Has the next draws come up with these numbers.
fn load_dice(numbers: [Int]) {
  for number in numbers { Random.below.answer_next(number - 1) }
}

test "a long run of easy ranges is passed over to its end" {
  load_dice(List.filled(1000, 1) + [11])
  expect draw(5, :expedition, first_ticket).number == 11
}

test "the range that's open isn't drawn again" {
  load_dice([4, 99_999])
  expect draw(5, :stroll, first_ticket).number == 99_999
}
