test "a ticket's code reads back" (ticket: Ticket) {
  expect Ticket.from_code(ticket.code()) == ticket
}

test "a code that names no puzzle is refused" {
  for code in [
    "", "5-trek", "3-trek-1", "8-trek-1", "5-hike-1", "5-trek-0", "5-trek-100000", "5-trek-1-1",
  ] {
    expect Ticket.from_code(code) is none
  }
}
