// Which new range a player is set. A ticket has to open the same puzzle for good, so the setter
// can't make an easy one harder. Its number is passed over instead.
import ./puzzle { Puzzle }
import ./ticket { Grade, Ticket, TicketSize, grade_to_outdo, last_number }

// Every range that's hard enough is as likely as any other, apart from the one that's already open.
//
// It never gives up, since it would then have nothing to offer but an easy range. The scarcest are
// the 5 × 5 Expeditions, which take about 15 tries.
pub fn draw(size: TicketSize, grade: Grade, open: Ticket) -> Ticket {
  loop {
    ticket = Ticket { size, grade, number: 1 + Random.below(last_number) }
    if ticket != open and is_hard_enough(ticket) { return ticket }
  }
}

fn is_hard_enough(ticket: Ticket) -> Bool {
  easier = grade_to_outdo(ticket.size, ticket.grade) else return true
  Puzzle.set(ticket).is_too_hard_for(easier)
}
