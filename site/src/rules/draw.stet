// Which new range a player is set. A ticket has to open the same puzzle for good, so the setter
// can't make an easy one harder. Its number is passed over instead.
import ./puzzle { Puzzle }
import ./ticket { Grade, Ticket, TicketSize, grade_to_outdo, last_number }

// From 5 × 5 up, a Trek needs a step that weighs more than 3 orders, and an Expedition more than 4.
pub spec fn earns_its_name(ticket: Ticket) -> Bool {
  ticket.size < 5 or match ticket.grade {
    :stroll => true
    :trek => Puzzle.set(ticket).gets_stuck(3)
    :expedition => Puzzle.set(ticket).gets_stuck(4)
  }
}

// Every range that's hard enough is as likely as any other, apart from the one that's already open.
//
// It never gives up, since it would then have nothing to offer but an easy range. The scarcest are
// the 5 × 5 Expeditions, which take about 12 tries.
pub fn draw(size: TicketSize, grade: Grade, open: Ticket) -> Ticket {
  claim result.size == size and result.grade == grade and result != open
  claim earns_its_name(result)

  // The harm would be a range that's so hard that its own grade's steps get stuck too.
  claim if Puzzle.set(result) returns puzzle { not puzzle.gets_stuck(grade.max_orders) }

  loop {
    ticket = Ticket { size, grade, number: 1 + Random.below(last_number) }
    if ticket != open and is_hard_enough(ticket) { return ticket }
  }
}

fn is_hard_enough(ticket: Ticket) -> Bool {
  claim result == earns_its_name(ticket)

  easier = grade_to_outdo(ticket.size, ticket.grade) else return true
  Puzzle.set(ticket).is_too_hard_for(easier)
}
