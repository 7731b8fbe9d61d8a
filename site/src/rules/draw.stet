// Which new range a player is set. A ticket has to open the same puzzle for good, so the setter
// can't make an easy one harder. Its number is passed over instead.
import ./puzzle { Puzzle }
import ./ticket { Ticket, grade_to_outdo }

fn is_hard_enough(ticket: Ticket) -> Bool {
  easier = grade_to_outdo(ticket.size, ticket.grade) else return true
  Puzzle.set(ticket).is_too_hard_for(easier)
}
