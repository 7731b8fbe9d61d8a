// The page's address, which names a range. Ranges are opened by way of it, so that Back returns to
// the last one.
import router
import ./rules/draw { draw, earns_its_name }
import ./rules/ticket { Grade, Ticket, TicketSize }

pub live linked_ticket = Ticket.from_code(router.query("range") else "")
pub live is_link_broken = router.query("range") is not none and @linked_ticket is none

pub fn set_out(size: TicketSize, grade: Grade, current: Ticket) {
  claim go_to.calls.size == 1
  claim before go_to(next, _) {
    next.size == size and next.grade == grade and earns_its_name(next)
  }

  go_to(draw(size, grade, current), current)
}

pub fn go_to(next: Ticket, current: Ticket) {
  // An address that names no range would mean another one after a reload.
  if @linked_ticket is none { router.replace("?range={current.code()}") }
  router.push("?range={next.code()}")
}
