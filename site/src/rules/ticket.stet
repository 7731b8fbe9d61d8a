// A ticket names one puzzle. The setter makes the same puzzle from it every time, so it's all that
// a link or a saved game needs.

pub const sizes = [4, 5, 6, 7]
pub const last_number = 99_999

pub type TicketSize = Int where 4 <= it <= 7
pub type TicketNumber = Int where 1 <= it <= last_number

// A grade limits how many orders one step of deduction may weigh, and says how much of the full
// set of clues and heights the setter has to leave in place.
pub table Grade | label: Str   | max_orders: Int | clue_percent: Int | height_percent: Int {
  stroll        | "Stroll"     | 3               | 75                | 15
  trek          | "Trek"       | 4               | 50                | 0
  expedition    | "Expedition" | 6               | 0                 | 0
}

// README.md promises these limits. They're repeated here because the other claims read the table.
claim Grade.stroll.max_orders == 3
  and Grade.trek.max_orders == 4
  and Grade.expedition.max_orders == 6

// The grade whose steps have to get stuck on a new range. A 4 × 4 map is too small to ask that of.
pub table grade_to_outdo(size: TicketSize, grade: Grade) -> Grade? {
  4 | _           => none
  _ | :stroll     => none
  _ | :trek       => Grade.stroll
  _ | :expedition => Grade.trek
}

pub data Ticket { size: TicketSize, grade: Grade, number: TicketNumber }

// How it's written in a link, such as "5-trek-120".
pub fn Ticket.code(self) -> Text { "{@size}-{@grade.name}-{@number}" }

pub fn Ticket.from_code(code: Str) -> Ticket? {
  [size, grade, number] = code.split('-').list() else return none
  Ticket {
    size: try TicketSize.of(try size.to_int()),
    grade: try Grade.from_name(grade),
    number: try TicketNumber.of(try number.to_int()),
  }
}

pub proof fn code_reads_back(ticket: Ticket) { claim Ticket.from_code(ticket.code()) == ticket }

pub fn Ticket.seed(self) -> Int { (@number * 10 + @size) * 10 + Int(@grade) }
