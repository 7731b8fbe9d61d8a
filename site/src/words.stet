// What the page calls things. It counts rows and columns from 1.
import ./rules/chain { blank }
import ./rules/clues { Team }
import ./rules/deduction { Finding }
import ./rules/grid { Cell, Line }
import ./rules/logbook { Damage, Record }
import ./rules/route { Route }
import ./rules/ticket { Grade, Ticket, TicketSize }
import ./rules/ways { Reason }

const epithets: List<Text> = [
  "Ashen", "Silver", "Sleeping", "Whistling", "Crooked", "Amber", "Lonely", "Raven", "Cloudy",
  "Granite", "Frosted", "Shepherd’s", "Twilight", "Juniper", "Echoing", "Copper", "Marmot",
]

const landforms: List<Text> = [
  "Horns", "Fells", "Needles", "Crags", "Spires", "Teeth", "Crowns", "Sisters", "Pikes", "Towers",
  "Tors",
]

// The lists' lengths are both prime, so every pairing comes up.
pub fn range_name(ticket: Ticket) -> Text {
  "The {epithets[ticket.seed() % epithets.size]} {landforms[ticket.seed() % landforms.size]}"
}

pub fn dimensions(size: Int) -> Text { "{size} × {size}" }

pub fn ticket_summary(ticket: Ticket) -> Text {
  "{dimensions(ticket.size)} {ticket.grade.label}, no. {ticket.number}"
}

pub fn progress(record: Record) -> Text {
  placed = "{record.marks.placed.size} placed"
  if not record.is_climbed() { return placed }
  if record.is_under_way() { "Climbed, {placed}" } else { "Climbed" }
}

pub table damage_report(damage: Damage) -> Str {
  :part  => "Part of your logbook couldn't be read."
  :whole => "Your logbook couldn't be read."
}

pub table grade_summary(size: TicketSize, grade: Grade) -> Str {
  _ | :stroll     => "Most of the clues, and a few heights to start from."
  4 | :trek       => "About half of the clues, and longer steps."
  4 | :expedition => "Not one clue to spare."
  _ | :trek       => "About half of the clues, and a step too hard for a Stroll."
  _ | :expedition => "Not one clue to spare, and a step too hard for a Trek."
}

pub fn line_name(line: Line) -> Text { "{line.axis.name} {line.index + 1}" }

pub fn cell_name(cell: Cell) -> Text { "row {cell.row + 1}, column {cell.column + 1}" }

// Such as "row 2 from the right".
pub fn approach(team: Team) -> Text { "{line_name(team.line)} from the {side(team)}" }

pub fn team_name(team: Team) -> Text { capitalized(approach(team)) }

pub fn side(team: Team) -> Str {
  match (team.line.axis, team.heading) {
    (:row, :forward) => "left"
    (:row, :backward) => "right"
    (:column, :forward) => "top"
    (:column, :backward) => "bottom"
  }
}

pub fn capitalized(text: Str) -> Text { text[..1].upper_ascii() + text[1..] }

pub fn camps(count: Int) -> Text { count.with_noun("camp", "camps") }

pub fn signed(number: Int) -> Text {
  if number < 0 { "−{-number}" } else { "+{number}" }
}

pub fn clue_label(route: Route) -> Text {
  standing = match route.verdict {
    :open => ""
    :met => ", met"
    :too_long => ", {route.error()} too many"
    :short(_) => ", {-route.error()} short"
  }

  "{team_name(route.team)}: {camps(route.clue)}{standing}"
}

pub fn headline(route: Route) -> Text {
  match route.verdict {
    :open => "{route.camps.size} of {camps(route.clue)} so far."
    :met => "Just right."
    :too_long => "{camps(route.error())} too many."
    :short(_) => "{camps(-route.error())} short."
  }
}

pub fn report(route: Route) -> Text {
  chain = listed(route.camps.map(position => route.entries[position]))
  match route.verdict {
    :open if route.camps.is_empty() => "There’s nowhere to camp until this line has a height."
    :open if not route.entries.has(blank) =>
      "The team can camp on {chain}, but this line repeats a height."
    :open => "A best chain through these entries camps on {chain}."
    :met => "The team can camp on {chain}, and no chain is longer."
    :too_long => "The clue is {route.clue}, but the team can camp on {chain}."
    :short(_) if route.entries.has(blank) => "The clue is {route.clue}, but however the blanks are filled, the team can make only {route.clue + route.error()}."
    :short(_) =>
      "The clue is {route.clue}, but the best that the team can do is to camp on {chain}."
  }
}

pub fn why_ruled_out(reason: Reason, clue: Int) -> Text {
  bound = if reason.camps > clue { "would make at least" } else { "could make at most" }
  "With the {reason.mark.height} in {cell_name(reason.mark.cell)}, the team {bound} {camps(reason.camps)}. Its clue is {clue}."
}

pub fn way_label(line: Line, way: [Int], chain: [Int]) -> Text {
  "One way, from {direction(line)}: {listed(way)}. The team camps on {listed(chain)}."
}

fn direction(line: Line) -> Str {
  if line.axis == :row { "left to right" } else { "top to bottom" }
}

pub fn orders_that_fit(finding: Finding) -> Text {
  reading = direction(finding.line)
  place = "{line_name(finding.line)}, its clues and the lines that cross it"
  if finding.orders.size == 1 { return "Only one order fits {place}. From {reading}:" }
  agreed = listed(finding.positions.map(position => finding.height_at(position)))
  "Only {finding.orders.size} orders fit {place}, and they agree on the {agreed}. From {reading}:"
}

// Such as "1, 2 and 5".
pub fn listed(numbers: [Int]) -> Text {
  names = numbers.map(number => "{number}")
  if names.size <= 1 { return names.join("") }
  "{names[..names.size - 1].join(", ")} and {names[names.size - 1]}"
}
