// What the page says: every warning, every hint, and whatever describes a range, a cell or a clue.
// A view keeps only its controls' labels and its set prose, such as How to play. Rows and columns
// count from 1 here.
import ./open_hint { OpenHint }
import ./rules/chain { blank }
import ./rules/climb { Hint }
import ./rules/clues { Team }
import ./rules/deduction { Finding }
import ./rules/grid { Cell, Grid, Line }
import ./rules/logbook { Damage, Record }
import ./rules/route { Route }
import ./rules/ticket { Grade, Ticket, TicketSize }
import ./rules/ways { Reason }

// Warnings and notices

pub const broken_link = "That link doesn’t lead to a range, so here’s another."
pub const not_saved = "Your changes couldn't be saved on this device."

pub table damage_report(damage: Damage) -> Str {
  :part  => "Part of your logbook couldn't be read."
  :whole => "Your logbook couldn't be read."
}

pub const link_copied = "Link copied. It opens this range without your entries."

pub fn link_not_copied(link: Str) -> Text { "This browser wouldn’t copy the link. It’s {link}" }

// Ranges

const epithets: List<Text> = [
  "Ashen", "Silver", "Sleeping", "Whistling", "Crooked", "Amber", "Lonely", "Raven", "Cloudy",
  "Granite", "Frosted", "Shepherd’s", "Twilight", "Juniper", "Echoing", "Copper", "Marmot",
]

const landforms: List<Text> = [
  "Horns", "Fells", "Needles", "Crags", "Spires", "Teeth", "Crowns", "Sisters", "Pikes", "Towers",
  "Tors",
]

// The lists' lengths are both prime, so every pairing comes up.
pub fn range_name(ticket: Ticket) -> Text {
  "The {epithets[ticket.seed() % epithets.size]} {landforms[ticket.seed() % landforms.size]}"
}

pub fn dimensions(size: Int) -> Text { "{size} × {size}" }

pub fn ticket_summary(ticket: Ticket) -> Text {
  "{dimensions(ticket.size)} {ticket.grade.label}, no. {ticket.number}"
}

pub fn progress(record: Record) -> Text {
  placed = "{record.marks.placed.size} placed"
  if not record.is_climbed() { return placed }
  if record.is_under_way() { "Climbed, {placed}" } else { "Climbed" }
}

pub table grade_summary(size: TicketSize, grade: Grade) -> Str {
  _ | :stroll     => "Most of the clues, and a few heights to start from."
  4 | :trek       => "About half of the clues, and longer steps."
  4 | :expedition => "Not one clue to spare."
  _ | :trek       => "About half of the clues, and a step too hard for a Stroll."
  _ | :expedition => "Not one clue to spare, and a step too hard for a Trek."
}

// The map and its clues

fn line_name(line: Line) -> Text { "{line.axis.name} {line.index + 1}" }

fn cell_name(cell: Cell) -> Text { "row {cell.row + 1}, column {cell.column + 1}" }

// What a screen reader says of a cell.
pub fn cell_label(
  cell: Cell,
  height: Int,
  is_given: Bool,
  is_repeated: Bool,
  notes: [Int],
  marked: [Int],
) -> Text {
  capitalized(cell_name(cell))
    + (if height == blank { ": blank" } else { ": {height}" })
    + (if is_given { ", given" } else { "" })
    + (if is_repeated { ", repeated" } else { "" })
    + (if notes.is_empty() { "" } else { ", notes {listed(notes)}" })
    + (if marked.is_empty() { "" } else { ", the hint marks {listed(marked)}" })
}

// Such as "row 2 from the right".
fn approach(team: Team) -> Text { "{line_name(team.line)} from the {side(team)}" }

pub fn team_name(team: Team) -> Text { capitalized(approach(team)) }

pub fn side(team: Team) -> Str {
  match (team.line.axis, team.heading) {
    (:row, :forward) => "left"
    (:row, :backward) => "right"
    (:column, :forward) => "top"
    (:column, :backward) => "bottom"
  }
}

pub fn clue_label(route: Route) -> Text {
  standing = match route.verdict {
    :open => ""
    :met => ", met"
    :too_long => ", {route.error()} too many"
    :short(_) => ", {-route.error()} short"
  }

  "{team_name(route.team)}: {camps(route.clue)}{standing}"
}

pub fn side_view_label(line: Line) -> Text { "A side view of {line_name(line)}" }

pub fn headline(route: Route) -> Text {
  match route.verdict {
    :open => "{route.camps.size} of {camps(route.clue)} so far."
    :met => "Just right."
    :too_long => "{camps(route.error())} too many."
    :short(_) => "{camps(-route.error())} short."
  }
}

pub fn report(route: Route) -> Text {
  chain = listed(route.camps.map(position => route.entries[position]))
  match route.verdict {
    :open if route.camps.is_empty() => "There’s nowhere to camp until this line has a height."
    :open if not route.entries.has(blank) =>
      "The team can camp on {chain}, but this line repeats a height."
    :open => "A best chain through these entries camps on {chain}."
    :met => "The team can camp on {chain}, and no chain is longer."
    :too_long => "The clue is {route.clue}, but the team can camp on {chain}."
    :short(_) if route.entries.has(blank) => "The clue is {route.clue}, but however the blanks are filled, the team can make only {route.clue + route.error()}."
    :short(_) =>
      "The clue is {route.clue}, but the best that the team can do is to camp on {chain}."
  }
}

// Hints

// A sentence or two, in three parts so that the place can be in bold.
pub data Pointer { before: Text, place: Text, after: Text }

// What a hint says before Show me why. A wrong entry and wrong notes are explained at once.
pub fn where_to_look(hint: Hint) -> Pointer? {
  match hint {
    :mistake(_) | :wrong_notes(_) => none
    :only_height(mark) => look_at(cell_name(mark.cell), "It has only one candidate.")
    :only_place(line, _) => look_at(line_name(line), "One of its heights has only one place.")
    :ruling(ruling) => {
      candidates = ruling.reasons.size.with_noun("candidate", "candidates")
      look_at(approach(ruling.team), "Its clue rules out {candidates}.")
    }
    :next_step(finding) => {
      heights = finding.positions.size.with_noun("height", "heights")
      look_at(line_name(finding.line), "You can work out {heights} there.")
    }
  }
}

fn look_at(take place: Text, remark: Str) -> Pointer {
  Pointer { before: "Look at ", place, after: ". {remark}" }
}

pub fn explanation(open: OpenHint, entries: Grid) -> Text {
  match open.hint {
    :mistake(cell) => "The {entries.at(cell)} in {cell_name(cell)} doesn’t belong there."
    :wrong_notes(cell) => "The notes in {cell_name(cell)} leave out its height."
    :only_height(mark) => "Only the {mark.height} is left for {cell_name(mark.cell)}."
    :only_place(line, mark) => "The {mark.height} has only one place in {line_name(line)}."
    :ruling(ruling) => why_ruled_out(ruling.reasons[open.reason_index], ruling.clue)
    :next_step(finding) => orders_that_fit(finding)
  }
}

fn why_ruled_out(reason: Reason, clue: Int) -> Text {
  bound = if reason.camps > clue { "would make at least" } else { "could make at most" }
  "With the {reason.mark.height} in {cell_name(reason.mark.cell)}, the team {bound} {camps(reason.camps)}. Its clue is {clue}."
}

fn orders_that_fit(finding: Finding) -> Text {
  reading = direction(finding.line)
  place = "{line_name(finding.line)}, its clues and the lines that cross it"
  if finding.orders.size == 1 { return "Only one order fits {place}. From {reading}:" }
  agreed = listed(finding.positions.map(position => finding.height_at(position)))
  "Only {finding.orders.size} orders fit {place}, and they agree on the {agreed}. From {reading}:"
}

pub fn way_label(line: Line, way: [Int], chain: [Int]) -> Text {
  "One way, from {direction(line)}: {listed(way)}. The team camps on {listed(chain)}."
}

fn direction(line: Line) -> Str {
  if line.axis == :row { "left to right" } else { "top to bottom" }
}

// Numbers and lists

fn camps(count: Int) -> Text { count.with_noun("camp", "camps") }

pub fn signed(number: Int) -> Text {
  if number < 0 { "−{-number}" } else { "+{number}" }
}

// Such as "1, 2 and 5".
pub fn listed(numbers: [Int]) -> Text {
  names = numbers.map(number => "{number}")
  if names.size <= 1 { return names.join("") }
  "{names[..names.size - 1].join(", ")} and {names[names.size - 1]}"
}

fn capitalized(text: Str) -> Text { text[..1].upper_ascii() + text[1..] }
