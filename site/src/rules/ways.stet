// What a clue rules out. A way fills a line with each height once, keeping its entries and taking a
// candidate in each blank. Like an order, it's listed from the line's left or top end.
import ./chain { blank, most_camps }
import ./climb { Climb, Mark }
import ./clues { Heading, Team }
import ./grid { Line }
import ./orders { Order, is_order }

pub spec fn is_way(heights: [Int], climb: Climb, line: Line) -> Bool {
  heights.size == climb.entries.size and is_order(heights) and every position, height in heights {
    climb.entries.at(line.cell(position)) == height
      or climb.is_candidate(Mark { cell: line.cell(position), height })
  }
}

// Whether this is a way along the line that uses the candidate.
pub spec fn is_way_with(heights: [Int], mark: Mark, climb: Climb, line: Line) -> Bool {
  climb.is_candidate(mark)
    and line.has(mark.cell)
    and is_way(heights, climb, line)
    and heights[line.position_of(mark.cell)] == mark.height
}

pub spec fn camps_on(heights: [Int], team: Team) -> Int {
  if team.heading == :forward { most_camps(heights) } else { most_camps(heights.reversed()) }
}

// A clue rules out a candidate if some way uses it, and all that do give too few camps, or all give
// too many.
pub spec fn is_ruled_out(mark: Mark, climb: Climb, team: Team, clue: Int) -> Bool {
  (any way: List<Int> { is_way_with(way, mark, climb, team.line) })
    and ((every way: List<Int> {
      if is_way_with(way, mark, climb, team.line) { camps_on(way, team) < clue }
    })
      or every way: List<Int> {
        if is_way_with(way, mark, climb, team.line) { camps_on(way, team) > clue }
      })
}

// Of the ways that use a candidate, `way` comes nearest to the clue, and makes this many camps.
pub data Reason { mark: Mark, camps: Int, way: List<Int> }

// "With this candidate, the team would make at least so many camps", or "could make at most".
pub spec fn Reason.is_true(self, climb: Climb, team: Team, clue: Int) -> Bool {
  is_way_with(@way, @mark, climb, team.line)
    and camps_on(@way, team) == @camps
    and @camps != clue
    and every other: List<Int> {
      if is_way_with(other, @mark, climb, team.line) {
        if @camps > clue {
          camps_on(other, team) >= @camps
        } else {
          camps_on(other, team) <= @camps
        }
      }
    }
}

// The reasons are in reading order, and then lowest height first.
pub data Ruling { team: Team, clue: Int, reasons: List<Reason> }

pub fn Ruling.marks(self) -> List<Mark> { @reasons.map(reason => reason.mark) }

// Whether it has the team's own clue, and a true reason for each candidate which that rules out.
pub spec fn Ruling.is_true(self, climb: Climb) -> Bool {
  climb.puzzle.clues.get(@team) == @clue
    and not @reasons.is_empty()
    and are_the_reasons(@reasons, climb, @team, @clue)
}

spec fn are_the_reasons(reasons: [Reason], climb: Climb, team: Team, clue: Int) -> Bool {
  (every reason in reasons { reason.is_true(climb, team, clue) }) and every mark: Mark {
    if is_ruled_out(mark, climb, team, clue) {
      any reason in reasons { reason.mark == mark }
    }
  }
}

spec fn are_the_ways(ways: [Order], climb: Climb, line: Line) -> Bool {
  (every way in ways { is_way(way.heights, climb, line) }) and every heights: List<Int> {
    if is_way(heights, climb, line) {
      any way in ways { way.heights == heights }
    }
  }
}

// Of the clues that rule something out, takes the one whose line has the fewest ways.
pub fn easiest_ruling(climb: Climb) -> Ruling? {
  claim if result is some(ruling) { ruling.is_true(climb) }

  lines = climb.entries.lines().map(line => (line, ways_along(climb, line)))

  // The sort is stable, so ties go to rows, and then to the lowest line.
  for (line, ways) in lines.sorted_by(((_, ways)) => ways.size) {
    for heading in Heading.all {
      team = Team { line, heading }
      clue = climb.puzzle.clues.get(team) else continue
      reasons = reasons_from(climb, team, clue, ways)
      if not reasons.is_empty() { return Ruling { team, clue, reasons } }
    }
  }

  none
}

fn ways_along(climb: Climb, line: Line) -> List<Order> {
  claim are_the_ways(result, climb, line)

  choices = List.filled_by(climb.entries.size, position => {
    entry = climb.entries.at(line.cell(position))
    if entry == blank { climb.candidates(line.cell(position)) } else { [entry] }
  })

  climb.puzzle.orders.all.filter(order => is_among(order.heights, choices))
}

fn is_among(heights: [Int], choices: [List<Int>]) -> Bool {
  require heights.size == choices.size
  claim result == every position, height in heights { choices[position].has(height) }

  for position, height in heights {
    if not choices[position].has(height) { return false }
  }

  true
}

fn reasons_from(climb: Climb, team: Team, clue: Int, ways: [Order]) -> List<Reason> {
  proved require are_the_ways(ways, climb, team.line)
  claim are_the_reasons(result, climb, team, clue)

  climb.candidates_along(team.line)
    .filter_map(mark => reason_against(mark, climb, team, clue, ways))
}

fn reason_against(mark: Mark, climb: Climb, team: Team, clue: Int, ways: [Order]) -> Reason? {
  claim if are_the_ways(ways, climb, team.line)
      and climb.is_candidate(mark)
      and team.line.has(mark.cell) {
    if result is some(reason) {
      reason.mark == mark and reason.is_true(climb, team, clue)
    } else {
      not is_ruled_out(mark, climb, team, clue)
    }
  }

  position = team.line.position_of(mark.cell)
  way = try nearest_miss(ways.filter(it => it.heights[position] == mark.height), team.heading, clue)
  Reason { mark, camps: way.camps(team.heading), way: way.heights }
}

// Returns none unless all the ways make too many camps, or all make too few.
fn nearest_miss(ways: [Order], heading: Heading, clue: Int) -> Order? {
  fewest = try ways.min_by(way => way.camps(heading))
  if fewest.camps(heading) > clue { return fewest }
  most = try ways.max_by(way => way.camps(heading))
  if most.camps(heading) < clue { most } else { none }
}
