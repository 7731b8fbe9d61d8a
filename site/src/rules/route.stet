// What's drawn when a clue is selected: a best chain through the entries, and how the clue stands.
import ./chain { best_chain, is_chain, most_camps }
import ./clues { Team, Verdict, can_finish, judge }

// The entries are in the order that the team meets them, and the camps are positions among those.
pub type Route {
  pub readonly team: Team,
  pub readonly clue: Int,
  pub readonly entries: List<Int>,
  pub readonly camps: List<Int>,
  pub readonly verdict: Verdict,
}
  claim is_chain(@entries, @camps) and @camps.size == most_camps(@entries)
  claim (@verdict == :too_long) == (@camps.size > @clue)
  claim if @verdict is :short(best) {
    can_finish(@entries, best) and most_camps(best) < @clue and every heights: List<Int> {
      if can_finish(@entries, heights) { most_camps(heights) <= most_camps(best) }
    }
  }

pub fn Route.new(team: Team, clue: Int, entries: [Int]) -> Route {
  claim result.team == team and result.clue == clue and result.entries == entries
  claim result.verdict == judge(entries, clue)

  Route { team, clue, entries, camps: best_chain(entries), verdict: judge(entries, clue) }
}

// How many camps too many the team makes, or how many too few as a negative number.
pub fn Route.error(self) -> Int {
  claim (result > 0) == (@verdict == :too_long) and (result != 0) == @verdict.is_broken()
  claim if result > 0 { most_camps(@entries) == @clue + result }

  // A shortfall is what's still missing when the blanks are filled in the best way.
  claim if @verdict is :short(best) {
    most_camps(best) == @clue + result and every heights: List<Int> {
      if can_finish(@entries, heights) { most_camps(heights) <= @clue + result }
    }
  }

  match @verdict {
    :too_long => @camps.size - @clue
    :short(best) => most_camps(best) - @clue
    :open | :met => 0
  }
}
