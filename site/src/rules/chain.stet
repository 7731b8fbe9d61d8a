// Chains of camps. A team walks along a line of peaks and may skip any of them, but each camp has
// to be higher than its last. A chain lists the positions at which it camps, counting from 0.

// The height of a peak that hasn't been filled in. Nobody can camp there.
pub const blank = 0

pub spec fn is_chain(heights: [Int], camps: [Int]) -> Bool {
  (every camp in camps { 0 <= camp < heights.size and heights[camp] != blank })
    and every i in 1..camps.size {
      camps[i - 1] < camps[i] and heights[camps[i - 1]] < heights[camps[i]]
    }
}

// Finds one of the longest chains.
pub fn best_chain(heights: [Int]) -> List<Int> {
  claim is_chain(heights, result)
  claim every camps: List<Int> {
    if is_chain(heights, camps) { camps.size <= result.size }
  }

  chains = chains_to_each_peak(heights)
  best = chains.max_by(chain => chain.size) else []
  prove every camps: List<Int> {
    if is_chain(heights, camps) { camps.size <= best.size }
  } by {
    never_overtakes(heights, chains, camps)
  }

  best
}

// What a clue counts.
pub fn most_camps(heights: [Int]) -> Int {
  claim any camps: List<Int> { is_chain(heights, camps) and camps.size == result }
  claim every camps: List<Int> {
    if is_chain(heights, camps) { camps.size <= result }
  }

  best_chain(heights).size
}

// For each peak, finds a longest chain that ends there. A blank gets an empty one.
fn chains_to_each_peak(heights: [Int]) -> List<List<Int>> {
  claim result.size == heights.size and are_best_chains(heights, result)

  var chains = List<List<Int>>()
  for position, height in heights {
    invariant chains.size == position and are_best_chains(heights, chains)

    var lead = List<Int>()
    for earlier, chain in chains {
      invariant is_chain(heights, lead)
      invariant if lead.last() is some(camp) { camp < position and heights[camp] < height }
      invariant every i in 0..earlier {
        if heights[i] < height { chains[i].size <= lead.size }
      }

      if heights[earlier] < height and chain.size > lead.size { lead = chain }
    }

    chains.push(if height == blank { [] } else { lead + [position] })
  }

  chains
}

// Each chain ends on its own peak, and is longer than those that end on earlier, lower ones.
spec fn are_best_chains(heights: [Int], chains: [List<Int>]) -> Bool {
  chains.size <= heights.size and every position, chain in chains {
    is_chain(heights, chain)
      and if heights[position] == blank {
        chain.is_empty()
      } else {
        chain.last() == position and every earlier in 0..position {
          if heights[earlier] < heights[position] { chains[earlier].size < chain.size }
        }
      }
  }
}

// By induction, a team that has made n camps stands on a peak whose best chain has at least n.
proof fn never_overtakes(heights: [Int], chains: [List<Int>], camps: [Int]) {
  require chains.size == heights.size and are_best_chains(heights, chains)
  require is_chain(heights, camps)
  claim every i in 0..camps.size { i < chains[camps[i]].size }
}
