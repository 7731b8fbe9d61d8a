// The orders in which a line can have each height once. There are at most 5,040, so the other
// rules work by looking through all of them.
import ./chain { blank, most_camps }
import ./clues { Heading }
import ./grid { GridSize }

// Whether a line has each height from 1 to its length, once.
pub fn is_order(heights: [Int]) -> Bool {
  claim result == every position, height in heights {
    1 <= height <= heights.size and every earlier in 0..position { heights[earlier] != height }
  }

  for position, height in heights {
    if not (1 <= height <= heights.size) or heights[..position].has(height) { return false }
  }

  true
}

// Whether filling in the blanks of `entries` can make `heights`.
pub fn completes(heights: [Int], entries: [Int]) -> Bool {
  claim result
    == (heights.size == entries.size
      and every position, entry in entries { entry == blank or entry == heights[position] })

  if heights.size != entries.size { return false }
  for position, entry in entries {
    if entry != blank and entry != heights[position] { return false }
  }

  true
}

// An order, with the clues that it would have at its two ends.
pub type Order {
  pub readonly heights: List<Int>,
  pub readonly camps_forward: Int,
  pub readonly camps_backward: Int,
}
  claim @camps_forward == most_camps(@heights)
  claim @camps_backward == most_camps(@heights.reversed())

fn Order.new(heights: [Int]) -> Order {
  Order {
    heights,
    camps_forward: most_camps(heights),
    camps_backward: most_camps(heights.reversed()),
  }
}

pub fn Order.camps(self, heading: Heading) -> Int {
  if heading == :forward { @camps_forward } else { @camps_backward }
}

pub type Orders { pub readonly size: GridSize, pub readonly all: List<Order> }
  claim every order in @all { order.heights.size == @size and is_order(order.heights) }
  // None is left out, so what's true of all of these is true of any line.
  claim every heights: List<Int> {
    if heights.size == @size and is_order(heights) {
      any order in @all { order.heights == heights }
    }
  }
  claim @all.all_distinct(order => order.heights)

pub fn Orders.new(size: GridSize) -> Orders {
  claim result.size == size

  var starts: List<List<Int>> = [[]]
  for length in 0..size {
    // The list has the beginning of every order, up to this length.
    invariant every heights: List<Int> {
      if heights.size == size and is_order(heights) { starts.has(heights[..length]) }
    }

    longer = lengthened(starts, length, size)
    prove every heights: List<Int> {
      if heights.size == size and is_order(heights) { longer.has(heights[..length + 1]) }
    } by {
      prove not heights[..length].has(heights[length])
    }

    starts = longer
  }

  Orders { size, all: starts.map(heights => Order(heights)) }
}

// Whether these could be the first heights of an order.
spec fn is_start(start: [Int], size: Int) -> Bool {
  every position, height in start {
    1 <= height <= size and every earlier in 0..position { start[earlier] != height }
  }
}

// Continues each start with each height that it hasn't used yet.
fn lengthened(starts: [List<Int>], length: Int, size: GridSize) -> List<List<Int>> {
  proved require every start in starts { start.size == length and is_start(start, size) }
  proved require starts.all_distinct(start => start)
  claim result.all_distinct(start => start)
  claim every start in result { start.size == length + 1 and is_start(start, size) }
  claim every start in starts {
    every height in 1..=size { start.has(height) or result.has(start + [height]) }
  }

  var longer = List<List<Int>>()
  for at, start in starts {
    for height in 1..=size {
      invariant every other in longer {
        other.size == length + 1
          and (starts[..at].has(other[..length])
            or (other[..length] == start and other[length] < height))
      }

      if not start.has(height) { longer.push(start + [height]) }
    }
  }

  longer
}
