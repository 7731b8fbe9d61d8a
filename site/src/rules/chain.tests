import ./helpers { camps_slowly }

test most_camps {
  []                    => 0
  [0, 0, 0]             => 0
  [1, 2, 3, 4]          => 4
  [4, 3, 2, 1]          => 1
  [2, 2, 2]             => 1
  [0, 3, 0, 4]          => 2
  [5, 1, 2, 3, 4]       => 4
  [3, 6, 1, 2, 7, 4, 5] => 4
}

test "a team passes a tall peak by, if that gets it more camps" {
  expect best_chain([1, 5, 2, 3, 4]) == [0, 2, 3, 4]
}

type Peak = Int where 0 <= it <= 7
type Peaks = List<Peak> where it.size <= 7

test "no selection beats the best chain" (peaks: Peaks) {
  heights = peaks.map(peak => Int(peak))
  expect most_camps(heights) == camps_slowly(heights)
}
