test is_order {
  [2, 3, 1] => true
  [2, 0, 1] => false
  [2, 2, 1] => false
  [2, 4, 1] => false
}

test "the orders of three heights have the right clues" {
  clues = Orders(3).all.map(order => (order.camps_forward, order.camps_backward))
  expect clues == [(3, 1), (2, 2), (2, 2), (2, 2), (2, 2), (1, 3)]
}

// These are the published counts of permutations by their longest increasing subsequence, which
// is sequence A047874 in the OEIS.
test "as many orders of seven have each clue as the mathematicians say" {
  orders = Orders(7)
  counts = List.filled_by(7, i => orders.all.count(order => order.camps_forward == i + 1))
  expect counts == [1, 428, 2332, 1821, 421, 36, 1]
}
