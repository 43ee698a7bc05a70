fn summits(weights: [Int], rise: Int) -> List<(Int, Int)> {
  hills(weights, rise).map(hill => (Int(hill.first), Int(hill.last)))
}

test "a hill runs from valley to valley" {
  expect hills([0, 0, 9, 4, 2, 2, 7, 0], 3) == [
    Hill { left_valley: 1, first: 2, top: 2, last: 2, right_valley: 4 },
    Hill { left_valley: 5, first: 6, top: 6, last: 6, right_valley: 7 },
  ]
}

test "a flat or rippled top is one summit" {
  expect summits([0, 9, 9, 9, 0], 3) == [(1, 3)]
  expect summits([0, 9, 8, 9, 8, 10, 0], 3) == [(1, 5)]
}

test "a bump on a slope, a cut-off slope and an empty histogram have no peak" {
  expect summits([0, 5, 4, 9, 0], 3) == [(3, 3)]
  expect summits([50, 9, 5, 1, 0], 3) == []
  expect summits([0, 1, 5, 9, 8], 3) == []
  expect summits([0, 0, 0], 1) == []
}

test "no summit has higher ground on its hill" (heights: [u8; 9], rise: Prominence) {
  weights = heights.map(height => Int(height))
  for hill in hills(weights, rise) { expect holds(hill, weights, rise * one) }
}

const middle = Hill { left_valley: 0, first: 2, top: 3, last: 3, right_valley: 5 }

test "a peak holds if the trial's high point is on its summit, and clear of the valleys" {
  expect holds(middle, [1, 2, 0, 3, 2, 1], 2 * one)
  expect holds(middle, [1, 4, 5, 3, 2, 1], 2 * one)
  expect not holds(middle, [1, 2, 5, 2, 2, 1], 2 * one)
  expect not holds(middle, [1, 2, 0, 3, 2, 2], 2 * one)
  expect not holds(middle, [1, 4, 0, 3, 2, 1], 2 * one)
  expect not holds(middle, [1, 2, 0, 3, 3, 1], 2 * one)
}

test "half of the trials isn't most of them" {
  peaked = Trial { whole: [0, 0, 0, 5, 0, 0], digitized: [0, 0, 0, 0, 0, 0] }
  flat = Trial { whole: [0, 1, 1, 1, 1, 1], digitized: [0, 0, 0, 0, 0, 0] }
  expect persistent([middle], one, 51, [peaked, flat], :whole).is_empty()
  expect persistent([middle], one, 51, [peaked, flat, peaked], :whole).map(peak => peak.percent())
    == [66]
  expect persistent([middle], one, 67, [peaked, flat, peaked], :whole).is_empty()
  expect persistent([middle], one, 51, [peaked], :digitized).is_empty()
}
