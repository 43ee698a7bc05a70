fn summits(weights: [Int], rise: Int) -> List<(Int, Int)> {
  hills(weights, rise).map(hill => (Int(hill.first), Int(hill.last)))
}

fn yearly(bins: Int) -> Axis { Axis(1, bins, 1, :round) }

test "a hill runs from valley to valley" {
  expect hills([0, 0, 9, 4, 2, 2, 7, 0], 3) == [
    Hill { left_valley: 1, first: 2, top: 2, last: 2, right_valley: 4 },
    Hill { left_valley: 5, first: 6, top: 6, last: 6, right_valley: 7 },
  ]
}

test "a flat or rippled top is one summit" {
  expect summits([0, 9, 9, 9, 0], 3) == [(1, 3)]
  expect summits([0, 9, 8, 9, 8, 10, 0], 3) == [(1, 5)]
}

test "a bump on a slope, a cut-off slope and an empty histogram have no peak" {
  expect summits([0, 5, 4, 9, 0], 3) == [(3, 3)]
  expect summits([50, 9, 5, 1, 0], 3) == []
  expect summits([0, 1, 5, 9, 8], 3) == []
  expect summits([0, 0, 0], 1) == []
}

test "no summit has higher ground on its hill" (heights: [u8; 9], rise: Prominence) {
  weights = heights.map(height => Int(height))
  for hill in hills(weights, rise) { expect holds(hill, weights, rise) }
}

// With so few heights, ties are common.
type Height = Int where 0 <= it <= 6

// Whether the weights fall by `depth` on both sides before they're any higher. Of bins that tie,
// the first is the top.
fn is_top(weights: [Int], top: Int, depth: Int) -> Bool {
  height = weights[top]
  var falls_before = false, falls_after = false
  for slot, weight in weights {
    if weight > height - depth { continue }
    if slot < top and weights[slot..top].all(other => other < height) { falls_before = true }
    if slot > top and weights[top..slot].all(other => other <= height) { falls_after = true }
  }

  falls_before and falls_after
}

test "hills match a model that tries every bin" (heights: [Height; 10], step: Height) {
  weights = heights.map(height => Int(height))
  depth = 1 + step / 2
  found = hills(weights, depth)
  expect found.map(hill => Int(hill.top))
    == List.filled_by(weights.size, slot => slot).filter(slot => is_top(weights, slot, depth))

  for at, hill in found {
    foot = weights[hill.top] - depth
    expect weights[hill.first..hill.last + 1].all(weight => weight > foot)
    expect weights[hill.first - 1] <= foot and weights[hill.last + 1] <= foot

    // A valley is the nearest of the lowest slots on the way to the next summit.
    start = if at == 0 { 0 } else { found[at - 1].last + 1 }
    end = if at == found.size - 1 { weights.size } else { found[at + 1].first }
    before = weights[start..hill.first].reversed()
    after = weights[hill.last + 1..end]
    expect before.find_min_by(weight => weight) == hill.first - 1 - hill.left_valley
    expect after.find_min_by(weight => weight) == hill.right_valley - hill.last - 1
  }
}

test "labels are in order, and no bin has two" (heights: [Height; 10], noises: [[Bool; 10]; 3]) {
  results = noises.map(noise => {
    counts = List.filled_by(heights.size, slot => heights[slot] + Int(noise[slot]))
    Trial { whole: counts, digitized: counts }
  })

  weights = heights.map(height => height * one)
  found = find(weights, one, 51, results, :whole, yearly(8))
  expect found.size <= hills(weights, one).size
  for at in 1..found.size { expect found[at - 1].hill.last < found[at].hill.first }
}

const middle = Hill { left_valley: 0, first: 2, top: 3, last: 3, right_valley: 5 }

test "a peak holds if the trial's high point is on its summit, and clear of the valleys" {
  expect holds(middle, [1, 2, 0, 3, 2, 1], 2)
  expect holds(middle, [1, 4, 5, 3, 2, 1], 2)
  expect not holds(middle, [1, 2, 5, 2, 2, 1], 2)
  expect not holds(middle, [1, 2, 0, 3, 2, 2], 2)
  expect not holds(middle, [1, 4, 0, 3, 2, 1], 2)
  expect not holds(middle, [1, 2, 0, 3, 3, 1], 2)
}

test "a peak stands if its top is clear of both valleys, wherever the high point is" {
  expect stands(middle, [1, 9, 0, 3, 9, 1], 2)
  expect not stands(middle, [2, 0, 9, 3, 0, 1], 2)
  expect not stands(middle, [1, 0, 9, 3, 0, 2], 2)

  (peaked, flat) = ([0, 0, 0, 5, 0, 0], [0, 1, 1, 1, 1, 1])
  results = [peaked, flat, peaked].map(counts => Trial { whole: counts, digitized: flat })
  found = [Peak { hill: middle, held: 1, trials: 1 }]
  expect standing_percents(found, one, results, :whole, yearly(4)) == [66]
  expect standing_percents(found, one, results, :digitized, yearly(4)) == [0]
}

test "half of the trials isn't most of them" {
  peaked = Trial { whole: [0, 0, 0, 5, 0, 0], digitized: [0, 0, 0, 0, 0, 0] }
  flat = Trial { whole: [0, 1, 1, 1, 1, 1], digitized: [0, 0, 0, 0, 0, 0] }
  expect persistent([middle], one, 51, [peaked, flat], :whole, yearly(4)).is_empty()
  expect persistent([middle], one, 51, [peaked, flat, peaked], :whole, yearly(4))
      .map(peak => peak.percent())
    == [66]
  expect persistent([middle], one, 67, [peaked, flat, peaked], :whole, yearly(4)).is_empty()
  expect persistent([middle], one, 51, [peaked], :digitized, yearly(4)).is_empty()
}

test "a summit is broadened no more than it has to be" {
  weights = [0, 7 * one, 9 * one, 10 * one, 0]
  for (counts, first) in [([0, 7, 9, 10, 0], 3), ([0, 7, 10, 9, 0], 2), ([0, 10, 7, 9, 0], 1)] {
    found = find(weights, one, 51, [Trial { whole: counts, digitized: counts }], :whole, yearly(3))
    expect found.map(peak => (Int(peak.hill.first), Int(peak.hill.last))) == [(first, 3)]
  }
}

test "a bin that's a year short is judged at its full width, in the trials too" {
  // The bins are 3-2 BC, 1 BC, AD 1 and AD 2-3.
  axis = Axis(-2, 3, 2, :round)
  expect heights_of([5, 4, 3, 1, 2, 5], axis) == [5, 4, 6, 2, 2, 5]

  counts: List<Int> = [0, 4, 3, 1, 2, 0]
  heights = heights_of(counts.map(count => count * one), axis)
  found = find(heights, one, 51, [Trial { whole: counts, digitized: counts }], :whole, axis)
  expect found.map(peak => axis.label(peak.hill.first, peak.hill.last)) == ["1 BC"]
}
