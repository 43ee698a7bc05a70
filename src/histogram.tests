import ./samples { Batch, View }

test "weight is shared out by years, and what's outside the bins is kept" {
  groups = [
    Group { dating: Dating { first: 1820, last: 1829 }, objects: 3, digitized: 1 },
    Group { dating: Dating { first: 1800, last: 1849 }, objects: 5, digitized: 0 },
  ]
  axis = Axis(1820, 1839, 10, :round)
  expect Histogram(groups, :whole, axis)
    == Histogram { weights: [2 * one, 4 * one, one, one], certain: [0, 3, 0, 0] }
  expect Histogram(groups, :digitized, axis)
    == Histogram { weights: [0, one, 0, 0], certain: [0, 1, 0, 0] }
}

// Works out one batch's chance of being in some years, a year at a time.
fn chance_between(batch: Batch, from: Int, until: Int) -> F64 {
  heights = List.filled_by(batch.rise, at => F64(at + 1) / F64(batch.rise + 1))
    + List.filled(batch.level + 1, 1.0)
    + List.filled_by(batch.fall, at => F64(batch.fall - at) / F64(batch.fall + 1))
  var inside = 0.0
  for at, height in heights {
    if from <= batch.first + at < until { inside += height }
  }

  inside / heights.sum()
}

test "matches a model that goes year by year" (batches: List<Batch>, view: View) {
  axis = view.axis()
  groups = batches.map(batch => batch.group())
  whole = Histogram(groups, :whole, axis)
  digitized = Histogram(groups, :digitized, axis)
  for slot in 0..axis.slot_count() {
    var expected = 0.0
    for batch in batches {
      chance = chance_between(batch, axis.edges[slot], axis.edges[slot + 1])
      expected += chance * F64(batch.digitized + batch.others)
    }

    rounding = F64(groups.sum(group => group.objects)) + 0.5
    expect (F64(whole.weights[slot]) - expected * 1e9).abs() <= rounding
    expect digitized.weights[slot] <= whole.weights[slot]
    expect digitized.certain[slot] <= whole.certain[slot]
  }
}
