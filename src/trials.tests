import ./histogram { Histogram }
import ./samples { Batch, View }

test "the years that are drawn follow the weights" {
  (rise, fall) = each((0, 0), (3, 3), (6, 0), (0, 6), (1, 4))
  dating = Dating { first: -2, last: 4, rise, fall }
  groups = [Group { dating, objects: 100_000, digitized: 0 }]
  axis = Axis(-2, 4, 1, :round)
  drawn = run(groups, axis, 1, 1)[0].whole
  for slot, weight in Histogram(groups, :whole, axis).weights {
    expected = F64(weight) / 1e9
    expect (F64(drawn[slot]) - expected).abs() <= 4.0 * expected.sqrt()
  }
}

test "each object is dated by itself, so a bin's count varies as coin tosses do" {
  (scope, objects) = each((Scope.whole, 100.0), (Scope.digitized, 36.0))
  groups = [
    Group { dating: Dating { first: 1810, last: 1829 }, objects: 50, digitized: 18 },
    Group { dating: Dating { first: 1815, last: 1824 }, objects: 50, digitized: 18 },
  ]
  results = run(groups, Axis(1810, 1829, 10, :round), 4000, 1)
  errors = results.map(trial => F64(trial.counts(scope)[1]) - objects / 2.0)

  // Both limits are over four times the error that 4,000 trials usually have.
  expect (errors.sum() / 4000.0).abs() < 0.07 * (objects / 4.0).sqrt()
  expect (errors.map(error => error * error).sum() / 4000.0 / (objects / 4.0) - 1.0).abs() < 0.1
}

test "no trial falls below the core" (batches: List<Batch>, view: View, seed: Int, scope: Scope) {
  groups = batches.map(batch => batch.group())
  axis = view.axis()
  results = run(groups, axis, 3, seed)
  for slot, certain in Histogram(groups, scope, axis).certain {
    expect band(results, scope, slot).low >= certain
  }
}

test "a seed repeats its trials, and trials differ" {
  groups = [Group { dating: Dating { first: 1700, last: 1799 }, objects: 200, digitized: 50 }]
  axis = Axis(1700, 1799, 10, :round)
  results = run(groups, axis, 2, 7)
  expect results == run(groups, axis, 2, 7)
  expect results != run(groups, axis, 2, 8)
  expect results[0] != results[1]
}

test "the band leaves out a twentieth of the trials at each end" {
  (count, low, high) = each((1, 1, 1), (19, 1, 19), (20, 2, 19), (100, 6, 95))
  results = List.filled_by(count, at => Trial { whole: [count - at], digitized: [0] })
  expect band(results, :whole, 0) == Band { low, high }
}
