import ./histogram { Histogram }
import ./samples { Batch, View }

test "the years that are drawn follow the weights" {
  (rise, fall) = each((0, 0), (3, 3), (6, 0), (0, 6), (1, 4))
  dating = Dating { first: -2, last: 4, rise, fall }
  groups = [Group { dating, objects: 100_000, digitized: 0 }]
  axis = Axis(-2, 4, 1, :round)
  drawn = run(groups, axis, 1, 1)[0].whole
  for slot, weight in Histogram(groups, :whole, axis).weights {
    expected = F64(weight) / 1e9
    expect (F64(drawn[slot]) - expected).abs() <= 4.0 * expected.sqrt()
  }
}

test "each object is dated by itself, so a bin's count varies as coin tosses do" {
  (scope, objects) = each((Scope.whole, 100.0), (Scope.digitized, 36.0))
  groups = [
    Group { dating: Dating { first: 1810, last: 1829 }, objects: 50, digitized: 18 },
    Group { dating: Dating { first: 1815, last: 1824 }, objects: 50, digitized: 18 },
  ]
  results = run(groups, Axis(1810, 1829, 10, :round), 4000, 1)
  errors = results.map(trial => F64(trial.counts(scope)[1]) - objects / 2.0)

  // Both limits are over four times the error that 4,000 trials usually have.
  expect (errors.sum() / 4000.0).abs() < 0.07 * (objects / 4.0).sqrt()
  expect (errors.map(error => error * error).sum() / 4000.0 / (objects / 4.0) - 1.0).abs() < 0.1
}

test "no trial falls below the core" (batches: List<Batch>, view: View, seed: Int, scope: Scope) {
  groups = batches.map(batch => batch.group())
  axis = view.axis()
  results = run(groups, axis, 3, seed)
  for slot, certain in Histogram(groups, scope, axis).certain {
    expect band(results, scope, slot).low >= certain
  }
}

test "a seed repeats its trials, and trials differ" {
  groups = [Group { dating: Dating { first: 1700, last: 1799 }, objects: 200, digitized: 50 }]
  axis = Axis(1700, 1799, 10, :round)
  results = run(groups, axis, 2, 7)
  expect results == run(groups, axis, 2, 7)
  expect results != run(groups, axis, 2, 8)
  expect results[0] != results[1]
}

test "the band leaves out a twentieth of the trials at each end" {
  (count, low, high) = each((1, 1, 1), (19, 1, 19), (20, 2, 19), (100, 6, 95))
  results = List.filled_by(count, at => Trial { whole: [count - at], digitized: [0] })
  expect band(results, :whole, 0) == Band { low, high }
}

test "trimmed trials have the same bins, and count only what's within a bin's width of them" (
  batches: List<Batch>,
  view: View,
  seed: Int,
  scope: Scope,
) {
  groups = batches.map(batch => batch.group())
  axis = view.axis()
  end = axis.last_bin() + 1
  usual = run(groups, axis, 3, seed)
  for at, trial in run_trimmed(groups, axis, 3, seed) {
    expect trial.counts(scope)[1..end] == usual[at].counts(scope)[1..end]
    for (slot, first) in [(0, axis.edges[1] - axis.width), (end, axis.edges[end])] {
      last = first + axis.width - 1
      must = groups.filter(group => first <= group.dating.first and group.dating.last <= last)
      might = groups.filter(group => first <= group.dating.last and group.dating.first <= last)
      count = trial.counts(scope)[slot]
      expect must.sum(group => group.count(scope))
        <= count
        <= might.sum(group => group.count(scope))
      expect count <= usual[at].counts(scope)[slot] and trial.digitized[slot] <= trial.whole[slot]
    }
  }
}

test "a trimmed slot's objects follow the weights, whether or not they may be in a bin" {
  // The bin is the 1820s. Of the dating's 100 years, so many are in the 1810s and the 1830s.
  (first, before, after) = each((1775, 10, 10), (1716, 6, 0), (1833, 0, 7), (1840, 0, 0))
  (scope, objects) = each((Scope.whole, 100_000), (Scope.digitized, 40_000))
  groups = [
    Group { dating: Dating { first, last: first + 99 }, objects: 100_000, digitized: 40_000 },
  ]
  trial = run_trimmed(groups, Axis(1820, 1829, 10, :round), 1, 1)[0]
  for (slot, near_years) in [(0, before), (2, after)] {
    expected = F64(objects * near_years / 100)
    expect (F64(trial.counts(scope)[slot]) - expected).abs() <= 4.0 * expected.sqrt()
  }
}
