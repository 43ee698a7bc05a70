// Finds the histogram's peaks, and keeps those that persist in most of the trials.
import ./collection { Scope }
import ./dating { one }
import ./trials { Trial }

// How far a peak has to stand above its valleys, in percent of the tallest bin.
pub type Prominence = Int where 1 <= it <= 100

// The percentage of the trials in which a peak has to hold. It's always most of them.
pub type Persistence = Int where 51 <= it <= 100

// These are slots. The summit is the bins from `first` to `last`, which are nearly as high as
// `top`.
pub data Hill { left_valley: Size, first: Size, top: Size, last: Size, right_valley: Size }
  where left_valley < first <= top <= last < right_valley

pub type Peak { pub readonly hill: Hill, pub readonly held: Size, pub readonly trials: Size }
  // Nothing can be labeled as a peak unless it held in more than half of the trials.
  claim 2 * @held > @trials

// Rounded down, so that 100% means every trial.
pub fn Peak.percent(self) -> Int { 100 * @held / @trials }

// In a trial, a peak holds if its top stands at least `rise` above both valleys, and some bin of
// its summit beats every bin of its slopes. The rise is measured at a bin that was chosen
// beforehand, since the highest of many bins would often clear it by luck.
spec fn is_held(hill: Hill, counts: [Int], rise: Int) -> Bool {
  hill.right_valley < counts.size
    and (counts[hill.top] - counts[hill.left_valley]) * one >= rise
    and (counts[hill.top] - counts[hill.right_valley]) * one >= rise
    and any best in hill.first..=hill.last {
      (every slot in hill.left_valley..hill.first { counts[slot] < counts[best] })
        and (every slot in hill.last + 1..=hill.right_valley { counts[slot] < counts[best] })
    }
}

spec fn is_counted_truly(peak: Peak, rise: Int, results: [Trial], scope: Scope) -> Bool {
  peak.trials == results.size
    and peak.held == results.count(trial => is_held(peak.hill, trial.counts(scope), rise))
}

// The top is the summit's highest bin, and stands at least `rise` above both valleys.
spec fn stands_out(hill: Hill, weights: [Int], rise: Int) -> Bool {
  hill.right_valley < weights.size
    and weights[hill.top] - weights[hill.left_valley] >= rise
    and weights[hill.top] - weights[hill.right_valley] >= rise
    and every slot in hill.first..=hill.last { weights[slot] <= weights[hill.top] }
}

spec fn persists(hill: Hill, rise: Int, needed: Int, results: [Trial], scope: Scope) -> Bool {
  100 * results.count(trial => is_held(hill, trial.counts(scope), rise)) >= needed * results.size
}

// Each is a peak of the histogram itself, and holds in as many trials as it says, which is enough.
pub spec fn all_persist(
  found: [Peak],
  weights: [Int],
  rise: Int,
  needed: Int,
  results: [Trial],
  scope: Scope,
) -> Bool {
  every peak in found {
    stands_out(peak.hill, weights, rise)
      and is_counted_truly(peak, rise, results, scope)
      and 100 * peak.held >= needed * peak.trials
  }
}

// Each of the candidates that holds in enough trials has been found.
pub spec fn none_is_missed(
  found: [Peak],
  candidates: [Hill],
  rise: Int,
  needed: Int,
  results: [Trial],
  scope: Scope,
) -> Bool {
  every hill in candidates {
    if persists(hill, rise, needed, results, scope) { found.any(peak => peak.hill == hill) }
  }
}

// The rise is the least that's so many percent of every bin, but a level histogram has no peaks.
pub spec fn is_required_rise(rise: Int, weights: [Int], prominence: Int) -> Bool {
  rise >= 1
    and (every bin in 1..weights.size - 1 { 100 * rise >= weights[bin] * prominence })
    and (rise == 1
      or any bin in 1..weights.size - 1 { 100 * (rise - 1) < weights[bin] * prominence })
}

// Returns how far, in billionths of an object, a peak has to stand above its valleys.
pub fn required_rise(weights: [Int], prominence: Prominence) -> Int {
  claim is_required_rise(result, weights, prominence)

  rise = tallest_bin(weights).mul_div(prominence, 100, :ceiling) else panic("it's part of a bin")
  max(rise, 1)
}

fn tallest_bin(weights: [Int]) -> Int {
  claim every bin in 1..weights.size - 1 { weights[bin] <= result }
  claim any bin in 1..weights.size - 1 { weights[bin] == result }

  weights[1..weights.size - 1].max() else panic("an axis has a bin")
}

// Returns the peaks that persist, from the earliest to the latest. The trials may agree on a hill
// without agreeing on its highest bin, so where no peak persists, ever broader summits are tried.
pub fn find(
  weights: [Int],
  rise: Int,
  needed: Persistence,
  results: [Trial],
  scope: Scope,
) -> List<Peak> {
  require rise >= 1, not results.is_empty()
  claim all_persist(result, weights, rise, needed, results, scope)
  claim if weights.all(weight => weight >= 0) and hills(weights, rise) returns candidates {
    none_is_missed(result, candidates, rise, needed, results, scope)
  }

  var found = List<Peak>(), depth = rise
  while depth <= tallest_bin(weights) {
    invariant depth >= rise and all_persist(found, weights, rise, needed, results, scope)
    invariant if depth == rise {
      found.is_empty()
    } else {
      none_is_missed(found, hills(weights, rise), rise, needed, results, scope)
    }

    unlabeled =
      hills(weights, depth).filter(hill => not found.any(peak => hill.overlaps(peak.hill)))
    found += persistent(unlabeled, rise, needed, results, scope)
    depth *= 2
  }

  found.sorted_by(peak => peak.hill.first)
}

fn Hill.overlaps(self, other: Hill) -> Bool { @first <= other.last and other.first <= @last }

// Returns the hills whose peak holds in enough of the trials.
fn persistent(
  candidates: [Hill],
  rise: Int,
  needed: Persistence,
  results: [Trial],
  scope: Scope,
) -> List<Peak> {
  require not results.is_empty()
  claim every peak in result { is_counted_truly(peak, rise, results, scope) }
  claim every peak in result { 100 * peak.held >= needed * peak.trials }
  claim every peak in result { candidates.has(peak.hill) }
  claim none_is_missed(result, candidates, rise, needed, results, scope)

  var found = List<Peak>()
  for hill in candidates {
    held = trials_held(hill, rise, results, scope)
    if 100 * held >= needed * results.size { found.push(Peak { hill, held, trials: results.size }) }
  }

  found
}

fn trials_held(hill: Hill, rise: Int, results: [Trial], scope: Scope) -> Size {
  claim result == results.count(trial => is_held(hill, trial.counts(scope), rise))

  var held: Size = 0
  for trial in results {
    if holds(hill, trial.counts(scope), rise) { held += 1 }
  }

  held
}

fn holds(hill: Hill, counts: [Int], rise: Int) -> Bool {
  require hill.right_valley < counts.size
  claim result == is_held(hill, counts, rise)

  best = counts[highest(counts, hill.first, hill.last)]
  best > counts[highest(counts, hill.left_valley, hill.first - 1)]
    and best > counts[highest(counts, hill.last + 1, hill.right_valley)]
    and (counts[hill.top] - max(counts[hill.left_valley], counts[hill.right_valley])) * one >= rise
}

fn highest(counts: [Int], first: Int, last: Int) -> Int {
  require 0 <= first <= last < counts.size
  claim first <= result <= last and every slot in first..=last { counts[slot] <= counts[result] }

  var best = first
  for slot in first..last + 1 {
    if counts[slot] > counts[best] { best = slot }
  }

  best
}

// Returns the places where the weights fall by `depth` on both sides before they climb any higher.
// The two outer slots hold all that's outside the bins, which is at least what the next bin would
// hold. So a slope that's cut off by the edge of the picture isn't taken for a peak.
pub fn hills(weights: [Int], depth: Int) -> List<Hill> {
  claim every hill in result { stands_out(hill, weights, depth) }

  var summits = List<(Int, Int)>()
  for top in 1..weights.size - 1 {
    invariant every summit in summits { is_summit(summit.0, summit.1, weights, depth) }

    if summit_around(weights, top, depth) is some(summit) { summits.push(summit) }
  }

  List.filled_by(summits.size, at => {
    (first, last) = summits[at]
    start = if at == 0 { 0 } else { summits[at - 1].1 + 1 }
    end = if at == summits.size - 1 { weights.size } else { summits[at + 1].0 }
    Hill {
      left_valley: nearest_lowest(weights, first - 1, start),
      first,
      top: highest(weights, first, last),
      last,
      right_valley: nearest_lowest(weights, last + 1, end - 1),
    }
  })
}

// Some bin from `first` to `last` stands at least `depth` above the slots on both sides of them.
spec fn is_summit(first: Int, last: Int, weights: [Int], depth: Int) -> Bool {
  1 <= first and last < weights.size - 1 and any top in first..=last {
    weights[top] - weights[first - 1] >= depth and weights[top] - weights[last + 1] >= depth
  }
}

// Returns the run of bins that are within `depth` of this one, if it's the first highest of them.
fn summit_around(weights: [Int], top: Int, depth: Int) -> (Int, Int)? {
  claim if result is some((first, last)) { is_summit(first, last, weights, depth) }

  height = weights[top]
  var first = top, last = top
  while weights[first - 1] > height - depth {
    first -= 1
    if first == 0 or weights[first] >= height { return none }
  }

  while weights[last + 1] > height - depth {
    last += 1
    if last == weights.size - 1 or weights[last] > height { return none }
  }

  (first, last)
}

fn nearest_lowest(weights: [Int], near: Int, far: Int) -> Int {
  require 0 <= near < weights.size
  claim 0 <= result < weights.size and weights[result] <= weights[near]

  var lowest = near, slot = near
  while slot != far {
    slot += (far - near).sign()
    if weights[slot] < weights[lowest] { lowest = slot }
  }

  lowest
}
