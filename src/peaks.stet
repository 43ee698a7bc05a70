// Finds the histogram's peaks, and keeps those that persist in most of the trials.
//
// In one trial, a peak *stands* if its top is still well above both of its valleys. It *holds* if
// it stands and the highest bin between those valleys is on its summit. A peak persists if it holds
// in enough of the usual trials. A rival's trials only ask whether it stands.
import ./axis { Axis }
import ./collection { Scope }
import ./dating { one }
import ./trials { Trial }

// How far a peak has to stand above its valleys, in percent of the tallest bin.
pub type Prominence = Int where 1 <= it <= 100

// The percentage of the trials in which a peak has to hold. It's always most of them.
pub type Persistence = Int where 51 <= it <= 100

// These are slots. The summit is the bins from `first` to `last`, which are nearly as high as
// `top`.
pub data Hill { left_valley: Size, first: Size, top: Size, last: Size, right_valley: Size }
  where left_valley < first <= top <= last < right_valley

pub type Peak { pub readonly hill: Hill, pub readonly held: Size, pub readonly trials: Size }
  // Nothing can be labeled as a peak unless it held in more than half of the trials.
  claim 2 * @held > @trials

// Rounded down, so that 100% means every trial.
pub fn Peak.percent(self) -> Int { 100 * @held / @trials }

// A bin that's a year short counts as if it had that year at the same rate, or the missing year
// zero would make a valley.
spec fn full_height(weight: Int, slot: Int, axis: Axis) -> Int {
  is_short =
    1 <= slot <= axis.last_bin() and axis.edges[slot + 1] - axis.edges[slot] == axis.width - 1
  if is_short and axis.width > 1 { weight * axis.width / (axis.width - 1) } else { weight }
}

// Returns the heights that peaks are judged by, in billionths of an object.
pub fn heights_of(weights: [Int], axis: Axis) -> List<Int> {
  claim result.size == weights.size
  claim every slot, weight in weights { result[slot] == full_height(weight, slot, axis) }

  List.filled_by(weights.size, slot => {
    weight = weights[slot]
    if axis.is_a_year_short(slot) { weight + weight / (axis.width - 1) } else { weight }
  })
}

fn trial_heights(trial: Trial, scope: Scope, axis: Axis) -> List<Int> {
  claim result.size == trial.counts(scope).size
  claim every slot, count in trial.counts(scope) {
    result[slot] == full_height(count * one, slot, axis)
  }

  heights_of(trial.counts(scope).map(count => count * one), axis)
}

// In a trial, a peak holds if its top stands at least `rise` above both valleys, and some bin of
// its summit beats every bin of its slopes. The rise is measured at a bin that was chosen
// beforehand, since the highest of many bins would often clear it by luck.
spec fn is_held(hill: Hill, heights: [Int], rise: Int) -> Bool {
  hill.right_valley < heights.size
    and heights[hill.top] - heights[hill.left_valley] >= rise
    and heights[hill.top] - heights[hill.right_valley] >= rise
    and any best in hill.first..=hill.last {
      (every slot in hill.left_valley..hill.first { heights[slot] < heights[best] })
        and (every slot in hill.last + 1..=hill.right_valley { heights[slot] < heights[best] })
    }
}

// In a rival's trial, a peak stands if its top is at least `rise` above both valleys.
spec fn is_standing(hill: Hill, trial: Trial, rise: Int, scope: Scope, axis: Axis) -> Bool {
  top = height_in(trial, hill.top, scope, axis)
  top - height_in(trial, hill.left_valley, scope, axis) >= rise
    and top - height_in(trial, hill.right_valley, scope, axis) >= rise
}

spec fn height_in(trial: Trial, slot: Int, scope: Scope, axis: Axis) -> Int {
  full_height(trials.count_in(trial, scope, slot) * one, slot, axis)
}

pub spec fn times_standing(
  hill: Hill,
  rise: Int,
  results: [Trial],
  scope: Scope,
  axis: Axis,
) -> Int {
  results.count(trial => is_standing(hill, trial, rise, scope, axis))
}

// Leaving objects out of the outer slots can only deepen a valley.
pub proof fn trimming_keeps_it_standing(
  hill: Hill,
  rise: Int,
  trimmed: [Trial],
  full: [Trial],
  scope: Scope,
  axis: Axis,
) {
  require hill.right_valley < axis.slot_count(), trimmed.size == full.size
  require every at, trial in trimmed { trials.is_trimmed_from(trial, full[at], axis) }
  claim times_standing(hill, rise, trimmed, scope, axis)
    >= times_standing(hill, rise, full, scope, axis)

  if not trimmed.is_empty() {
    trimming_keeps_it_standing(
      hill,
      rise,
      trimmed[..trimmed.size - 1],
      full[..full.size - 1],
      scope,
      axis,
    )
  }
}

spec fn is_counted_truly(
  peak: Peak,
  rise: Int,
  results: [Trial],
  scope: Scope,
  axis: Axis,
) -> Bool {
  peak.trials == results.size
    and peak.held
      == results.count(trial => is_held(peak.hill, trial_heights(trial, scope, axis), rise))
    and peak.held <= times_standing(peak.hill, rise, results, scope, axis)
}

// The top is the summit's highest bin, and stands at least `rise` above both valleys.
spec fn stands_out(hill: Hill, heights: [Int], rise: Int) -> Bool {
  hill.right_valley < heights.size
    and heights[hill.top] - heights[hill.left_valley] >= rise
    and heights[hill.top] - heights[hill.right_valley] >= rise
    and every slot in hill.first..=hill.last { heights[slot] <= heights[hill.top] }
}

spec fn persists(
  hill: Hill,
  rise: Int,
  needed: Int,
  results: [Trial],
  scope: Scope,
  axis: Axis,
) -> Bool {
  100 * results.count(trial => is_held(hill, trial_heights(trial, scope, axis), rise))
    >= needed * results.size
}

// Each is a peak of the histogram itself, and holds in as many trials as it says, which is enough.
pub spec fn all_persist(
  found: [Peak],
  heights: [Int],
  rise: Int,
  needed: Int,
  results: [Trial],
  scope: Scope,
  axis: Axis,
) -> Bool {
  every peak in found {
    stands_out(peak.hill, heights, rise)
      and is_counted_truly(peak, rise, results, scope, axis)
      and 100 * peak.held >= needed * peak.trials
  }
}

// Each of the candidates that holds in enough trials has been found.
pub spec fn none_is_missed(
  found: [Peak],
  candidates: [Hill],
  rise: Int,
  needed: Int,
  results: [Trial],
  scope: Scope,
  axis: Axis,
) -> Bool {
  every hill in candidates {
    if persists(hill, rise, needed, results, scope, axis) { found.any(peak => peak.hill == hill) }
  }
}

// The rise is the least that's so many percent of every bin, but a level histogram has no peaks.
pub spec fn is_required_rise(rise: Int, heights: [Int], prominence: Int) -> Bool {
  rise >= 1
    and (every bin in 1..heights.size - 1 { 100 * rise >= heights[bin] * prominence })
    and (rise == 1
      or any bin in 1..heights.size - 1 { 100 * (rise - 1) < heights[bin] * prominence })
}

// Returns how far, in billionths of an object, a peak has to stand above its valleys.
pub fn required_rise(heights: [Int], prominence: Prominence) -> Int {
  claim is_required_rise(result, heights, prominence)

  rise = tallest_bin(heights).mul_div(prominence, 100, :ceiling) else panic("it's part of a bin")
  max(rise, 1)
}

fn tallest_bin(heights: [Int]) -> Int {
  claim every bin in 1..heights.size - 1 { heights[bin] <= result }
  claim any bin in 1..heights.size - 1 { heights[bin] == result }

  heights[1..heights.size - 1].max() else panic("an axis has a bin")
}

// Returns the peaks that persist, from the earliest to the latest. The trials may agree on a hill
// without agreeing on its highest bin, so where no peak persists, ever broader summits are tried.
pub fn find(
  heights: [Int],
  rise: Int,
  needed: Persistence,
  results: [Trial],
  scope: Scope,
  axis: Axis,
) -> List<Peak> {
  require rise >= 1, not results.is_empty()
  claim all_persist(result, heights, rise, needed, results, scope, axis)
  claim if heights.all(height => height >= 0) and hills(heights, rise) returns candidates {
    none_is_missed(result, candidates, rise, needed, results, scope, axis)
  }

  var found = List<Peak>(), depth = rise
  while depth <= tallest_bin(heights) {
    invariant depth >= rise and all_persist(found, heights, rise, needed, results, scope, axis)
    invariant if depth == rise {
      found.is_empty()
    } else {
      none_is_missed(found, hills(heights, rise), rise, needed, results, scope, axis)
    }

    unlabeled =
      hills(heights, depth).filter(hill => not found.any(peak => hill.overlaps(peak.hill)))
    found += persistent(unlabeled, rise, needed, results, scope, axis)
    depth *= 2
  }

  found.sorted_by(peak => peak.hill.first)
}

fn Hill.overlaps(self, other: Hill) -> Bool { @first <= other.last and other.first <= @last }

// Returns the hills whose peak holds in enough of the trials.
fn persistent(
  candidates: [Hill],
  rise: Int,
  needed: Persistence,
  results: [Trial],
  scope: Scope,
  axis: Axis,
) -> List<Peak> {
  require not results.is_empty()
  claim every peak in result { is_counted_truly(peak, rise, results, scope, axis) }
  claim every peak in result { 100 * peak.held >= needed * peak.trials }
  claim every peak in result { candidates.has(peak.hill) }
  claim none_is_missed(result, candidates, rise, needed, results, scope, axis)

  tallies = trials_passed(:holding, candidates, rise, results, scope, axis)
  var found = List<Peak>()
  for at, hill in candidates {
    held = tallies[at]
    if 100 * held >= needed * results.size { found.push(Peak { hill, held, trials: results.size }) }
  }

  found
}

type Criterion = holding | standing

// Returns how many trials each of the candidates holds in, or stands in.
fn trials_passed(
  criterion: Criterion,
  candidates: [Hill],
  rise: Int,
  results: [Trial],
  scope: Scope,
  axis: Axis,
) -> List<Size> {
  claim result.size == candidates.size
  claim if criterion == :holding {
    every at, hill in candidates {
      result[at] == results.count(trial => is_held(hill, trial_heights(trial, scope, axis), rise))
    }
  }

  claim if criterion == :standing {
    every at, hill in candidates {
      result[at] == times_standing(hill, rise, results, scope, axis)
    }
  }

  // A peak that holds also stands.
  claim every at, hill in candidates {
    result[at] <= times_standing(hill, rise, results, scope, axis)
  }

  var passed = List.filled(candidates.size, Size(0))
  for trial in results {
    heights = trial_heights(trial, scope, axis)
    for at, hill in candidates {
      passes = match criterion {
        :holding => holds(hill, heights, rise)
        :standing => stands(hill, heights, rise)
      }

      if passes { passed[at] += 1 }
    }
  }

  passed
}

// Returns the percentage of a rival's trials in which each peak stands, rounded down.
pub fn standing_percents(
  found: [Peak],
  rise: Int,
  results: [Trial],
  scope: Scope,
  axis: Axis,
) -> List<Int> {
  require not results.is_empty()
  claim result.size == found.size
  claim every at, peak in found {
    result[at] == 100 * times_standing(peak.hill, rise, results, scope, axis) / results.size
  }

  stood = trials_passed(:standing, found.map(peak => peak.hill), rise, results, scope, axis)
  stood.map(count => 100 * count / results.size)
}

fn stands(hill: Hill, heights: [Int], rise: Int) -> Bool {
  heights[hill.top] - max(heights[hill.left_valley], heights[hill.right_valley]) >= rise
}

fn holds(hill: Hill, heights: [Int], rise: Int) -> Bool {
  require hill.right_valley < heights.size
  claim result == is_held(hill, heights, rise)

  best = heights[highest(heights, hill.first, hill.last)]
  best > heights[highest(heights, hill.left_valley, hill.first - 1)]
    and best > heights[highest(heights, hill.last + 1, hill.right_valley)]
    and stands(hill, heights, rise)
}

fn highest(heights: [Int], first: Int, last: Int) -> Int {
  require 0 <= first <= last < heights.size
  claim first <= result <= last and every slot in first..=last { heights[slot] <= heights[result] }

  var best = first
  for slot in first..last + 1 {
    if heights[slot] > heights[best] { best = slot }
  }

  best
}

// Returns the places where the heights fall by `depth` on both sides before they climb any higher.
// The two outer slots hold all that's outside the bins, which is at least what the next bin would
// hold. So a slope that's cut off by the edge of the picture isn't taken for a peak.
pub fn hills(heights: [Int], depth: Int) -> List<Hill> {
  claim every hill in result { stands_out(hill, heights, depth) }

  var summits = List<(Int, Int)>()
  for top in 1..heights.size - 1 {
    invariant every summit in summits { is_summit(summit.0, summit.1, heights, depth) }

    if summit_around(heights, top, depth) is some(summit) { summits.push(summit) }
  }

  List.filled_by(summits.size, at => {
    (first, last) = summits[at]
    start = if at == 0 { 0 } else { summits[at - 1].1 + 1 }
    end = if at == summits.size - 1 { heights.size } else { summits[at + 1].0 }
    Hill {
      left_valley: nearest_lowest(heights, first - 1, start),
      first,
      top: highest(heights, first, last),
      last,
      right_valley: nearest_lowest(heights, last + 1, end - 1),
    }
  })
}

// Some bin from `first` to `last` stands at least `depth` above the slots on both sides of them.
spec fn is_summit(first: Int, last: Int, heights: [Int], depth: Int) -> Bool {
  1 <= first and last < heights.size - 1 and any top in first..=last {
    heights[top] - heights[first - 1] >= depth and heights[top] - heights[last + 1] >= depth
  }
}

// Returns the run of bins that are within `depth` of this one, if it's the first highest of them.
fn summit_around(heights: [Int], top: Int, depth: Int) -> (Int, Int)? {
  claim if result is some((first, last)) { is_summit(first, last, heights, depth) }

  height = heights[top]
  var first = top, last = top
  while heights[first - 1] > height - depth {
    first -= 1
    if first == 0 or heights[first] >= height { return none }
  }

  while heights[last + 1] > height - depth {
    last += 1
    if last == heights.size - 1 or heights[last] > height { return none }
  }

  (first, last)
}

fn nearest_lowest(heights: [Int], near: Int, far: Int) -> Int {
  require 0 <= near < heights.size
  claim 0 <= result < heights.size and heights[result] <= heights[near]

  var lowest = near, slot = near
  while slot != far {
    slot += (far - near).sign()
    if heights[slot] < heights[lowest] { lowest = slot }
  }

  lowest
}
