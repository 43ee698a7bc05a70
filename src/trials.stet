// Trial datings. In each, every object is given one of its possible years at random.
//
// `run` gives the usual trials, and `run_trimmed` gives a rival's. A rival keeps the usual bins,
// but may spread objects over centuries beyond them, and all of those land in an outer slot. If
// that slot is a peak's valley, the pile would bury the peak just because the slot is so wide. So
// in a rival's trials, each outer slot is trimmed to one bin's width.
import parallel
import random { Rng }
import ./axis { Axis }
import ./collection { Group, Scope }
import ./dating { Dating }
import ./histogram { certain_in, is_inside, only_slot, possible_in, touches }
import ./years { Year }

// Every trial is kept until the peaks have been judged, so this bounds the memory that's needed.
pub type TrialCount = Int where 1 <= it <= 10_000

// The objects that one trial put in each slot. A digitized object has the same year in both lists.
pub data Trial { whole: List<Int>, digitized: List<Int> }

pub fn Trial.counts(self, scope: Scope) -> [Int] {
  match scope {
    :whole => @whole
    :digitized => @digitized
  }
}

// Whether the trial has a count for each slot.
pub spec fn fits(trial: Trial, axis: Axis) -> Bool {
  trial.whole.size == axis.slot_count() and trial.digitized.size == axis.slot_count()
}

// Each object is placed once, and each slot has all the objects that must be there, and no more
// than might be.
spec fn could_be_true(counts: [Int], groups: [Group], scope: Scope, axis: Axis) -> Bool {
  counts.sum() == groups.sum(group => group.count(scope)) and every slot in 0..counts.size {
    certain_in(groups, scope, axis, slot) <= counts[slot] <= possible_in(groups, scope, axis, slot)
  }
}

pub spec fn is_trial_of(trial: Trial, groups: [Group], axis: Axis) -> Bool {
  fits(trial, axis)
    and could_be_true(trial.whole, groups, :whole, axis)
    and could_be_true(trial.digitized, groups, :digitized, axis)
    and every slot in 0..axis.slot_count() { trial.digitized[slot] <= trial.whole[slot] }
}

pub fn run(groups: [Group], axis: Axis, count: TrialCount, seed: Int) -> List<Trial> {
  claim result.size == count
  claim every trial in result { is_trial_of(trial, groups, axis) }

  parallel.filled_by(count, index => run_one(groups, axis, seed, index).trial)
}

// The bins have the same counts in both trials, and neither outer slot has more in `trimmed`.
pub spec fn is_trimmed_from(trimmed: Trial, full: Trial, axis: Axis) -> Bool {
  fits(trimmed, axis)
    and is_trimmed(trimmed.whole, full.whole)
    and is_trimmed(trimmed.digitized, full.digitized)
}

spec fn is_trimmed(trimmed: [Int], full: [Int]) -> Bool {
  trimmed.size == full.size and every slot, count in trimmed {
    if 0 < slot < trimmed.size - 1 { count == full[slot] } else { count <= full[slot] }
  }
}

// Returns the trials that `run` does, except that the two outer slots count only the objects that
// are within one bin's width of the bins. They have to be the same trials, so that a rival that
// changes no dating can't make a peak depend on the conventions by luck.
pub fn run_trimmed(groups: [Group], axis: Axis, count: TrialCount, seed: Int) -> List<Trial> {
  claim result.size == count
  claim if run(groups, axis, count, seed) returns full {
    every at, trial in result { is_trimmed_from(trial, full[at], axis) }
  }

  outside = groups.filter(group => {
    only_slot(group.dating, axis) is some(slot) and not (1 <= slot <= axis.last_bin())
  })

  parallel.filled_by(count, index => trim(run_one(groups, axis, seed, index), outside, axis))
}

// The objects to take out of the two outer slots, since their years are more than one bin's width
// from the bins.
data Trimmings { earlier: Size = 0, later: Size = 0 }

fn Trimmings.add(edit self, year: Year, axis: Axis) {
  if year < axis.edges[1] - axis.width { @earlier += 1 }
  if year >= axis.edges[axis.last_bin() + 1] + axis.width { @later += 1 }
}

fn Trimmings.taken_from(self, take counts: List<Int>) -> List<Int> {
  counts[0] -= @earlier
  counts[counts.size - 1] -= @later
  counts
}

// A usual trial, with what `trim` needs to make it a rival's.
data Untrimmed {
  trial: Trial,
  whole_trimmings: Trimmings,
  digitized_trimmings: Trimmings,
  rng: Rng,
}

// An object that's certainly outside the bins hasn't needed a year so far. It gets one last of all,
// so that the other objects have the same years as in `run`.
fn trim(take untrimmed: Untrimmed, outside: [Group], axis: Axis) -> Trial {
  proved require fits(untrimmed.trial, axis)
  claim is_trimmed_from(result, (old untrimmed).trial, axis)

  for group in outside {
    for object in 0..group.objects {
      year = draw_year(group.dating, edit untrimmed.rng)
      untrimmed.whole_trimmings.add(year, axis)
      if object < group.digitized { untrimmed.digitized_trimmings.add(year, axis) }
    }
  }

  Trial {
    whole: untrimmed.whole_trimmings.taken_from(untrimmed.trial.whole),
    digitized: untrimmed.digitized_trimmings.taken_from(untrimmed.trial.digitized),
  }
}

// Both kinds of trial are drawn here, which is what keeps them the same. An object's year isn't
// kept, so the trimmings are counted as it's drawn, even for `run`, which has no use for them.
fn run_one(groups: [Group], axis: Axis, seed: Int, index: Int) -> Untrimmed {
  claim is_trial_of(result.trial, groups, axis)

  // Each trial has its own generator, so the result doesn't depend on the number of cores.
  var rng = random.stream(seed, index)
  var digitized = List.filled(axis.slot_count(), 0), digitized_trimmings = Trimmings {}
  for at, group in groups {
    invariant digitized.size == axis.slot_count()
    invariant digitized.sum() == groups[..at].sum(done => done.count(:digitized))
    invariant every slot in 0..axis.slot_count() {
      certain_in(groups[..at], :digitized, axis, slot)
        <= digitized[slot]
        <= possible_in(groups[..at], :digitized, axis, slot)
    }

    place(edit digitized, edit digitized_trimmings, group.dating, group.digitized, axis, edit rng)
  }

  var whole = digitized, whole_trimmings = digitized_trimmings
  for at, group in groups {
    invariant whole.sum()
      == digitized.sum()
        + groups[..at].sum(done => done.count(:whole))
        - groups[..at].sum(done => done.count(:digitized))
    invariant every slot in 0..axis.slot_count() {
      certain_in(groups[..at], :whole, axis, slot)
          - certain_in(groups[..at], :digitized, axis, slot)
        <= whole[slot] - digitized[slot]
        <= possible_in(groups[..at], :whole, axis, slot)
          - possible_in(groups[..at], :digitized, axis, slot)
    }

    invariant every slot in 0..axis.slot_count() { digitized[slot] <= whole[slot] }

    place(
      edit whole,
      edit whole_trimmings,
      group.dating,
      group.objects - group.digitized,
      axis,
      edit rng,
    )
  }

  Untrimmed { trial: Trial { whole, digitized }, whole_trimmings, digitized_trimmings, rng }
}

fn place(
  edit counts: List<Int>,
  edit trimmings: Trimmings,
  dating: Dating,
  objects: Size,
  axis: Axis,
  edit rng: Rng,
) {
  require counts.size == axis.slot_count()
  claim counts.size == (old counts).size and counts.sum() == (old counts).sum() + objects

  // No object lands in a slot that has none of its years, or leaves one that has them all.
  claim every slot in 0..counts.size {
    (if is_inside(dating, axis, slot) { objects } else { 0 })
      <= counts[slot] - (old counts)[slot]
      <= if touches(dating, axis, slot) { objects } else { 0 }
  }

  if objects == 0 { return }
  if only_slot(dating, axis) is some(slot) {
    counts[slot] += objects
    return
  }

  for placed in 0..objects {
    invariant every slot in 0..counts.size {
      0 <= counts[slot] - (old counts)[slot] <= if touches(dating, axis, slot) { placed } else { 0 }
    }

    year = draw_year(dating, edit rng)
    counts[axis.slot_of(year)] += 1
    trimmings.add(year, axis)
  }
}

// Picks any year, and keeps it with a chance that's in proportion to its weight. At least half of
// the picks are kept.
fn draw_year(dating: Dating, edit rng: Rng) -> Year {
  claim dating.first <= result <= dating.last

  loop {
    year = rng.between(dating.first, dating.last)
    if passes_slope(year - dating.first, dating.rise, edit rng)
        and passes_slope(dating.last - year, dating.fall, edit rng) {
      return year
    }
  }
}

fn passes_slope(from_end: Int, slope_years: Size, edit rng: Rng) -> Bool {
  from_end >= slope_years or rng.below(slope_years + 1) <= from_end
}

// The share of the trials that the band holds, at least.
pub const band_percent = 90

pub data Band { low: Int, high: Int }

pub spec fn count_in(trial: Trial, scope: Scope, slot: Int) -> Int {
  trial.counts(scope).get(slot) else 0
}

// At most a twentieth of the trials are beyond each end, and moving it inward would leave out more.
pub spec fn is_band_of(middle: Band, trials: [Trial], scope: Scope, slot: Int) -> Bool {
  20 * trials.count(trial => count_in(trial, scope, slot) < middle.low) <= trials.size
    and 20 * trials.count(trial => count_in(trial, scope, slot) <= middle.low) > trials.size
    and 20 * trials.count(trial => count_in(trial, scope, slot) > middle.high) <= trials.size
    and 20 * trials.count(trial => count_in(trial, scope, slot) >= middle.high) > trials.size
}

// Returns the range of a slot's counts, without the lowest and the highest twentieth of the trials.
pub fn band(trials: [Trial], scope: Scope, slot: Int) -> Band {
  require not trials.is_empty()
  claim result.low <= result.high
  claim is_band_of(result, trials, scope, slot)

  counts = trials.map(trial => trial.counts(scope)[slot]).sorted()
  left_out = counts.size * (100 - band_percent) / 200
  proof rank_in_trials(trials, scope, slot, counts, left_out)
  proof rank_in_trials(trials, scope, slot, counts, counts.size - 1 - left_out)
  Band { low: counts[left_out], high: counts[counts.size - 1 - left_out] }
}

// The band never dips into the core, or rises above the objects that might be in the slot.
pub proof fn band_is_possible(
  middle: Band,
  trials: [Trial],
  groups: [Group],
  scope: Scope,
  axis: Axis,
  slot: Int,
) {
  require 0 <= slot < axis.slot_count(), is_band_of(middle, trials, scope, slot)
  require every trial in trials { is_trial_of(trial, groups, axis) }
  claim certain_in(groups, scope, axis, slot) <= middle.low
  claim middle.high <= possible_in(groups, scope, axis, slot)
}

// Neither end of the digitized objects' band is above the whole collection's.
pub proof fn digitized_band_is_lower(part: Band, whole: Band, trials: [Trial], slot: Int) {
  require is_band_of(part, trials, :digitized, slot), is_band_of(whole, trials, :whole, slot)
  require every trial in trials {
    count_in(trial, :digitized, slot) <= count_in(trial, :whole, slot)
  }

  claim part.low <= whole.low and part.high <= whole.high
}

proof fn rank_in_trials(trials: [Trial], scope: Scope, slot: Int, counts: [Int], at: Int) {
  require 0 <= at < counts.size, counts.is_sorted()
  require is_permutation(counts, trials.map(trial => count_in(trial, scope, slot)))
  claim trials.count(trial => count_in(trial, scope, slot) < counts[at]) <= at
  claim trials.count(trial => count_in(trial, scope, slot) <= counts[at]) > at
  claim trials.count(trial => count_in(trial, scope, slot) > counts[at]) < counts.size - at
  claim trials.count(trial => count_in(trial, scope, slot) >= counts[at]) >= counts.size - at

  rank_in_sorted(counts, at)
}

proof fn rank_in_sorted(counts: [Int], at: Int) {
  require 0 <= at < counts.size, counts.is_sorted()
  claim counts.count(count => count < counts[at]) <= at
  claim counts.count(count => count <= counts[at]) > at
  claim counts.count(count => count > counts[at]) < counts.size - at
  claim counts.count(count => count >= counts[at]) >= counts.size - at
}
