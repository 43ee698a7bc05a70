// Trial datings. In each, every object is given one of its possible years at random.
import parallel
import random { Rng }
import ./axis { Axis }
import ./collection { Group, Scope }
import ./dating { Dating }
import ./histogram { only_slot }
import ./years { Year }

// Every trial is kept until the peaks have been judged, so this bounds the memory that's needed.
pub type TrialCount = Int where 1 <= it <= 10_000

// The objects that one trial put in each slot. A digitized object has the same year in both lists.
pub data Trial { whole: List<Int>, digitized: List<Int> }

pub fn Trial.counts(self, scope: Scope) -> [Int] {
  match scope {
    :whole => @whole
    :digitized => @digitized
  }
}

pub fn run(groups: [Group], axis: Axis, count: TrialCount, seed: Int) -> List<Trial> {
  parallel.filled_by(count, index => run_one(groups, axis, seed, index))
}

fn run_one(groups: [Group], axis: Axis, seed: Int, index: Int) -> Trial {
  claim result.whole.size == axis.slot_count() and result.digitized.size == axis.slot_count()

  // Each object is placed once.
  claim result.whole.sum() == groups.sum(group => group.objects)
  claim result.digitized.sum() == groups.sum(group => group.digitized)
  claim every slot in 0..axis.slot_count() { result.digitized[slot] <= result.whole[slot] }

  // Each trial has its own generator, so the result doesn't depend on the number of cores.
  var rng = random.stream(seed, index)
  var digitized = List.filled(axis.slot_count(), 0)
  for group in groups {
    place(edit digitized, group.dating, group.digitized, axis, edit rng)
  }

  var whole = digitized
  for at, group in groups {
    invariant whole.sum()
      == groups[..at].sum(done => done.objects) + groups[at..].sum(left => left.digitized)

    place(edit whole, group.dating, group.objects - group.digitized, axis, edit rng)
  }

  Trial { whole, digitized }
}

fn place(edit counts: List<Int>, dating: Dating, objects: Size, axis: Axis, edit rng: Rng) {
  require counts.size == axis.slot_count()
  claim counts.size == (old counts).size and counts.sum() == (old counts).sum() + objects
  claim every slot in 0..counts.size { counts[slot] >= (old counts)[slot] }

  // No object lands in a slot that has none of its years.
  claim every slot in 0..counts.size {
    if axis.edges[slot + 1] <= dating.first or dating.last < axis.edges[slot] {
      counts[slot] == (old counts)[slot]
    }
  }

  if objects == 0 { return }
  if only_slot(dating, axis) is some(slot) {
    counts[slot] += objects
    return
  }

  for _ in 0..objects { counts[axis.slot_of(draw_year(dating, edit rng))] += 1 }
}

// Picks any year, and keeps it with a chance that's in proportion to its weight. At least half of
// the picks are kept.
fn draw_year(dating: Dating, edit rng: Rng) -> Year {
  claim dating.first <= result <= dating.last

  loop {
    year = rng.between(dating.first, dating.last)
    if passes_slope(year - dating.first, dating.rise, edit rng)
        and passes_slope(dating.last - year, dating.fall, edit rng) {
      return year
    }
  }
}

fn passes_slope(from_end: Int, slope_years: Size, edit rng: Rng) -> Bool {
  from_end >= slope_years or rng.below(slope_years + 1) <= from_end
}

// The share of the trials that the band holds, at least.
pub const band_percent = 90

pub data Band { low: Int, high: Int }

// Returns the range of a slot's counts, without the lowest and the highest twentieth of the trials.
pub fn band(trials: [Trial], scope: Scope, slot: Int) -> Band {
  require not trials.is_empty()
  claim result.low <= result.high

  counts = trials.map(trial => trial.counts(scope)[slot]).sorted()
  left_out = counts.size * (100 - band_percent) / 200
  Band { low: counts[left_out], high: counts[counts.size - 1 - left_out] }
}
