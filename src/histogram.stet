// Spreads the objects' weight over the bins.
import ./axis { Axis }
import ./collection { Group, Scope }
import ./dating { Dating, one, weight_never_drops }

// Each list has an item for each slot of the axis.
pub data Histogram {
  weights: List<Int>,  // in billionths of an object
  certain: List<Int>,  // the objects that can't be anywhere else
}

// Whether every year that's possible for the dating is in the slot.
pub spec fn is_inside(dating: Dating, axis: Axis, slot: Int) -> Bool {
  0 <= slot < axis.slot_count()
    and axis.edges[slot] <= dating.first
    and dating.last < axis.edges[slot + 1]
}

pub fn Histogram.new(groups: [Group], scope: Scope, axis: Axis) -> Histogram {
  claim result.weights.size == axis.slot_count() and result.certain.size == axis.slot_count()

  // Every dated object contributes exactly one in total.
  claim result.weights.sum() == one * groups.sum(group => group.count(scope))

  // The core is the objects that are certainly in the slot, and never sticks out of its bar.
  claim every slot in 0..axis.slot_count() {
    result.certain[slot] == groups.sum(group => if is_inside(group.dating, axis, slot) {
      group.count(scope)
    } else {
      0
    })
  }

  claim every slot in 0..axis.slot_count() {
    0 <= one * result.certain[slot] <= result.weights[slot]
  }

  var weights = List.filled(axis.slot_count(), 0), certain = List.filled(axis.slot_count(), 0)
  for at, group in groups {
    invariant weights.sum() == one * groups[..at].sum(done => done.count(scope))

    spread(edit weights, group.dating, group.count(scope), axis)
    if only_slot(group.dating, axis) is some(slot) { certain[slot] += group.count(scope) }
  }

  Histogram { weights, certain }
}

// Returns the slot that the dating is certainly in, if there is one.
pub fn only_slot(dating: Dating, axis: Axis) -> Int? {
  claim every slot: Int { (result == slot) == is_inside(dating, axis, slot) }

  slot = axis.slot_of(dating.first)
  if dating.last < axis.edges[slot + 1] { slot } else { none }
}

fn spread(edit weights: List<Int>, dating: Dating, objects: Size, axis: Axis) {
  require weights.size == axis.slot_count()
  claim weights.size == (old weights).size
  claim weights.sum() == (old weights).sum() + one * objects
  claim every slot in 0..weights.size {
    weights[slot]
      >= (old weights)[slot] + if is_inside(dating, axis, slot) { one * objects } else { 0 }
  }

  first = axis.slot_of(dating.first)
  last = axis.slot_of(dating.last)
  var given = 0
  for slot in first..last + 1 {
    invariant given == dating.weight_before(axis.edges[slot])
    invariant weights.sum() == (old weights).sum() + given * objects
    invariant every other in 0..weights.size {
      weights[other]
        >= (old weights)[other]
          + if other < slot and is_inside(dating, axis, other) { one * objects } else { 0 }
    }

    proof weight_never_drops(dating, axis.edges[slot], axis.edges[slot + 1])
    reached = dating.weight_before(axis.edges[slot + 1])
    weights[slot] += (reached - given) * objects
    given = reached
  }
}
