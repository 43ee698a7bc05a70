// Spreads the objects' weight over the bins.
import ./axis { Axis }
import ./collection { Group, Scope }
import ./dating { Dating, one, weight_never_drops }

// Each list has an item for each slot of the axis.
pub data Histogram {
  weights: List<Int>,  // in billionths of an object
  certain: List<Int>,  // the objects that can't be anywhere else
}

// Whether every year that's possible for the dating is in the slot.
pub spec fn is_inside(dating: Dating, axis: Axis, slot: Int) -> Bool {
  0 <= slot < axis.slot_count()
    and axis.edges[slot] <= dating.first
    and dating.last < axis.edges[slot + 1]
}

// Whether any year that's possible for the dating is in the slot.
pub spec fn touches(dating: Dating, axis: Axis, slot: Int) -> Bool {
  0 <= slot < axis.slot_count()
    and axis.edges[slot] <= dating.last
    and dating.first < axis.edges[slot + 1]
}

// The part of one object's weight that's in the slot's years.
pub spec fn share(dating: Dating, axis: Axis, slot: Int) -> Int {
  if not (0 <= slot < axis.slot_count()) { return 0 }
  dating.weight_before(axis.edges[slot + 1]) - dating.weight_before(axis.edges[slot])
}

pub spec fn weight_in(groups: [Group], scope: Scope, axis: Axis, slot: Int) -> Int {
  groups.sum(group => share(group.dating, axis, slot) * group.count(scope))
}

// The objects that can't be anywhere but in the slot.
pub spec fn certain_in(groups: [Group], scope: Scope, axis: Axis, slot: Int) -> Int {
  groups.sum(group => if is_inside(group.dating, axis, slot) { group.count(scope) } else { 0 })
}

// The objects that might be in the slot.
pub spec fn possible_in(groups: [Group], scope: Scope, axis: Axis, slot: Int) -> Int {
  groups.sum(group => if touches(group.dating, axis, slot) { group.count(scope) } else { 0 })
}

pub fn Histogram.new(groups: [Group], scope: Scope, axis: Axis) -> Histogram {
  claim result.weights.size == axis.slot_count() and result.certain.size == axis.slot_count()

  // Every dated object contributes exactly one in total.
  claim result.weights.sum() == one * groups.sum(group => group.count(scope))

  // A bar has each object's share of its years, and its core is the objects that are certainly
  // there.
  claim every slot in 0..axis.slot_count() {
    result.weights[slot] == weight_in(groups, scope, axis, slot)
  }

  claim every slot in 0..axis.slot_count() {
    result.certain[slot] == certain_in(groups, scope, axis, slot)
  }

  // The core never sticks out of its bar.
  claim every slot in 0..axis.slot_count() {
    0 <= one * result.certain[slot] <= result.weights[slot]
  }

  // A bar has no weight from an object that can't be there.
  claim every slot in 0..axis.slot_count() {
    result.weights[slot] <= one * possible_in(groups, scope, axis, slot)
  }

  var weights = List.filled(axis.slot_count(), 0), certain = List.filled(axis.slot_count(), 0)
  for at, group in groups {
    invariant weights.sum() == one * groups[..at].sum(done => done.count(scope))

    spread(edit weights, group.dating, group.count(scope), axis)
    if only_slot(group.dating, axis) is some(slot) { certain[slot] += group.count(scope) }
  }

  prove every slot in 0..axis.slot_count() {
    0
      <= one * certain_in(groups, scope, axis, slot)
      <= weight_in(groups, scope, axis, slot)
      <= one * possible_in(groups, scope, axis, slot)
  } by {
    weight_is_bounded(groups, scope, axis, slot)
  }

  Histogram { weights, certain }
}

// Returns the slot that the dating is certainly in, if there is one.
pub fn only_slot(dating: Dating, axis: Axis) -> Int? {
  claim every slot: Int { (result == slot) == is_inside(dating, axis, slot) }

  slot = axis.slot_of(dating.first)
  if dating.last < axis.edges[slot + 1] { slot } else { none }
}

fn spread(edit weights: List<Int>, dating: Dating, objects: Size, axis: Axis) {
  require weights.size == axis.slot_count()
  claim weights.size == (old weights).size
  claim weights.sum() == (old weights).sum() + one * objects
  claim every slot in 0..weights.size {
    weights[slot] == (old weights)[slot] + share(dating, axis, slot) * objects
  }

  first = axis.slot_of(dating.first)
  last = axis.slot_of(dating.last)
  prove first <= last
  prove every other in 0..weights.size {
    if other < first or last < other { share(dating, axis, other) == 0 }
  } by {
    share_is_bounded(dating, axis, other)
  }

  var given = 0
  for slot in first..last + 1 {
    invariant given == dating.weight_before(axis.edges[slot])
    invariant weights.sum() == (old weights).sum() + given * objects

    reached = dating.weight_before(axis.edges[slot + 1])
    weights[slot] += (reached - given) * objects
    given = reached
  }
}

proof fn share_is_bounded(dating: Dating, axis: Axis, slot: Int) {
  claim 0 <= share(dating, axis, slot) <= one
  claim if is_inside(dating, axis, slot) { share(dating, axis, slot) == one }
  claim if not touches(dating, axis, slot) { share(dating, axis, slot) == 0 }

  if 0 <= slot < axis.slot_count() {
    weight_never_drops(dating, axis.edges[slot], axis.edges[slot + 1])
  }
}

proof fn weight_is_bounded(groups: [Group], scope: Scope, axis: Axis, slot: Int) {
  claim 0
    <= one * certain_in(groups, scope, axis, slot)
    <= weight_in(groups, scope, axis, slot)
    <= one * possible_in(groups, scope, axis, slot)

  if groups.last() is some(group) {
    weight_is_bounded(groups[..groups.size - 1], scope, axis, slot)
    share_is_bounded(group.dating, axis, slot)
  }
}

// No bar or core has more of the digitized objects than of all objects.
pub proof fn digitized_is_within_whole(groups: [Group], axis: Axis, slot: Int) {
  claim weight_in(groups, :digitized, axis, slot) <= weight_in(groups, :whole, axis, slot)
  claim certain_in(groups, :digitized, axis, slot) <= certain_in(groups, :whole, axis, slot)

  if groups.last() is some(group) {
    digitized_is_within_whole(groups[..groups.size - 1], axis, slot)
    share_is_bounded(group.dating, axis, slot)
  }
}
