// Says which phrases make a peak.
import ./axis { Axis }
import ./collection { Collection, Group, Scope, Source, Usage, total_weight }
import ./dating { weight_never_drops }
import ./histogram
import ./peaks { Hill }
import ./study { Series }

// The weight that a source's records put on a summit, in billionths of an object.
pub data Part { source: Source, records: Int, weight: Int }

spec fn is_part_of(part: Part, records: Collection, scope: Scope, from: Int, until: Int) -> Bool {
  records.usages.get(part.source) is some(usage)
    and part.records == collection.count_with_source(records.added, part.source, scope)
    and part.weight == usage.weight(scope, from, until) > 0
}

// Returns every source that puts weight on the hill's summit, the heaviest first.
pub fn of(hill: Hill, records: Collection, scope: Scope, axis: Axis) -> List<Part> {
  spec from = axis.edges[hill.first]
  spec until = axis.edges[hill.last + 1]

  // Each part has the records that have its source, and their weight. No other source has any.
  claim every part in result { is_part_of(part, records, scope, from, until) }
  claim every source, usage in records.usages {
    if usage.weight(scope, from, until) > 0 { result.any(part => part.source == source) }
  }

  claim result.sum(part => part.weight)
    == records.usages.values().sum(usage => usage.weight(scope, from, until))

  var parts = List<Part>()
  for source, usage in records.usages {
    invariant every part in parts { is_part_of(part, records, scope, from, until) }
    invariant every done, its_usage in records.usages {
      if not _rest.has(done) and its_usage.weight(scope, from, until) > 0 {
        parts.any(part => part.source == done)
      }
    }

    weight = weight_between(usage, scope, axis.edges[hill.first], axis.edges[hill.last + 1])
    if weight > 0 {
      parts.push(Part { source, records: usage.count(scope), weight })
    }
  }

  // Stated before the sort, which makes the proof much quicker.
  prove parts.sum(part => part.weight)
    == records.usages.values().sum(usage => usage.weight(scope, from, until))

  // UTF-8 sorts as its code points do. A curator's phrase may be spelled as the year columns' is.
  parts.sort_by(part => (-part.weight, part.source.text(), part.source is :year_columns(_)))
  parts
}

fn weight_between(usage: Usage, scope: Scope, from: Int, until: Int) -> Int {
  require from <= until
  claim result == usage.weight(scope, from, until) and result >= 0

  :dated(dating) = usage.reading else return 0
  proof weight_never_drops(dating, from, until)
  (dating.weight_before(until) - dating.weight_before(from)) * usage.count(scope)
}

// On any summit, the phrases add up to exactly the weight of the bars that `Study.new` claims.
pub proof fn phrases_add_up(
  hill: Hill,
  records: Collection,
  series: Series,
  scope: Scope,
  axis: Axis,
) {
  require hill.right_valley < axis.slot_count()
  require study.has_true_bars(series, records.groups(), scope, axis)
  claim if of(hill, records, scope, axis) returns parts {
    parts.sum(part => part.weight) == series.bars[hill.first..hill.last + 1].sum(bar => bar.weight)
  }

  bars_add_up(series, records.groups(), scope, axis, hill.first, hill.last + 1)
}

proof fn bars_add_up(
  series: Series,
  groups: [Group],
  scope: Scope,
  axis: Axis,
  first: Int,
  end: Int,
) {
  require 0 <= first <= end <= axis.slot_count(), study.has_true_bars(series, groups, scope, axis)
  claim series.bars[first..end].sum(bar => bar.weight)
    == total_weight(groups, scope, axis.edges[first], axis.edges[end])
  decreases end - first

  if first < end {
    bars_add_up(series, groups, scope, axis, first, end - 1)
    one_more_slot(groups, scope, axis, axis.edges[first], end - 1)
  }
}

proof fn one_more_slot(groups: [Group], scope: Scope, axis: Axis, from: Int, slot: Int) {
  require 0 <= slot < axis.slot_count()
  claim total_weight(groups, scope, from, axis.edges[slot + 1])
    == total_weight(groups, scope, from, axis.edges[slot])
      + histogram.weight_in(groups, scope, axis, slot)

  if not groups.is_empty() {
    one_more_slot(groups[..groups.size - 1], scope, axis, from, slot)
  }
}
