// Says which phrases make a peak.
import ./axis { Axis }
import ./collection { Collection, Scope, Usage }
import ./peaks { Hill }

// The weight that a phrase's records put on a summit, in billionths of an object.
pub data Part { phrase: Text, records: Int, weight: Int }

// Returns every phrase that puts weight on the hill's summit, the heaviest first.
pub fn of(hill: Hill, records: Collection, scope: Scope, axis: Axis) -> List<Part> {
  var parts = List<Part>()
  for phrase, usage in records.usages {
    weight = weight_between(usage, scope, axis.edges[hill.first], axis.edges[hill.last + 1])
    if weight > 0 {
      parts.push(Part { phrase, records: usage.count(scope), weight })
    }
  }

  // UTF-8 sorts as its code points do.
  parts.sort_by(part => (-part.weight, part.phrase[..]))
  parts
}

fn weight_between(usage: Usage, scope: Scope, from: Int, until: Int) -> Int {
  :dated(dating) = usage.reading else return 0
  (dating.weight_before(until) - dating.weight_before(from)) * usage.count(scope)
}
