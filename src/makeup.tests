import ./dating { Dating, one }
import ./histogram { Histogram }
import ./samples { Batches, View }

fn summit(first: Size, last: Size) -> Hill {
  Hill { left_valley: first - 1, first, top: first, last, right_valley: last + 1 }
}

test "each phrase has the weight that its records would have alone, on any summit" (
  batches: Batches,
  view: View,
  scope: Scope,
  ends: [u8; 2],
) {
  axis = view.axis()
  bins = ends.map(end => 1 + Int(end) % axis.last_bin()).sorted()
  parts = of(summit(bins[0], bins[1]), samples.collection_of(batches), scope, axis)

  groups = batches.map(batch => batch.group())
  for at, group in groups {
    weight = Histogram([group], scope, axis).weights[bins[0]..bins[1] + 1].sum()
    expected = [Part { phrase: "batch {at}", records: group.count(scope), weight }]
    expect parts.filter(part => part.phrase == "batch {at}") == expected.filter(_ => weight > 0)
  }

  expect parts.sum(part => part.weight)
    == Histogram(groups, scope, axis).weights[bins[0]..bins[1] + 1].sum()
  expect parts.map(part => -part.weight).is_sorted()
}

test "phrases of equal weight are in the order of their code points" {
  in_order: List<Text> = ["", "Z", "a", "a b", "é", "\u{ff21}", "\u{1f3fa}"]
  var records = Collection()
  for phrase in in_order.reversed() {
    records.add(2, phrase, :dated(Dating { first: 1825, last: 1825 }), false)
  }

  expect of(summit(1, 1), records, :whole, Axis(1820, 1829, 10, :round))
    == in_order.map(phrase => Part { phrase, records: 1, weight: one })
}
