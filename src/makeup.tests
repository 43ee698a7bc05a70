import ./dating { Dating, one }
import ./histogram { Histogram }
import ./samples { Batches, View }

fn summit(first: Size, last: Size) -> Hill {
  Hill { left_valley: first - 1, first, top: first, last, right_valley: last + 1 }
}

test "each phrase has the weight that its records would have alone, on any summit" (
  batches: Batches,
  view: View,
  scope: Scope,
  ends: [u8; 2],
) {
  axis = view.axis()
  bins = ends.map(end => 1 + Int(end) % axis.last_bin()).sorted()
  parts = of(summit(bins[0], bins[1]), samples.collection_of(batches), scope, axis)

  groups = batches.map(batch => batch.group())
  for at, group in groups {
    weight = Histogram([group], scope, axis).weights[bins[0]..bins[1] + 1].sum()
    expected = [Part { source: :phrase("batch {at}"), records: group.count(scope), weight }]
    expect parts.filter(part => part.source.text() == "batch {at}")
      == expected.filter(_ => weight > 0)
  }

  expect parts.sum(part => part.weight)
    == Histogram(groups, scope, axis).weights[bins[0]..bins[1] + 1].sum()
  expect parts.map(part => -part.weight).is_sorted()
}

test "phrases of equal weight are in the order of their code points" {
  in_order: List<Text> = ["", "Z", "a", "a b", "é", "\u{ff21}", "\u{1f3fa}"]
  var records = Collection()
  for phrase in in_order.reversed() {
    records.add(2, phrase, :dated(Dating { first: 1825, last: 1825 }), false)
  }

  expect of(summit(1, 1), records, :whole, Axis(1820, 1829, 10, :round))
    == in_order.map(phrase => Part { source: :phrase(phrase), records: 1, weight: one })
}

test "the year columns' records are a part of their own, whatever is spelled like it" {
  (year, spelling) = (Dating { first: 1825, last: 1825 }, "1825 (year columns)")
  var records = Collection()
  for is_defined in each([true, false], [false, true]) {
    if is_defined {
      records.add(2, spelling, :dated(year), false)
    } else {
      records.add(2, "Edo period", :unread(:unknown_form), false, columns_dating: year)
    }
  }

  parts = of(summit(1, 1), records, :whole, Axis(1820, 1829, 10, :round))
  expect parts == [
    Part { source: :phrase(spelling), records: 1, weight: one },
    Part { source: :year_columns(year), records: 1, weight: one },
  ]
  expect parts.all(part => part.source.text() == spelling)
}
