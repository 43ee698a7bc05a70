import ./axis
import ./catalog { ColumnNames }
import ./conventions_file
import ./dating { Dating }
import ./samples { Batch, Batches, View, usual }

// A rival that gives the first batches these dates, and can't date the rest.
fn moving(name: Str, datings: [Dating]) -> Rival {
  var rules = copy usual
  for at, dating in datings {
    rules.named["batch {at}"] = conventions.Definition { wording: "", dating }
  }

  Rival { name, rules }
}

fn datings_of(batches: [Batch]) -> List<Dating> { batches.map(batch => batch.group().dating) }

fn judged(given: [Rival], batches: Batches, view: View) -> Judgment {
  judge(given, samples.collection_of(batches), samples.study_of(batches, view), view.settings())
}

test "a rival changes dates, and never which objects count" {
  text = "date\n"
    + "c. 1750\n"
    + "Ming\n".repeat(2)
    + "1800s\n".repeat(4)
    + "1820\n".repeat(8)
    + "n.d.\n".repeat(16)
    + "Qing\n".repeat(32)
  ours = conventions_file.read("hundreds = decade", usual)
  rival = conventions_file.read(
    "about = 1\nhundreds = unread\n\"Ming\" = 1400\n\"1820\" = undated\n\"n.d.\" = 1900",
    ours,
  )
  records = catalog.read(text, ColumnNames { date: "date", digitized: none }, ours).collection
  redated = redate(records, rival)
  expect redated.kept == 4 + 8 and redated.left_out == 2 + 16
  expect collection.grouped(redated.usages)
      .map(group => (group.dating.first, group.dating.last, Int(group.objects)))
    == [(1749, 1751, 1), (1800, 1809, 4), (1820, 1820, 8)]
}

test "a record that the year columns date is kept as usual, whatever a rival says" {
  years = Dating { first: 1820, last: 1829 }
  var records = Collection()
  records.add(2, "Ming", :unread(:unknown_form), true, columns_dating: years)
  records.add(3, "n.d.", :undated, false, columns_dating: years)
  records.add(4, "Ming", :unread(:unknown_form), false)
  rival = conventions_file.read(
    """
      latest_year = 1500
      "Ming" = 1400
      "n.d." = 1400
      "1820–1829 (year columns)" = 1400
      """,
    usual,
  )
  redated = redate(records, rival)
  expect redated.kept == 2 and redated.left_out == 1
  expect collection.grouped(redated.usages)
    == [collection.Group { dating: years, objects: 2, digitized: 1 }]
}

test "the worst rival has the lowest percent, and is the first of equals" {
  outcomes = [("a", 80, 75), ("b", 74, 75), ("c", 74, 100)].map(((rival, whole, digitized)) => {
    Outcome { rival, kept: 0, left_out: 0, whole: [100, whole], digitized: [digitized] }
  })

  judgment = Judgment { outcomes, persistence: 75 }
  expect judgment.verdict(:whole, 0) == Verdict { percent: 100, rival: "a", is_dependent: false }
  expect judgment.verdict(:whole, 1) == Verdict { percent: 74, rival: "b", is_dependent: true }
  expect judgment.verdict(:digitized, 0) == Verdict { percent: 75, rival: "a", is_dependent: false }
  expect Judgment { outcomes: [], persistence: 75 }.verdict(:whole, 0) is none
}

test "a rival that changes no dating makes no peak dependent" (batches: Batches, view: View) {
  found = samples.study_of(batches, view)
  judgment = judged([moving("same", datings_of(batches)), moving("none", [])], batches, view)
  for scope in Scope.all {
    for at, peak in samples.peaks_of(found, scope) {
      expect judgment.verdict(scope, at) is some(verdict)
        and verdict.percent >= peak.percent()
        and not verdict.is_dependent
    }
  }
}

test "adding a rival never raises a rival percent" (
  batches: Batches,
  view: View,
  moves: [List<Batch>; 2],
) {
  (one_rival, other) = (moving("one", datings_of(moves[0])), moving("other", datings_of(moves[1])))
  alone = judged([one_rival], batches, view)
  both = judged(each([one_rival, other], [other, one_rival]), batches, view)
  for scope in Scope.all {
    for at in 0..samples.peaks_of(samples.study_of(batches, view), scope).size {
      expect both.verdict(scope, at) is some(after)
        and alone.verdict(scope, at) is some(before)
        and after.percent <= before.percent
    }
  }
}

// Returns a slot's objects, in billionths and scaled up to a whole bin, if each batch is in one
// year.
fn height_of(slot: Int, batches: [Batch], scope: Scope, axis: axis.Axis) -> Int {
  from = if slot == 0 { axis.edges[1] - axis.width } else { axis.edges[slot] }
  until = if slot > axis.last_bin() { from + axis.width } else { axis.edges[slot + 1] }
  objects =
    batches.filter(batch => from <= batch.first < until).sum(batch => batch.group().count(scope))
  objects * 1_000_000_000 * axis.width / (until - from)
}

test "a rival that gives exact years matches a model that counts them" (
  batches: Batches,
  view: View,
  shift: samples.Few,
) {
  moved = batches.map(batch => {
    Batch { ..batch, first: min(batch.first + shift, 40), rise: 0, level: 0, fall: 0 }
  })

  found = samples.study_of(batches, view)
  judgment = judged([moving("exact", datings_of(moved))], batches, view)
  for (scope, series) in [
    (Scope.whole, found.whole),
    (Scope.digitized, found.digitized else panic("it's there")),
  ] {
    usual_heights = peaks.heights_of(series.bars.map(bar => bar.weight), found.axis)
    for at, peak in series.peaks {
      top = height_of(peak.hill.top, moved, scope, found.axis)
      stands = [peak.hill.left_valley, peak.hill.right_valley].all(valley => {
        top - height_of(valley, moved, scope, found.axis) >= peaks.required_rise(usual_heights, 10)
      })

      expect judgment.verdict(scope, at) == Verdict {
        percent: if stands { 100 } else { 0 },
        rival: "exact",
        is_dependent: not stands,
      }
    }
  }
}
