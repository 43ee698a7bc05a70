import ./samples { Batches, View }

// Reads a decimal number of objects as billionths, with no rounding.
fn billionths(cell: Str) -> Int? {
  (units, fraction) = cell.cut('.')
  "{units}{(fraction else "").pad_end(9, '0')}".to_int()
}

fn expect_cells(cells: [Text], series: Series, slot: Int) {
  bar = series.bars[slot]
  expect billionths(cells[0]) == bar.weight
  expect cells[1..4].map(cell => cell.to_int()) == [bar.certain, bar.band.low, bar.band.high]

  over = series.peaks.filter(peak => peak.hill.first <= slot <= peak.hill.last)
  expect cells[4] == over.map(peak => "{100 * peak.held / peak.trials}").join(" and ")
}

fn expect_table(done: Analysis) {
  found = done.study
  digitized = found.digitized else panic("the samples say what's digitized")
  rows = csv.rows(table(done), ',')[1..]
  first_slot = if rows[0][0] == "earlier" { 0 } else { 1 }
  expect first_slot + rows.size > found.axis.last_bin()
  for at, row in rows {
    slot = first_slot + at
    expect_cells(row[3..8], found.whole, slot)
    expect_cells(row[8..], digitized, slot)

    // `from_text` doesn't read a year 0.
    if row[0] != "earlier" { expect years.from_text(row[1]) == found.axis.edges[slot] }
    if row[0] != "later" {
      expect years.from_text(row[2]) == found.axis.edges[slot + 1] - 1
    }
  }

  // The rows that are left out have no weight.
  expect rows.filter_map(row => billionths(row[3])).sum() == 1_000_000_000 * found.whole.objects
  expect rows.filter_map(row => billionths(row[8])).sum() == 1_000_000_000 * digitized.objects
}

test "the table has the study's numbers" (batches: Batches, view: View) {
  expect_table(samples.analysis_of(batches, view))
}

test "each series has its own peaks" {
  done = samples.analysis_of(samples.lopsided, samples.decades)
  expect_table(done)
  expect peak_summary(done) == [
    "whole collection: 2 of 2 peaks persist: 29–20 BC (100% of trials), AD 20–29 (92% of trials)",
    "digitized: 1 of 1 peak persists: AD 20–29 (100% of trials)",
    "Peaks are judged only within the years shown, so one at an edge may be missed.",
  ]
}

test "the summary has each rival, then each dependent peak, and then the edge warning" {
  outcomes = [
    Outcome { rival: "a", kept: 1200, left_out: 0, whole: [60, 59], digitized: [70] },
    Outcome { rival: "b\n", kept: 3, left_out: 5, whole: [90, 59], digitized: [0] },
  ]
  done = samples.analysis_of(samples.lopsided, samples.decades, outcomes)
  shown = printf.replace_control_chars("b\n")
  expect peak_summary(done)[2..] == [
    "rival a: 1,200 kept as usual, 0 left out",
    "rival {shown}: 3 kept as usual, 5 left out",
    "whole collection: AD 20–29 depends on the conventions (59% of trials under a)",
    "digitized: AD 20–29 depends on the conventions (0% of trials under {shown})",
    edge_warning,
  ]
}
