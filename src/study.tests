import ./catalog { ColumnNames }
import ./samples { Batch, View, usual }

// Studies a catalog that has each phrase so many times, in bins of ten years.
fn studied(batches: [(Str, Int)], from: Year? = none) -> Study {
  text = "date\n" + batches.map(((phrase, count)) => "{phrase}\n".repeat(count)).join("")
  records = catalog.read(text, ColumnNames { date: "date", digitized: none }, usual)
  Study(
    records,
    Settings { from, to: none, width: 10, trials: 400, seed: 1, prominence: 10, persistence: 75 },
    usual,
  )
}

fn Study.labels(self) -> List<Text> {
  @whole.peaks.map(peak => @axis.label(peak.hill.first, peak.hill.last))
}

test "a few firm dates among many vague ones make a peak that doesn't persist" {
  found = studied([("1600-1899", 300), ("1655", 3), ("1855", 30)])
  expect found.whole.candidates == 1 and found.labels() == ["1850–1859"]

  finer = studied([("1600-1899", 300), ("1655", 3), ("1855", 12)])
  expect finer.whole.candidates == 2 and finer.labels() == ["1850–1859"]
}

test "a hill is labeled as a whole if the trials don't agree on its top" {
  expect studied([("1600-1899", 300), ("1755", 3)]).labels() == ["1600–1899"]
  expect studied([("1750-1799", 100), ("1755", 3), ("1785", 3)]).labels() == ["1750–1799"]
}

test "many firm dates among vague ones make a peak that persists" {
  expect studied([("1600-1899", 300), ("1755", 30)]).labels() == ["1750–1759"]
}

test "one firm date doesn't narrow a vague century to its decade" {
  expect studied([("18th century", 1000), ("1755", 1)]).labels() == ["1700–1799"]
}

test "twin peaks are both labeled" {
  expect studied([("about 1725", 50), ("about 1825", 50)]).labels() == ["1720–1729", "1820–1829"]
}

test "years beyond the records are empty, and the objects are still counted" {
  found = studied([("about 1725", 50)], from: 1900)
  expect found.whole.bars.map(bar => bar.weight) == [50 * one, 0, 0]
  expect found.whole.candidates == 0
}

// A dating's weight climbs and then falls, so any valley in it would be the bins' own doing.
test "objects with one dating make at most one peak, in any bins" (batch: Batch, view: View) {
  alike = Batch { ..batch, digitized: max(batch.digitized, 1) }
  found = samples.study_of([alike], view)
  expect found.whole.candidates <= 1 and found.digitized is some(part) and part.candidates <= 1
}
