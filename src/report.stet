// The results as text: tables of the bins and of the peaks' phrases, and a summary for the person
// who ran the command.
import csv
import printf
import ./analysis { Analysis, LabeledPeak, LabeledSeries }
import ./axis { Axis }
import ./catalog { Catalog }
import ./collection { Collection, Listing, Scope, Unread }
import ./makeup
import ./rivals { Outcome, Verdict }
import ./study { Series }
import ./years

type Objects = Decimal(9)

pub const edge_warning: Str =
  "Peaks are judged only within the years shown, so one at an edge may be missed."

// Returns CSV with a row for each bin, and one for any weight that's earlier or later than those.
pub fn table(done: Analysis) -> Text {
  (axis, all_series) = (done.study.axis, done.labeled_series())
  has_rivals = done.judgment.has_rivals()
  var out = csv.Writer.for_programs(',', line_ending: :lf)
  var series_columns: List<Text> = ["weight", "certain", "low", "high", "peak_percent"]
  if has_rivals { series_columns.push("rival_percent") }
  var header: List<Text> = ["years", "first", "last"]
  for labeled in all_series {
    header += series_columns.map(name => "{column_prefix(labeled.scope)}{name}")
  }

  out.write_row(header)

  for slot in 0..axis.slot_count() {
    is_bin = 1 <= slot <= axis.last_bin()
    if not is_bin and done.study.whole.bars[slot].weight == 0 { continue }
    var row = year_cells(axis, slot)
    for labeled in all_series { row += series_cells(labeled, slot, has_rivals) }
    out.write_row(row)
  }

  out.take_text()
}

table column_prefix(scope: Scope) -> Str {
  :whole     => ""
  :digitized => "digitized_"
}

fn year_cells(axis: Axis, slot: Int) -> List<Text> {
  first = "{years.number(axis.edges[slot])}"
  last = "{years.number(axis.edges[slot + 1] - 1)}"
  if slot == 0 { return ["earlier", "", last] }
  if slot > axis.last_bin() { return ["later", first, ""] }
  [axis.label(slot, slot), first, last]
}

fn series_cells(labeled: LabeledSeries, slot: Int, has_rivals: Bool) -> List<Text> {
  bar = labeled.series.bars[slot]
  peak = labeled.peak_over(slot)
  percent = if peak is some(found) { "{found.percent}" } else { "" }
  var cells: List<Text> = [
    exact(bar.weight),
    "{bar.certain}",
    "{bar.band.low}",
    "{bar.band.high}",
    percent,
  ]
  if has_rivals {
    cells.push(if peak is some(found) { rival_cell(found) } else { "" })
  }

  cells
}

fn rival_cell(peak: LabeledPeak) -> Text {
  if peak.verdict is some(verdict) { "{verdict.percent}" } else { "" }
}

// Returns CSV with a row for each phrase that puts weight on a labeled peak's summit.
pub fn peak_table(done: Analysis) -> Text {
  var out = csv.Writer.for_programs(',', line_ending: :lf)
  out.write_row(["series", "years", "peak_percent", "rival_percent", "phrase", "records", "weight"])
  for labeled in done.labeled_series() {
    for peak in labeled.peaks {
      for part in makeup.of(peak.hill, done.catalog.collection, labeled.scope, done.study.axis) {
        out.write_row([
          labeled.scope.name,
          peak.years,
          "{peak.percent}",
          rival_cell(peak),
          part.source.text(),
          "{part.records}",
          exact(part.weight),
        ])
      }
    }
  }

  out.take_text()
}

// Every digit is kept, so that a column adds up to the number of objects.
fn exact(weight: Int) -> Text { Objects.units(weight).text().without_trailing_zeros() }

pub fn counts(records: Collection) -> Text {
  dated = records.groups().sum(group => group.objects)
  unread = records.unread().sum(entry => entry.lines.size)
  "{records.records.with_noun("record", "records")}: {dated.with_commas()} dated, "
    + "{records.undated.with_commas()} undated, {unread.with_commas()} not understood"
}

pub fn year_columns_line(catalog: Catalog) -> Text? {
  if not catalog.has_year_columns { return none }
  "{catalog.collection.from_columns.with_commas()} {listing_name(:from_columns)}"
}

table listing_name(listing: Listing) -> Str {
  :not_understood => "not understood"
  :from_columns   => "dated from the year columns"
}

// Counts the records, and lists every phrase that wasn't understood with each line that it's on.
pub fn reading_summary(catalog: Catalog) -> List<Text> {
  var lines: List<Text> = [counts(catalog.collection)]
  if year_columns_line(catalog) is some(line) { lines.push(line) }
  for listing in Listing.all {
    lines += catalog.collection.unread(listing).map(entry => unread_line(listing, entry))
  }

  lines
}

fn unread_line(listing: Listing, entry: Unread) -> Text {
  place = if entry.lines.size == 1 { "line" } else { "lines" }
  lines = entry.lines.map(line => "{line}").join(", ")
  phrase = printf.replace_control_chars(entry.phrase)
  "{listing_name(listing)}: \"{phrase}\": {entry.problem.message} ({place} {lines})"
}

pub fn peak_summary(done: Analysis) -> List<Text> {
  all_series = done.labeled_series()
  var lines = all_series.map(labeled => "{series_name(labeled.scope)}: {peaks_line(labeled)}")
  lines += done.judgment.outcomes.map(outcome => rival_line(outcome))
  for labeled in all_series {
    name = series_name(labeled.scope)
    for peak in labeled.peaks {
      if peak.verdict is some(verdict) and verdict.is_dependent {
        lines.push("{name}: {peak.years} depends on the conventions ({under_rival(verdict)})")
      }
    }
  }

  if done.study.has_weight_outside() { lines.push(edge_warning) }
  lines
}

table series_name(scope: Scope) -> Str {
  :whole     => "whole collection"
  :digitized => "digitized"
}

pub fn rival_line(outcome: Outcome) -> Text {
  "rival {printf.replace_control_chars(outcome.rival)}: "
    + "{outcome.kept.with_commas()} kept as usual, {outcome.left_out.with_commas()} left out"
}

pub fn under_rival(verdict: Verdict) -> Text {
  "{verdict.percent}% of trials under {printf.replace_control_chars(verdict.rival)}"
}

fn peaks_line(labeled: LabeledSeries) -> Text {
  if labeled.peaks.is_empty() { return peak_count(labeled.series) }
  each_peak = labeled.peaks.map(peak => "{peak.years} ({peak.percent}% of trials)")
  "{peak_count(labeled.series)}: {each_peak.join(", ")}"
}

pub fn peak_count(series: Series) -> Text {
  if series.candidates == 0 { return "no peaks" }
  verb = if series.peaks.size == 1 or series.candidates == 1 { "persists" } else { "persist" }
  "{series.peaks.size} of {series.candidates.with_noun("peak", "peaks")} {verb}"
}
