// The results as text: tables of the bins and of the peaks' phrases, and a summary for the person
// who ran the command.
import csv
import printf
import ./analysis { Analysis }
import ./axis { Axis }
import ./catalog { Catalog }
import ./collection { Collection, Listing, Scope, Unread }
import ./makeup
import ./rivals { Judgment, Outcome, Verdict }
import ./study { Series }
import ./years

type Objects = Decimal(9)

pub const edge_warning: Str =
  "Peaks are judged only within the years shown, so one at an edge may be missed."

// Returns CSV with a row for each bin, and one for any weight that's earlier or later than those.
pub fn table(done: Analysis) -> Text {
  (found, judgment) = (done.study, done.judgment)
  var out = csv.Writer.for_programs(',', line_ending: :lf)
  var series_columns: List<Text> = ["weight", "certain", "low", "high", "peak_percent"]
  if judgment.has_rivals() { series_columns.push("rival_percent") }
  var header: List<Text> = ["years", "first", "last"]
  header.extend(series_columns)
  if found.digitized is not none { header += series_columns.map(name => "digitized_{name}") }
  out.write_row(header)

  for slot in 0..found.axis.slot_count() {
    is_bin = 1 <= slot <= found.axis.last_bin()
    if not is_bin and found.whole.bars[slot].weight == 0 { continue }
    var row = year_cells(found.axis, slot) + series_cells(found.whole, :whole, judgment, slot)
    if found.digitized is some(digitized) {
      row += series_cells(digitized, :digitized, judgment, slot)
    }

    out.write_row(row)
  }

  out.take_text()
}

fn year_cells(axis: Axis, slot: Int) -> List<Text> {
  first = "{years.number(axis.edges[slot])}"
  last = "{years.number(axis.edges[slot + 1] - 1)}"
  if slot == 0 { return ["earlier", "", last] }
  if slot > axis.last_bin() { return ["later", first, ""] }
  [axis.label(slot, slot), first, last]
}

fn series_cells(series: Series, scope: Scope, judgment: Judgment, slot: Int) -> List<Text> {
  bar = series.bars[slot]
  peak = series.peaks.find_where(found => found.hill.first <= slot <= found.hill.last)
  percent = if peak is some(at) { "{series.peaks[at].percent()}" } else { "" }
  var cells: List<Text> = [
    exact(bar.weight),
    "{bar.certain}",
    "{bar.band.low}",
    "{bar.band.high}",
    percent,
  ]
  if judgment.has_rivals() {
    cells.push(if peak is some(at) { rival_cell(judgment, scope, at) } else { "" })
  }

  cells
}

fn rival_cell(judgment: Judgment, scope: Scope, at: Int) -> Text {
  if judgment.verdict(scope, at) is some(verdict) { "{verdict.percent}" } else { "" }
}

// Returns CSV with a row for each phrase that puts weight on a labeled peak's summit.
pub fn peak_table(done: Analysis) -> Text {
  (found, judgment) = (done.study, done.judgment)
  var out = csv.Writer.for_programs(',', line_ending: :lf)
  out.write_row(["series", "years", "peak_percent", "rival_percent", "phrase", "records", "weight"])
  for scope in Scope.all {
    for at, peak in found.peaks(scope) {
      summit = found.axis.label(peak.hill.first, peak.hill.last)
      for part in makeup.of(peak.hill, done.catalog.collection, scope, found.axis) {
        out.write_row([
          scope.name,
          summit,
          "{peak.percent()}",
          rival_cell(judgment, scope, at),
          part.source.text(),
          "{part.records}",
          exact(part.weight),
        ])
      }
    }
  }

  out.take_text()
}

// Every digit is kept, so that a column adds up to the number of objects.
fn exact(weight: Int) -> Text { Objects.units(weight).text().without_trailing_zeros() }

pub fn counts(records: Collection) -> Text {
  dated = records.groups().sum(group => group.objects)
  unread = records.unread().sum(entry => entry.lines.size)
  "{records.records.with_noun("record", "records")}: {dated.with_commas()} dated, "
    + "{records.undated.with_commas()} undated, {unread.with_commas()} not understood"
}

pub fn year_columns_line(catalog: Catalog) -> Text? {
  if not catalog.has_year_columns { return none }
  "{catalog.collection.from_columns.with_commas()} {listing_name(:from_columns)}"
}

table listing_name(listing: Listing) -> Str {
  :not_understood => "not understood"
  :from_columns   => "dated from the year columns"
}

// Counts the records, and lists every phrase that wasn't understood with each line that it's on.
pub fn reading_summary(catalog: Catalog) -> List<Text> {
  var lines: List<Text> = [counts(catalog.collection)]
  if year_columns_line(catalog) is some(line) { lines.push(line) }
  for listing in Listing.all {
    lines += catalog.collection.unread(listing).map(entry => unread_line(listing, entry))
  }

  lines
}

fn unread_line(listing: Listing, entry: Unread) -> Text {
  place = if entry.lines.size == 1 { "line" } else { "lines" }
  lines = entry.lines.map(line => "{line}").join(", ")
  phrase = printf.replace_control_chars(entry.phrase)
  "{listing_name(listing)}: \"{phrase}\": {entry.problem.message} ({place} {lines})"
}

pub fn peak_summary(done: Analysis) -> List<Text> {
  (found, judgment) = (done.study, done.judgment)
  var lines: List<Text> = ["{series_name(:whole)}: {peaks_line(found.whole, found.axis)}"]
  if found.digitized is some(digitized) {
    lines.push("{series_name(:digitized)}: {peaks_line(digitized, found.axis)}")
  }

  lines += judgment.outcomes.map(outcome => rival_line(outcome))
  for scope in Scope.all {
    for at, peak in found.peaks(scope) {
      if judgment.verdict(scope, at) is some(verdict) and verdict.is_dependent {
        summit = found.axis.label(peak.hill.first, peak.hill.last)
        lines.push(
          "{series_name(scope)}: {summit} depends on the conventions ({under_rival(verdict)})"
        )
      }
    }
  }

  if found.has_weight_outside() { lines.push(edge_warning) }
  lines
}

table series_name(scope: Scope) -> Str {
  :whole     => "whole collection"
  :digitized => "digitized"
}

pub fn rival_line(outcome: Outcome) -> Text {
  "rival {printf.replace_control_chars(outcome.rival)}: "
    + "{outcome.kept.with_commas()} kept as usual, {outcome.left_out.with_commas()} left out"
}

pub fn under_rival(verdict: Verdict) -> Text {
  "{verdict.percent}% of trials under {printf.replace_control_chars(verdict.rival)}"
}

fn peaks_line(series: Series, axis: Axis) -> Text {
  if series.peaks.is_empty() { return peak_count(series) }
  each_peak = series.peaks.map(peak => {
    "{axis.label(peak.hill.first, peak.hill.last)} ({peak.percent()}% of trials)"
  })

  "{peak_count(series)}: {each_peak.join(", ")}"
}

pub fn peak_count(series: Series) -> Text {
  if series.candidates == 0 { return "no peaks" }
  verb = if series.peaks.size == 1 or series.candidates == 1 { "persists" } else { "persist" }
  "{series.peaks.size} of {series.candidates.with_noun("peak", "peaks")} {verb}"
}
