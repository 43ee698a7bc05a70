// Lays out the SVG.
import markup
import printf
import unicode
import ./analysis { Analysis, LabeledSeries }
import ./axis { Axis }
import ./catalog { Catalog }
import ./collection { Collection, Scope, Unread }
import ./comparison { Comparison }
import ./conventions { Conventions }
import ./labels
import ./makeup
import ./panel
import ./phrases
import ./plot { left, px }
import ./report
import ./rivals { Judgment }
import ./study { Series, Settings, Study }
import ./trials

const style: Html = embed "style.html"
const width = 1100

// The summary on standard error has the rest.
const most_unread_listed = 12

// The command `peaks` has the rest.
const most_peaks_explained = 12
const most_phrases_for_a_peak = 3

const sample_phrases: List<Text> = ["about 1820", "late seventeenth century", "before 1900"]

// The picture grows downward, and `bottom` is how far it has got.
type Page { parts: List<Html> = [], bottom: F64 = 0.0 }

pub fn draw(title: Str, done: Analysis) -> Text {
  (catalog, found, judgment) = (done.catalog, done.study, done.judgment)
  var page = Page {}
  page.add_header(title, catalog, found, done.settings)
  page.add_rivals(judgment)
  if found.has_weight_outside() { page.add_line(24.0, "{report.edge_warning}") }
  all_series = done.labeled_series()
  for labeled in all_series {
    compared: Comparison? = match labeled.scope {
      :whole => none
      :digitized => Comparison { whole: found.whole, digitized: labeled.series }
    }

    page.add_series(labeled, compared, found.axis)
    if compared is some(both) { page.add_percentages(both, found.axis) }
  }

  page.add_makeup(all_series[0], catalog.collection, found.axis)
  page.add_conventions(done.rules)
  page.add_unread(catalog.collection.unread())
  height = px(page.bottom + 28.0)
  svg: Html = """
    <svg xmlns="http://www.w3.org/2000/svg" width="{width}" height="{height}" viewBox="0 0 {width} {height}" role="img">
    <title>{printable(title)}</title>
    {style}
    <rect class="paper" width="100%" height="100%"/>
    {page.parts}
    </svg>

    """
  svg.xml()
}

// XML has no way to write most control characters.
fn printable(text: Str) -> Text { printf.replace_control_chars(text) }

// Moves down by `drop`, and writes a line there.
fn Page.add_line(edit self, drop: F64, content: Html) {
  @bottom += drop
  @parts.push("<text x=\"{px(left)}\" y=\"{px(@bottom)}\">{content}</text>\n")
}

fn Page.add_heading(edit self, heading: Str, note: Str) {
  @add_line(
    44.0,
    "<tspan class=\"heading\">{heading}</tspan> <tspan class=\"note\" dx=\"8\">{note}</tspan>",
  )
}

fn Page.add_header(edit self, title: Str, catalog: Catalog, found: Study, settings: Settings) {
  @add_line(52.0, "<tspan class=\"title\">{unicode.truncate(printable(title), 70)}</tspan>")
  method = "Objects in each {found.axis.width.with_commas()}-year bin, "
    + "with {settings.trials.with_noun("trial dating", "trial datings")} from seed {settings.seed}"
  @add_line(24.0, "<tspan class=\"note\">{report.counts(catalog.collection)}. {method}.</tspan>")
  if report.year_columns_line(catalog) is some(line) {
    @add_line(20.0, "<tspan class=\"note\">{line}</tspan>")
  }

  @bottom += 30.0
  @parts.push("""
    <g transform="translate({px(left)} {px(@bottom)})">
    <rect class="core" y="-11" width="18" height="13"/><text x="25">certainly in the bin</text>
    <rect class="spread" x="160" y="-11" width="18" height="13"/><text x="185">share of those that might be</text>
    <rect class="band" x="378" y="-11" width="18" height="13"/><text x="403">middle {trials.band_percent}% of the trials</text>
    <path class="bracket" d="M572 -2v-4h18v4"/><text x="597">peak that persists in at least {settings.persistence}% of them</text>
    </g>

    """)
}

// Carries on the legend, and names the rivals.
fn Page.add_rivals(edit self, judgment: Judgment) {
  if not judgment.has_rivals() { return }

  @bottom += 24.0
  @parts.push("""
    <g transform="translate({px(left)} {px(@bottom)})">
    <path class="bracket" d="M0 -2v-4h18v4" stroke-dasharray="{labels.dashes}"/><text x="25">peak that depends on the conventions: under its worst rival, it stands in less than {judgment.persistence}% of the trials. Labels give that percentage after the usual one</text>
    </g>

    """)
  for outcome in judgment.outcomes {
    @add_line(20.0, "<tspan class=\"note\">{report.rival_line(outcome)}</tspan>")
  }
}

table heading_and_height(scope: Scope) -> (Str, F64) {
  :whole     => ("Whole collection", 300.0)
  :digitized => ("Digitized objects", 220.0)
}

// A series that's compared with the whole collection has that drawn over it, as a line.
fn Page.add_series(edit self, labeled: LabeledSeries, compared: Comparison?, axis: Axis) {
  series = labeled.series
  (heading, height) = heading_and_height(labeled.scope)
  @add_heading(heading, series_note(series))
  if compared is not none { @add_line_key("whole collection, scaled to the same total") }

  top = @bottom + 12.0
  area = panel.fitted(axis, top, top + height, bin => reach(series, compared, bin))
  line: Html = if compared is some(both) { both.draw_fair_share(area) } else { "" }
  marks = labels.draw(labeled.peaks, area, bin => reach(series, compared, bin))
  @parts.push("<g id=\"{labeled.scope.name}\">{panel.draw(series, area)}{line}{marks}</g>\n")
  @bottom = area.bottom + 20.0
}

// Returns how high anything in a panel's bin goes.
fn reach(series: Series, compared: Comparison?, bin: Int) -> F64 {
  own = panel.reach(series, bin)
  if compared is some(both) { max(own, both.fair_share(bin)) } else { own }
}

fn Page.add_percentages(edit self, compared: Comparison, axis: Axis) {
  @add_heading("Share digitized", "faint where a bin has less than one object")
  @add_line_key("whole collection, {compared.overall_percent().to_fixed(1)}%")
  top = @bottom + 18.0
  @parts.push(compared.draw_percentages(axis, top, top + 90.0))
  @bottom = top + 110.0
}

// Explains a panel's line, at the right of its heading.
fn Page.add_line_key(edit self, meaning: Str) {
  @parts.push("""
    <text class="note" x="{px(plot.right - 30.0)}" y="{px(@bottom)}" text-anchor="end">{meaning}</text>
    <path class="fair" d="M{px(plot.right)} {px(@bottom - 4.0)}h-22"/>

    """)
}

fn series_note(series: Series) -> Text {
  counted = series.objects.with_noun("dated object", "dated objects")
  "{counted}{panel.outside_note(series)} · {report.peak_count(series)}"
}

fn Page.add_makeup(edit self, whole: LabeledSeries, records: Collection, axis: Axis) {
  labeled = whole.peaks
  if labeled.is_empty() { return }

  @add_heading(
    "What makes each peak",
    "its heaviest phrases in the whole collection, and their shares of its weight",
  )
  for peak in labeled.first_items(most_peaks_explained) {
    @add_line(24.0, "<tspan class=\"summit\">{peak.years}</tspan>")
    parts = makeup.of(peak.hill, records, whole.scope, axis)
    total = parts.sum(part => part.weight)
    for part in parts.first_items(most_phrases_for_a_peak) {
      @add_entry(part.source.text(), share_text(part.weight, total))
    }
  }

  if labeled.size > most_peaks_explained {
    more = (labeled.size - most_peaks_explained).with_noun("more peak", "more peaks")
    @add_line(24.0, "<tspan class=\"note\">and {more}, which the command “peaks” lists</tspan>")
  }
}

fn share_text(weight: Int, total: Int) -> Text {
  percent = 100.0 * F64(weight) / F64(total)
  if percent < 0.1 { "under 0.1%" } else { "{percent.to_fixed(1)}%" }
}

// Shows the conventions by example, so that the picture can be understood by itself.
fn Page.add_conventions(edit self, rules: Conventions) {
  @add_heading("How dates were read", "")
  for phrase in sample_phrases { @add_entry(phrase, phrases.read(phrase, rules).describe()) }
}

fn Page.add_unread(edit self, unread: [Unread]) {
  if unread.is_empty() { return }

  @add_heading("Not understood", "and so left out of the histogram")
  for entry in unread.first_items(most_unread_listed) {
    @add_entry(
      entry.phrase,
      "{entry.lines.size.with_noun("record", "records")} · {entry.problem.message}",
    )
  }

  if unread.size > most_unread_listed {
    more = (unread.size - most_unread_listed).with_noun("more phrase", "more phrases")
    @add_line(20.0, "<tspan class=\"note\">and {more}, in the command’s summary</tspan>")
  }
}

fn Page.add_entry(edit self, phrase: Str, remark: Str) {
  shown = unicode.truncate(printable(phrase), 40)
  @add_line(20.0, "“{shown}” <tspan class=\"note\" x=\"{px(left + 400.0)}\">{remark}</tspan>")
}
