// These tests read the SVG as a person would, measuring each shape against its panel's own labels.
import ./dating { one }
import ./rivals { Outcome }
import ./samples { Batch, Batches, View }
import ./years

// Coordinates are rounded to hundredths of a pixel, and so are the lines that give the scale.
const rounding = 0.03

// Returns each piece of the text that follows a `start`, as far as the next `end`.
fn pieces(text: Str, start: Str, end: Str) -> List<Text> {
  text.split_text(start).list()[1..].map(rest => copy rest.cut_text(end).0)
}

fn number(text: Str) -> F64 { text.to_float() else panic("not a number: {text}") }

data Level { from: F64, to: F64, y: F64 }

// Returns the level strokes of a path.
fn levels(path: Str) -> List<Level> {
  var spaced = copy path
  for command in ["M", "V", "v", "H", "z"] { spaced = spaced.replace(command, "|{command}") }

  var found = List<Level>(), x = 0.0, y = 0.0
  for step in spaced.split('|').list()[1..] {
    values = step[1..].words().map(word => number(word))
    match step[..1] {
      "M" => {
        x = values[0]
        y = values[1]
      }
      "V" => y = values[0]
      "v" => y += values[0]
      "H" => {
        found.push(Level { from: min(x, values[0]), to: max(x, values[0]), y })
        x = values[0]
      }
      else => {}
    }
  }

  found
}

// The part of the SVG that's under one heading.
data Section { svg: Text, axis: Axis }

fn section(svg: Str, heading: Str, axis: Axis) -> Section {
  Section { svg: pieces(svg, "class=\"heading\">{heading}<", `class="heading"`)[0], axis }
}

fn Section.x(self, year: F64) -> F64 {
  start = F64(@axis.edges[1])
  left + (plot.right - left) * (year - start) / (F64(@axis.edges[@axis.last_bin() + 1]) - start)
}

// Returns where an amount belongs, going by the lowest and the highest labeled lines.
fn Section.y(self, amount: F64) -> F64 {
  lines = pieces(@svg, `class="grid" d="`, `"`).map(path => levels(path)[0].y)
  amounts = pieces(@svg, `class="grid"`, "</text>").map(line => {
    number((line.cut_last('>').1 else "").trim_suffix("%").replace(",", ""))
  })

  expect amounts[0] == 0.0
  top = lines.size - 1
  lines[0] + (lines[top] - lines[0]) * amount / amounts[top]
}

// Expects the section's last path of this class to cross the middle of the bin at just these
// amounts.
fn Section.expect_levels(self, class: Str, bin: Int, amounts: [F64]) {
  path = pieces(@svg, "class=\"{class}\" d=\"", `"`).last() else panic("no {class} is drawn")
  middle = @x(F64(@axis.edges[bin] + @axis.edges[bin + 1]) / 2.0)
  crossing = levels(path).filter(level => level.from < middle < level.to)
  expect crossing.size == amounts.size
  for at, level in crossing { expect (level.y - @y(amounts[at])).abs() < rounding }

  // Nothing runs out of the top of the plot, which is where its tooltips start.
  if pieces(@svg, `class="tip"`, ">").first() is some(tip) {
    expect crossing.all(level => level.y >= number(pieces(tip, ` y="`, `"`)[0]))
  }
}

fn Section.expect_bar(self, class: Str, bin: Int, amount: F64) {
  @expect_levels(class, bin, [amount].filter(height => height > 0.0))
}

// `from_text` doesn't read a year 0, so no tick has one.
fn Section.expect_year_ticks(self) {
  ticks = pieces(@svg, `v5"/>`, "</text>")
  expect not ticks.is_empty()
  for tick in ticks {
    year = years.from_text(tick.cut_last('>').1 else "") else panic("not a year: {tick}")
    place = F64(year) + if @axis.width == 1 { 0.5 } else { 0.0 }
    expect (number(pieces(tick, ` x="`, `"`)[0]) - @x(place)).abs() < rounding
  }
}

// A label's two lines take about 75 by 25 pixels.
fn are_apart(label: Str, other: Str) -> Bool {
  [(` x="`, 75.0), (` y="`, 25.0)].any(((name, room)) => {
    (number(pieces(label, name, `"`)[0]) - number(pieces(other, name, `"`)[0])).abs() > room
  })
}

fn Section.expect_series(self, series: Series) {
  expect @svg.contains(">{series.objects.with_commas()} dated object")
  @expect_year_ticks()
  tooltips = pieces(@svg, `class="tip"`, "</title>")
  expect tooltips.size == @axis.last_bin()
  for bin in 1..=@axis.last_bin() {
    bar = series.bars[bin]
    objects = F64(bar.weight) / 1e9
    @expect_bar("spread", bin, objects)
    @expect_bar("core", bin, F64(bar.certain))
    @expect_levels("band", bin, [F64(bar.band.high), F64(bar.band.low)])
    expect tooltips[bin - 1].ends_with(
      ">{@axis.label(bin, bin)}: {objects.to_fixed(1)} expected, {bar.certain} certain, "
        + "{bar.band.low} to {bar.band.high} in the trials"
    )
  }

  // Each peak has a bracket over its own bins, and nothing else has a bracket or a label.
  brackets = pieces(@svg, `<g class="peak">`, "</g>")
  expect brackets.size == series.peaks.size
  names = series.peaks.map(peak => {
    "{@axis.label(peak.hill.first, peak.hill.last)}, in {100 * peak.held / peak.trials}% of trials"
  })

  labels = pieces(@svg, `<text class="peak-years"`, "\n")
  for at, label in labels {
    words = pieces(label, `">`, "<")
    expect names.has("{words[0]}, in {words[1]}")
    expect labels[..at].all(other => are_apart(label, other))
  }

  for at, peak in series.peaks {
    title = "Peak at {names[at]}"
    bracket = brackets.first_where(drawn => drawn.contains(title)) else panic("no {title}")
    over = levels(pieces(bracket, ` d="`, `"`)[0])[0]
    expect (over.from - @x(F64(@axis.edges[peak.hill.first]))).abs() < rounding
    expect (over.to - @x(F64(@axis.edges[peak.hill.last + 1]))).abs() < rounding
  }
}

// The warning is in plain text on a line of its own, between the legend and the first heading.
fn expect_edge_warning(svg: Str, is_wanted: Bool) {
  expect svg.count(report.edge_warning) == if is_wanted { 1 } else { 0 }
  if not is_wanted { return }

  legend = number(pieces(svg, "<g transform=\"translate({px(left)} ", ")")[0])
  lines = pieces(svg, "<text x=\"{px(left)}\" y=\"", "</text>")
    .filter(line => number(line.cut('"').0) > legend)
  (warning, heading) = (number(lines[0].cut('"').0), number(lines[1].cut('"').0))
  expect lines[0].ends_with("\">{report.edge_warning}") and lines[1].contains("Whole collection")
  expect legend + 16.0 < warning < legend + 32.0 and warning + 20.0 < heading
}

// Returns the lines under "What makes each peak", without their markup.
fn makeup_lines(svg: Str) -> List<Text> {
  pieces(svg, "class=\"heading\">What makes each peak<", `<tspan class="heading"`)
    .flat_map(listed => listed.lines()[1..].map(line => pieces(line, ">", "<").join("")))
    .filter(line => not line.is_empty())
}

// Each of the earliest peaks has its heaviest phrases, as shares of the weight of its bars.
fn expect_makeup(svg: Str, records: Collection, found: Study) {
  var expected = List<Text>()
  for peak in found.whole.peaks.first_items(12) {
    expected.push(found.axis.label(peak.hill.first, peak.hill.last))
    weight = found.whole.bars[peak.hill.first..peak.hill.last + 1].sum(bar => bar.weight)
    for part in makeup.of(peak.hill, records, :whole, found.axis).first_items(3) {
      expected.push("“{part.source.text()}” {share_text(part.weight, weight)}")
    }
  }

  expect makeup_lines(svg).filter(line => not line.starts_with("and ")) == expected
}

// Draws the study, checks each panel against it, and returns the SVG.
fn checked_picture(batches: Batches, view: View) -> Text {
  done = samples.analysis_of(batches, view)
  found = done.study
  digitized = found.digitized else panic("the samples say what's digitized")
  svg = draw("Title", done)
  section(svg, "Whole collection", found.axis).expect_series(found.whole)
  shown = found.whole.bars[1..found.axis.last_bin() + 1].sum(bar => bar.weight)
  expect_edge_warning(svg, shown < one * found.whole.objects)
  expect_makeup(svg, samples.collection_of(batches), found)

  second = section(svg, "Digitized objects", found.axis)
  second.expect_series(digitized)

  third = section(svg, "Share digitized", found.axis)
  third.expect_year_ticks()
  share = F64(digitized.objects) / F64(found.whole.objects)
  for bin in 1..=found.axis.last_bin() {
    weight = found.whole.bars[bin].weight
    second.expect_levels("fair", bin, [share * F64(weight) / 1e9])

    percent = 100.0 * F64(digitized.bars[bin].weight) / F64(max(weight, 1))
    third.expect_bar("percent", bin, if weight >= one { percent } else { 0.0 })
    third.expect_bar("percent faint", bin, if weight < one { percent } else { 0.0 })
    third.expect_levels("fair", bin, [100.0 * share])
  }

  svg
}

test "each panel has its own peaks, and accounts for its own objects" {
  svg = checked_picture(samples.lopsided, samples.decades)
  expect pieces(svg, "<title>Peak at ", ",") == ["29–20 BC", "AD 20–29", "AD 20–29"]
  expect pieces(svg, `dx="8">`, "<")[..2] == [
    "30 dated objects · 0.3 earlier than shown · 0.5 later than shown · 2 of 2 peaks persist",
    "5 dated objects · 0.5 later than shown · 1 of 1 peak persists",
  ]
  expect svg.contains(
    "30 records: 30 dated, 0 undated, 0 not understood. Objects in each 10-year bin, with 40 trial datings from seed 1."
  )
  expect svg.contains("persists in at least 60% of them")
}

test "the picture shows the study's numbers" (batches: Batches, view: View) {
  _ = checked_picture(batches, view)
}

test "a crowded peak keeps its bracket, though its label has no room" {
  comb = List.filled_by(8, at => Batch {
    first: 2 * at,
    rise: 0,
    level: 0,
    fall: 0,
    digitized: 0,
    others: 1,
  })

  svg = checked_picture(comb, View { a: -40, b: 40, width: 0, start: :round })
  expect svg.count(`<g class="peak">`) == 8
  expect 2 <= svg.count(`<text class="peak-years"`) < 8
}

test "the digitized panel has room for the whole collection's line" {
  thin = Batch { first: -20, rise: 12, level: 12, fall: 12, digitized: 12, others: 0 }
  dense = Batch { first: 25, rise: 0, level: 0, fall: 0, digitized: 0, others: 12 }
  _ = checked_picture([thin] + List.filled(9, dense), samples.decades)
}

fn in_year(year: Int, objects: Int) -> Batch {
  Batch { first: year, rise: 0, level: 0, fall: 0, digitized: 0, others: objects }
}

test "a peak's three heaviest phrases are listed, with their shares of all its weight" {
  batches = [in_year(11, 1), in_year(12, 8), in_year(13, 4), in_year(14, 3)]
  expect makeup_lines(checked_picture(batches, samples.decades))
    == ["AD 10–19", "“batch 1” 50.0%", "“batch 2” 25.0%", "“batch 3” 18.8%"]
}

expect share_text(1, 1001) == "under 0.1%" and share_text(1, 1000) == "0.1%"

test "the phrases of the earliest 12 peaks are listed, and the other peaks are counted" {
  (count, last_line) = each(
    (12, "“batch 11” 100.0%"),
    (13, "and 1 more peak, which the command “peaks” lists"),
    (15, "and 3 more peaks, which the command “peaks” lists"),
  )
  comb = List.filled_by(count, at => in_year(2 * at + 1, 1 + at / 2))
  lines = makeup_lines(checked_picture(comb, View { a: 1, b: 40, width: 0, start: :round }))
  expect lines[0] == "AD 1" and lines[22] == "AD 23" and lines.last() == last_line
}

fn picture_with(outcomes: List<Outcome>, batches: Batches, view: View) -> Text {
  draw("Title", samples.analysis_of(batches, view, outcomes))
}

test "each label has its rival percent, and just the dependent peaks are dashed" {
  svg = picture_with(
    [
      Outcome { rival: "a<b>.txt", kept: 3, left_out: 5, whole: [100, 59], digitized: [60] },
      Outcome { rival: "c.txt", kept: 0, left_out: 0, whole: [81, 70], digitized: [99] },
    ],
    samples.lopsided,
    samples.decades,
  )
  expect pieces(svg, `<text class="peak-years"`, "\n")
      .map(label => pieces(label, `">`, "<").join(": "))
    == ["29–20 BC: 100%, rival 81%", "AD 20–29: 92%, rival 59%", "AD 20–29: 100%, rival 60%"]

  brackets = pieces(svg, `<g class="peak">`, "</g>")
  expect brackets.map(bracket => bracket.contains("stroke-dasharray")) == [false, true, false]
  expect brackets[1].contains("in 92% of trials, and 59% of trials under a&lt;b&gt;.txt</title>")

  legend = svg.cut_text("Whole collection").0
  expect pieces(legend, "stroke-dasharray", "\n")[0].contains("depends on the conventions")
  expect legend.contains("less than 60% of the trials")
  expect legend.contains(">rival a&lt;b&gt;.txt: 3 kept as usual, 5 left out<")
  expect legend.contains(">rival c.txt: 0 kept as usual, 0 left out<")
}

test "with no rivals, the picture says nothing of them" {
  svg = checked_picture(samples.lopsided, samples.decades).cut_text("</style>").1 else ""
  expect not svg.contains("rival") and not svg.contains("stroke-dasharray")
}

test "a rival doesn't change the bars, or which labels find room" (batches: Batches, view: View) {
  found = samples.study_of(batches, view)
  whole = samples.peaks_of(found, :whole).map(_ => 0)
  digitized = samples.peaks_of(found, :digitized).map(_ => 100)
  svg = picture_with(
    [Outcome { rival: "a", kept: 0, left_out: 0, whole, digitized }],
    batches,
    view,
  )
  usual = picture_with([], batches, view)
  [with_rival, without] = [svg, usual].map(drawn => {
    pieces(drawn, `class="peak-years"`, "<").map(label => copy label.cut('>').1 else "")
  }) else panic("there are two")

  expect with_rival == without

  panel_drawn = section(svg, "Whole collection", found.axis)
  for bin in 1..=found.axis.last_bin() {
    bar = found.whole.bars[bin]
    panel_drawn.expect_bar("spread", bin, F64(bar.weight) / 1e9)
    panel_drawn.expect_bar("core", bin, F64(bar.certain))
    panel_drawn.expect_levels("band", bin, [F64(bar.band.high), F64(bar.band.low)])
  }
}
