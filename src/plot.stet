// A rectangle of the picture, with years along it and amounts up it.
import markup
import ./axis { Axis }
import ./years

pub const left = 72.0
pub const right = 1064.0

const most_year_ticks = 11

// `ceiling` is the amount at the top edge.
pub data Plot { axis: Axis, top: F64, bottom: F64, ceiling: F64 }

// Writes a coordinate.
pub fn px(value: F64) -> Text { value.to_fixed(2) }

pub fn Plot.y(self, amount: F64) -> F64 { @bottom - (@bottom - @top) * amount / @ceiling }

// Returns where a slot starts, which is also where the one before it ends.
pub fn Plot.edge(self, slot: Int) -> F64 { @x(F64(@axis.edges[slot])) }

fn Plot.x(self, year: F64) -> F64 {
  start = F64(@axis.edges[1])
  end = F64(@axis.edges[@axis.last_bin() + 1])
  left + (right - left) * (year - start) / (end - start)
}

// Returns the outline of a bar in each bin whose amount isn't zero, for a path's `d`.
pub fn Plot.bars(self, amount: fn(Int) -> F64) -> Text {
  var path = ""
  for bin in 1..=@axis.last_bin() {
    if amount(bin) == 0.0 { continue }
    gap = min((@edge(bin + 1) - @edge(bin)) * 0.04, 1.0)
    path.add("M{px(@edge(bin) + gap)} {px(@bottom)}V{px(@y(amount(bin)))}")
    path.add("H{px(@edge(bin + 1) - gap)}V{px(@bottom)}z")
  }

  path
}

// Returns a line that steps from bin to bin.
pub fn Plot.steps(self, amount: fn(Int) -> F64) -> Text {
  var path = "M{px(left)} {px(@y(amount(1)))}"
  for bin in 1..=@axis.last_bin() { path.add("V{px(@y(amount(bin)))}H{px(@edge(bin + 1))}") }
  path
}

// Returns the area between two stepped lines.
pub fn Plot.ribbon(self, low: fn(Int) -> F64, high: fn(Int) -> F64) -> Text {
  var path = @steps(high)
  for bin in reverse 1..@axis.last_bin() + 1 { path.add("V{px(@y(low(bin)))}H{px(@edge(bin))}") }
  path + "z"
}

// Draws a labeled line across the plot at each multiple of `step`, up to `highest`.
pub fn Plot.grid(self, step: Int, highest: Int, unit: Str = "") -> Html {
  var parts = List<Html>()
  for multiple in 0..=highest / step {
    amount = multiple * step
    y = @y(F64(amount))
    parts.push("""
      <path class="grid" d="M{px(left)} {px(y)}H{px(right)}"/>
      <text class="tick" x="{px(left - 8.0)}" y="{px(y + 4.0)}" text-anchor="end">{amount.with_commas()}{unit}</text>

      """)
  }

  Html.join(parts)
}

pub fn Plot.year_axis(self) -> Html {
  var parts: List<Html> = ["<path class=\"axis\" d=\"M{px(left)} {px(@bottom)}H{px(right)}\"/>\n"]
  for year in year_ticks(@axis) {
    // A one-year bin is named at its middle.
    x = px(@x(F64(year) + if @axis.width == 1 { 0.5 } else { 0.0 }))
    parts.push("""
      <path class="axis" d="M{x} {px(@bottom)}v5"/>
      <text class="tick" x="{x}" y="{px(@bottom + 19.0)}" text-anchor="middle">{years.text(year)}</text>

      """)
  }

  Html.join(parts)
}

// Returns years with round numbers. AD 1 stands where year zero would be.
fn year_ticks(bins: Axis) -> List<years.Year> {
  first = years.number(bins.edges[1])
  last = years.number(bins.edges[bins.last_bin() + 1] - 1)
  step = axis.round_width(width => (last - first) / width < most_year_ticks)
  var ticks = List<years.Year>()
  for multiple in first.floor_div(step)..=last.floor_div(step) {
    number = if multiple == 0 { 1 } else { multiple * step }
    if first <= number <= last {
      ticks.push_unique(years.from_number(number) else panic("it's between two years"))
    }
  }

  ticks
}

fn tick_labels(bins: Axis) -> Text { year_ticks(bins).map(year => years.text(year)).join(", ") }

expect tick_labels(Axis(-1, 2, 1, :round)) == "2 BC, 1 BC, AD 1, AD 2"
expect tick_labels(Axis(-299, 250, 50, :round)) == "300 BC, 200 BC, 100 BC, AD 1, AD 100, AD 200"
expect tick_labels(Axis(1, 99, 10, :round)).starts_with("AD 1, AD 10, ")
