// Draws one histogram: its bars, their solid cores and the band of the trials.
import markup
import ./axis { Axis }
import ./dating { one }
import ./plot { Plot, px }
import ./study { Series }

// The room that's kept above the tallest bar, for the labels of peaks.
const headroom = 44.0

pub fn objects(weight: Int) -> F64 { F64(weight) / F64(one) }

// Returns a plot that is high enough for `amount` of each bin, and for one object.
pub fn fitted(bins: Axis, top: F64, bottom: F64, amount: fn(Int) -> F64) -> Plot {
  var highest = 1.0
  for bin in 1..=bins.last_bin() { highest = max(highest, amount(bin)) }
  Plot { axis: bins, top, bottom, ceiling: highest * (bottom - top) / (bottom - top - headroom) }
}

// Returns how high a bin's bar or its band goes.
pub fn reach(series: Series, bin: Int) -> F64 {
  max(objects(series.bars[bin].weight), F64(series.bars[bin].band.high))
}

pub fn draw(series: Series, area: Plot) -> Html {
  bars = series.bars
  highest = area.ceiling.to_int() else panic("a count of objects is a number")
  step = axis.round_width(width => highest / width < 6)
  band = area.ribbon(bin => F64(bars[bin].band.low), bin => F64(bars[bin].band.high))
  """
    {area.grid(step, highest)}
    <path class="spread" d="{area.bars(bin => objects(bars[bin].weight))}"/>
    <path class="core" d="{area.bars(bin => F64(bars[bin].certain))}"/>
    <path class="band" d="{band}"/>
    {area.year_axis()}
    {List.filled_by(area.axis.last_bin(), at => tooltip(series, area, at + 1))}
    """
}

fn tooltip(series: Series, area: Plot, bin: Int) -> Html {
  bar = series.bars[bin]
  text = "{area.axis.label(bin, bin)}: {objects(bar.weight).to_fixed(1)} expected, "
    + "{bar.certain} certain, {bar.band.low} to {bar.band.high} in the trials"
  width = area.edge(bin + 1) - area.edge(bin)
  """
    <rect class="tip" x="{px(area.edge(bin))}" y="{px(area.top)}" width="{px(width)}" height="{px(area.bottom - area.top)}"><title>{text}</title></rect>

    """
}

// Says how much weight is outside the bins, so that every object is accounted for.
pub fn outside_note(series: Series) -> Text {
  var note = ""
  for (slot, side) in [(0, "earlier"), (series.bars.size - 1, "later")] {
    weight = series.bars[slot].weight
    if weight == 0 { continue }
    amount = if weight < one / 10 { "under 0.1" } else { objects(weight).to_fixed(1) }
    note.add(" · {amount} {side} than shown")
  }

  note
}
