// Compares the digitized objects with the whole collection.
import markup
import ./axis { Axis }
import ./dating { one }
import ./panel
import ./plot { Plot, px }
import ./study { Series }

pub data Comparison { whole: read Series, digitized: read Series }

// The percentage of all the dated objects that are digitized.
pub fn Comparison.overall_percent(self) -> F64 {
  100.0 * F64(@digitized.objects) / F64(@whole.objects)
}

// Returns the digitized objects that a bin would have, if every period were equally digitized.
pub fn Comparison.fair_share(self, bin: Int) -> F64 {
  panel.objects(@whole.bars[bin].weight) * @overall_percent() / 100.0
}

// An empty bin gets no bar.
fn Comparison.percent(self, bin: Int) -> F64 {
  whole = @whole.bars[bin].weight
  if whole == 0 { 0.0 } else { 100.0 * F64(@digitized.bars[bin].weight) / F64(whole) }
}

pub fn Comparison.draw_fair_share(self, area: Plot) -> Html {
  "<path class=\"fair\" d=\"{area.steps(bin => @fair_share(bin))}\"/>\n"
}

// Draws how much of each bin is digitized. A percentage of less than one object says little, so
// it's drawn faintly.
pub fn Comparison.draw_percentages(self, axis: Axis, top: F64, bottom: F64) -> Html {
  area = Plot { axis, top, bottom, ceiling: 100.0 }
  firm = area.bars(bin => if @whole.bars[bin].weight >= one { @percent(bin) } else { 0.0 })
  faint = area.bars(bin => if @whole.bars[bin].weight < one { @percent(bin) } else { 0.0 })
  """
    {area.grid(50, 100, "%")}
    <path class="percent" d="{firm}"/>
    <path class="percent faint" d="{faint}"/>
    <path class="fair" d="M{px(plot.left)} {px(area.y(@overall_percent()))}H{px(plot.right)}"/>
    {area.year_axis()}
    """
}
