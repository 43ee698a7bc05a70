// Marks the peaks that persist, and finds room for their labels.
import markup
import unicode
import ./analysis { LabeledPeak }
import ./plot { Plot, px }
import ./report

const label_height = 28.0
const letter_width = 7.2
const narrowest_label = 78.0

// The dashes of a bracket whose peak depends on the conventions.
pub const dashes: Str = "3 2"

data Room { left: F64, right: F64, bottom: F64 }

fn Room.overlaps(self, other: Room) -> Bool {
  @left < other.right and other.left < @right and (@bottom - other.bottom).abs() < label_height
}

// `reach` gives the highest amount that's drawn in a bin. Each peak gets a bracket, and the surest
// get the first choice of room for a label. One that finds none has its words as a tooltip.
pub fn draw(found: [LabeledPeak], area: Plot, reach: fn(Int) -> F64) -> Html {
  var brackets = List<Html>(), words = List<Html>(), taken = List<Room>()
  for peak in found.sorted_by(each_peak => -each_peak.held) {
    start = area.edge(peak.hill.first)
    end = area.edge(peak.hill.last + 1)
    bracket = skyline(area, start, end, reach) - 7.0
    var outline = "M{px(start)} {px(bracket + 4.0)}v-4H{px(end)}v4"

    half_width = max(F64(unicode.display_width(peak.years)) * letter_width, narrowest_label) / 2.0
    middle = ((start + end) / 2.0).clamp(plot.left + half_width, plot.right - half_width)
    lowest = Room {
      left: middle - half_width,
      right: middle + half_width,
      bottom: min(bracket, skyline(area, middle - half_width, middle + half_width, reach) - 7.0),
    }

    if free_room(lowest, taken, area.top) is some(room) {
      taken.push(room)
      outline.add("M{px((start + end) / 2.0)} {px(bracket)}V{px(room.bottom)}")
      words.push("""
        <text class="peak-years" x="{px(middle)}" y="{px(room.bottom - 17.0)}">{peak.years}</text>{percents(peak, middle, room.bottom - 4.0)}

        """)
    }

    brackets.push(marker(peak, outline))
  }

  // The words go on top, so that no line strikes through them.
  "{brackets}{words}"
}

// A rival percent is in smaller type, so that rivals don't change which labels find room.
fn percents(peak: LabeledPeak, x: F64, y: F64) -> Html {
  (class, words): (Str, Text) = if peak.verdict is some(worst) {
    ("peak-trials with-rival", "{peak.percent}%, rival {worst.percent}%")
  } else {
    ("peak-trials", "{peak.percent}% of trials")
  }

  "<text class=\"{class}\" x=\"{px(x)}\" y=\"{px(y)}\">{words}</text>"
}

// Returns a peak's bracket, with its tooltip.
fn marker(peak: LabeledPeak, outline: Str) -> Html {
  var tooltip = "Peak at {peak.years}, in {peak.percent}% of trials"
  if peak.verdict is some(worst) { tooltip.add(", and {report.under_rival(worst)}") }
  path: Html = if peak.verdict is some(worst) and worst.is_dependent {
    "<path d=\"{outline}\" stroke-dasharray=\"{dashes}\"/>"
  } else {
    "<path d=\"{outline}\"/>"
  }

  "<g class=\"peak\"><title>{tooltip}</title>{path}</g>\n"
}

// Returns the top of all that's drawn between two points.
fn skyline(area: Plot, from: F64, to: F64, reach: fn(Int) -> F64) -> F64 {
  var top = area.bottom
  for bin in 1..=area.axis.last_bin() {
    if area.edge(bin) < to and from < area.edge(bin + 1) { top = min(top, area.y(reach(bin))) }
  }

  top
}

// Raises a label until it's clear of the others, if it can stay below `top`.
fn free_room(lowest: Room, taken: [Room], top: F64) -> Room? {
  var room = lowest
  while room.bottom - label_height >= top {
    if not taken.any(other => other.overlaps(room)) { return room }
    room.bottom -= 2.0
  }

  none
}

test "a label climbs over another, but not out of the plot" {
  other = Room { left: 0.0, right: 80.0, bottom: 100.0 }
  beside = Room { left: 80.0, right: 160.0, bottom: 100.0 }
  across = Room { left: 40.0, right: 120.0, bottom: 100.0 }
  expect free_room(beside, [other], 0.0) == beside
  expect free_room(across, [other], 0.0) == Room { ..across, bottom: 72.0 }
  expect free_room(across, [other], 50.0) is none
}
