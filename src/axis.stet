// Cuts the timeline into bins.
import ./conventions { Start }
import ./years { Year }

pub type Width = Int where 1 <= it <= years.max_number

// Every trial keeps a count for every bin, so this bounds the memory that's needed.
pub const max_bins = 5000

// The most bins that are used when nobody has chosen a width.
const comfortable_bins = 70

// Slot `i` has the years from `edges[i]` up to, but not including, `edges[i + 1]`. The first and
// last slots hold all that's earlier and later than the bins, so every year is in some slot.
pub type Axis { pub readonly edges: List<Int>, pub readonly width: Width }
  where edges.size >= 4
    and edges[0] == years.earliest
    and edges[edges.size - 1] == years.latest + 1
    and edges.is_sorted()

pub data TooManyBins { needed: Int }

// Whether a bin may start in this year. The ends of the timeline and the change of era cut one
// short. BC numbers count down, so there it's the year before that has the round number, as 450 BC
// does.
spec fn is_on_grid(year: Int, width: Width, start: Start) -> Bool {
  if year == years.earliest or year == 1 or year == years.latest + 1 { return true }
  written = if year > 1 { year } else { 2 - year }
  (written - start.offset) % width == 0
}

// The bin has from one year to the width, has both ends on the grid, and is all BC or all AD.
spec fn is_whole_bin(from: Int, until: Int, width: Width, start: Start) -> Bool {
  1 <= until - from <= width
    and is_on_grid(from, width, start)
    and is_on_grid(until, width, start)
    and not (from < 1 < until)
}

pub spec fn Axis.follows(self, start: Start) -> Bool {
  every bin in 1..=@last_bin() { is_whole_bin(@edges[bin], @edges[bin + 1], @width, start) }
}

pub spec fn Axis.starts_at(self, year: Int) -> Bool { @edges[1] <= year < @edges[2] }

pub spec fn Axis.ends_at(self, year: Int) -> Bool {
  @edges[@last_bin()] <= year < @edges[@last_bin() + 1]
}

// Returns whole bins that cover the years from `first` to `last`.
pub fn Axis.new(first: Year, last: Year, chosen: Width?, start: Start) -> Axis {
  require first <= last
  claim if succeeds {
    result.follows(start) and result.starts_at(first) and result.ends_at(last)
  }

  claim if succeeds and chosen is some(width) { result.width == width }

  // Only a width that was chosen is refused, and then only if it takes about 5,000 bins or more.
  // The first and last bins, and the two at the change of era, may have as little as one of the
  // years.
  claim if succeeds { result.last_bin() <= 5000 }
  claim if fails { chosen is some(width) and last - first >= (5000 - 3) * width }

  grid = Grid { width: chosen else comfortable_width(first, last, start), start }
  needed = grid.bins_between(first, last)
  if needed > max_bins { fail TooManyBins { needed } }

  var edges: List<Int> = [years.earliest]
  for bin in grid.bin_of(first)..grid.bin_of(last) + 2 {
    invariant edges.size == 1 + bin - grid.bin_of(first)
    invariant every at in 1..edges.size { edges[at] == grid.start_of(grid.bin_of(first) + at - 1) }

    edges.push(grid.start_of(bin))
  }

  edges.push(years.latest + 1)

  // The outermost bins hold the two years, and each bin from one to the other is whole.
  proof year_is_in_its_bin(grid, first)
  proof year_is_in_its_bin(grid, last)
  prove every at in 1..edges.size - 2 {
    is_whole_bin(edges[at], edges[at + 1], grid.width, start)
  } by {
    bin_is_whole(grid, first, last, grid.bin_of(first) + at - 1)
  }

  Axis { edges, width: grid.width }
}

fn comfortable_width(first: Year, last: Year, start: Start) -> Width {
  round_width(width => Grid { width, start }.bins_between(first, last) <= comfortable_bins)
}

// Returns the first of 1, 2, 5, 10, 20, 50 and so on that is wide enough.
pub fn round_width(is_enough: fn(Width) -> Bool) -> Width {
  for power in 0..=6 {
    for factor in [1, 2, 5] {
      if is_enough(factor * 10.pow(power)) { return factor * 10.pow(power) }
    }
  }

  years.max_number
}

// Bins are counted outward from the change of era, with bin 0 starting at AD 1 and bin -1 ending at
// 1 BC, so that they line up with decades and centuries on both sides. Round bins would each start
// at year zero there, so those two are a year short.
data Grid { width: Width, start: Start }

// One-year bins can't be a year short.
fn Grid.offset(self) -> Int {
  if @width == 1 { 1 } else { @start.offset }
}

fn Grid.bin_of(self, year: Year) -> Int {
  outward = (years.number(year).abs() - @offset()) / @width
  if year >= 1 { outward } else { -1 - outward }
}

fn Grid.bins_between(self, first: Year, last: Year) -> Int { @bin_of(last) - @bin_of(first) + 1 }

// The outermost bins stop where the timeline does.
fn Grid.start_of(self, bin: Int) -> Int {
  start = if bin > 0 {
    bin * @width + @offset()
  } else if bin < 0 {
    bin * @width + 2 - @offset()
  } else {
    1
  }

  start.clamp(years.earliest, years.latest + 1)
}

proof fn year_is_in_its_bin(grid: Grid, year: Year) {
  claim grid.start_of(grid.bin_of(year)) <= year < grid.start_of(grid.bin_of(year) + 1)
}

proof fn bin_is_whole(grid: Grid, first: Year, last: Year, bin: Int) {
  require grid.bin_of(first) <= bin <= grid.bin_of(last)
  claim is_whole_bin(grid.start_of(bin), grid.start_of(bin + 1), grid.width, grid.start)
}

pub fn Axis.slot_count(self) -> Int { @edges.size - 1 }

// The slots from 1 to this are the bins.
pub fn Axis.last_bin(self) -> Int { @edges.size - 3 }

// The two round bins at the change of era are a year short, since there's no year zero.
pub fn Axis.is_a_year_short(self, slot: Int) -> Bool {
  @width > 1 and 1 <= slot <= @last_bin() and @edges[slot + 1] - @edges[slot] == @width - 1
}

pub fn Axis.slot_of(self, year: Year) -> Int {
  claim 0 <= result < @slot_count() and @edges[result] <= year < @edges[result + 1]

  @edges.partition_point(edge => edge <= year) - 1
}

// Names the years of the bins from `first` to `last`, as in "1820–1839".
pub fn Axis.label(self, first: Int, last: Int) -> Text {
  require 1 <= first <= last <= @last_bin()

  years.span_text(@edges[first], @edges[last + 1] - 1)
}
