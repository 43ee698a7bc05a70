fn labels(first: Int, last: Int, width: Width?, start: Start = :round) -> Text {
  axis = Axis(year(first), year(last), width, start)
  List.filled_by(axis.last_bin(), at => axis.label(at + 1, at + 1)).join(" | ")
}

fn year(number: Int) -> Year { years.from_number(number) else panic("not a year") }

test "bins line up with decades" {
  expect labels(1815, 1830, 10) == "1810–1819 | 1820–1829 | 1830–1839"
  expect labels(1815, 1830, 10, :strict) == "1811–1820 | 1821–1830"
}

test "no bin has a year zero" {
  expect labels(-2, 2, 1) == "2 BC | 1 BC | AD 1 | AD 2"
  expect labels(-10, 10, 10) == "19–10 BC | 9–1 BC | AD 1–9 | AD 10–19"
  expect labels(-11, 11, 10, :strict) == "20–11 BC | 10–1 BC | AD 1–10 | AD 11–20"
}

test "a width is chosen to suit the years" {
  expect Axis(1820, 1820, none, :round).width == 1
  expect Axis(1801, 1870, none, :round).width == 1 and Axis(1801, 1871, none, :round).width == 2
  expect Axis(1500, 1999, none, :round).width == 10
  expect Axis(years.earliest, years.latest, none, :round).width == 500_000
}

test "too many bins are refused" {
  expect Axis(1, 5000, 1, :round).last_bin() == 5000
  expect Axis(1, 5001, 1, :round) fails TooManyBins { needed: 5001 }
}

test "the bins are just enough to cover the years" (a: Year, b: Year, width: Width?, start: Start) {
  axis = Axis(min(a, b), max(a, b), width, start) catch _ {
    Axis(min(a, b), max(a, b), none, start)
  }

  expect axis.slot_of(min(a, b)) == 1 and axis.slot_of(max(a, b)) == axis.last_bin()
  for bin in 1..=axis.last_bin() {
    expect 1 <= axis.edges[bin + 1] - axis.edges[bin] <= axis.width
  }
}
