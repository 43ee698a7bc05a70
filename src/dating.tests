fn Dating.yearly_weights(self) -> List<Int> {
  List.filled_by(@year_count(), at => @weight_before(@first + at + 1) - @weight_before(@first + at))
}

test "a plain range is spread evenly, and thirds still add up to one" {
  expect Dating { first: 1820, last: 1820 }.yearly_weights() == [one]
  expect Dating { first: 1820, last: 1822 }.yearly_weights()
    == [333_333_333, 333_333_333, 333_333_334]
}

test "margins taper" {
  expect Dating { first: 1819, last: 1821, rise: 1, fall: 1 }.yearly_weights()
    == [250_000_000, 500_000_000, 250_000_000]
  expect Dating { first: 1896, last: 1899, rise: 3 }.yearly_weights()
    == [100_000_000, 200_000_000, 300_000_000, 400_000_000]
}

test "each year weighs what its height says, to within a billionth" {
  rise = each(0..5)
  fall = each(0..5)
  level = each(1..4)
  heights = List.filled_by(rise, at => F64(at + 1) / F64(rise + 1))
    + List.filled(level, 1.0)
    + List.filled_by(fall, at => F64(fall - at) / F64(fall + 1))
  dating = Dating { first: -2, last: heights.size - 3, rise, fall }
  for at, weight in dating.yearly_weights() {
    expect (F64(weight) - 1e9 * heights[at] / heights.sum()).abs() < 1.001
  }
}

test "the widest dating doesn't overflow" {
  widest = Dating { first: years.earliest, last: years.latest, rise: 100_000, fall: 100_000 }
  expect widest.weight_before(1) == one / 2
}
