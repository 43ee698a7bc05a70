// The calendar, in which AD 1 follows 1 BC.

// The largest number that a year is written with, BC or AD. The oldest tools are a third as old.
pub const max_number = 9_999_999

// A place on an unbroken timeline, so that subtracting two gives the years between them. AD 1 is 1,
// 1 BC is 0 and 2 BC is -1. Only `number` and `text` give a year as people write it.
pub type Year = Int where 1 - max_number <= it <= max_number

pub const earliest: Year = 1 - max_number
pub const latest: Year = max_number

// Returns the year that is written with this number, which is negative for BC.
pub fn from_number(written: Int) -> Year? {
  claim (result is none) == (written == 0 or written < -max_number or written > max_number)
  claim if result is some(year) { number(year) == written }

  if written == 0 { return none }
  Year.of(if written < 0 { written + 1 } else { written })
}

// Returns the number that the year is written with, which is negative for BC.
pub fn number(year: Year) -> Int {
  claim result != 0

  if year < 1 { year - 1 } else { year }
}

// Each year is followed by the next number, except that 1 BC is followed by AD 1.
claim every year: Year {
  if year < latest {
    number(year + 1) == if number(year) == -1 { 1 } else { number(year) + 1 }
  }
}

// Writes a year as in "44 BC", "AD 79" or "1820".
pub fn text(year: Year) -> Text {
  written = number(year)
  if written < 0 {
    "{digits(year)} BC"
  } else if written < 1000 {
    "AD {written}"
  } else {
    digits(year)
  }
}

// Reads what `text` writes, and also "79" and "-44".
pub fn from_text(written: Str) -> Year? {
  plain = written.lower_ascii().replace(",", "")
  if plain.strip_suffix("bc") is some(digits_bc) {
    return from_number(-(try digits_bc.trim().parse_digits(10)))
  }

  if plain.strip_prefix("ad") is some(digits_ad) {
    return from_number(try digits_ad.trim().parse_digits(10))
  }

  from_number(try plain.to_int())
}

// Writes a run of years as in "450–425 BC", "27 BC–AD 14" or "1820–1829".
pub fn span_text(first: Year, last: Year) -> Text {
  if first == last { return text(first) }
  if number(last) < 0 { return "{digits(first)}–{text(last)}" }
  if number(first) > 0 { return "{text(first)}–{digits(last)}" }
  "{text(first)}–AD {digits(last)}"
}

fn digits(year: Year) -> Text {
  magnitude = number(year).abs()
  if magnitude < 10_000 { "{magnitude}" } else { magnitude.with_commas() }
}

expect from_number(0) is none
expect from_number(-1) == 0 and from_number(1) == 1
expect [0, 1, 1820, -11_999].map(year => text(year)) == ["1 BC", "AD 1", "1820", "12,000 BC"]
expect span_text(-449, -424) == "450–425 BC"
expect span_text(-26, 14) == "27 BC–AD 14"
expect span_text(950, 1050) == "AD 950–1050"
expect span_text(1820, 1820) == "1820"

expect ["44BC", "-44", "79", "0", "AD -5", "-5 BC"].map(written => from_text(written))
  == [-43, -43, 79, none, none, none]

test "a year reads back as it was written" (year: Year) { expect from_text(text(year)) == year }
