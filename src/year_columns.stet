// Reads the two cells in which a catalog gives an object's begin and end years.
import unicode
import ./dating { Dating }
import ./years { Year }

// The cell, trimmed, is the year's number in digits, with a minus sign for BC.
spec fn is_written_in(year: Year, cell: Str) -> Bool {
  written = unicode.trim(cell)
  if years.number(year) > 0 { return written.parse_digits(10) == years.number(year) }
  written.strip_prefix("-") is some(digits) and digits.parse_digits(10) == -years.number(year)
}

// Returns none if the cells can't date the object, which isn't a mistake in the catalog.
pub fn read(begin: Str, end: Str, latest_year: Year) -> Dating? {
  claim if result is some(found) {
    is_written_in(found.first, begin)
      and is_written_in(found.last, end)
      and found.rise == 0
      and found.fall == 0
      and found.last <= latest_year
  }

  // Any two years that are in order, and not too late, are used.
  claim every first: Year, last: Year {
    if is_written_in(first, begin) and is_written_in(last, end) and first <= last <= latest_year {
      result == Dating { first, last }
    }
  }

  first = try year_in(begin)
  last = try year_in(end)
  if first <= last <= latest_year { Dating { first, last } } else { none }
}

fn year_in(cell: Str) -> Year? {
  written = unicode.trim(cell)
  if written.strip_prefix("-") is some(digits) {
    return years.from_number(-(try digits.parse_digits(10)))
  }

  years.from_number(try written.parse_digits(10))
}
