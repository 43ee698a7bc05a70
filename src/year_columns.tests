fn said(begin: Str, end: Str) -> Text? {
  found = try read(begin, end, 2025)
  years.span_text(found.first, found.last)
}

test "the cells are trimmed, and a minus sign means BC" {
  expect said(each("1615", " 1615\t", "\u{a0}1615", "01615"), "1868 ") == "1615–1868"
  expect said("-450", "-425") == "450–425 BC"
  expect said("50", "79") == "AD 50–79"
  expect said("2025", "2025") == "2025"
  expect said("-9999999", "-1") == "9,999,999–1 BC"
}

test "a cell that isn't a whole number in digits dates nothing" {
  cell = each(
    "",
    " ",
    "-",
    "soon",
    "c. 1820",
    "1820?",
    "1820.5",
    "1820.0",
    "1,820",
    "+1820",
    "--1820",
    "-+1820",
    "- 1820",
    "18 20",
    "1e3",
    "1_820",
    "1820 BC",
    "AD 1820",
    "1820-05-03",
    "１８２０",
  )
  expect said(cell, "2000") is none and said("-2000", cell) is none
}

test "years that are too long ago, too late or out of order date nothing" {
  expect said(each("-10000000", "-9223372036854775808", "-99999999999999999999"), "1820") is none
  expect said("1820", each("2026", "9999", "10000000", "99999999999999999999")) is none
  expect said("1821", "1820") is none and said("-425", "-450") is none and said("1", "-1") is none
}

test "there is no year zero, in a cell or between them" {
  zero = each("0", "-0", "000")
  expect said(zero, "100") is none and said("-100", zero) is none and said(zero, zero) is none
  expect read("-1", "1", 2025)?.year_count() == 2
}

test "any two years in order are read back, with no margins" (a: Year, b: Year) {
  (first, last) = (min(a, b), max(a, b))
  expect read("{years.number(first)}", "{years.number(last)}", last) == Dating { first, last }
}
