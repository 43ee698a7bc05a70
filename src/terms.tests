import ./samples { usual }

fn years_of(text: Str, rules: Conventions = usual) -> Text {
  var words = Tokens(text)
  span = read(edit words).span(rules)
  expect words.is_done()
  years.span_text(span.first, span.last)
}

test "years and decades" {
  expect years_of("1820") == "1820"
  expect years_of("100") == "AD 100" and years_of("1000?") == "1000"
  expect years_of("A.D. 79") == "AD 79"
  expect years_of("44 BCE") == "44 BC"
  expect years_of("the 1820s") == "1820–1829"
  expect years_of("440s BC") == "449–440 BC"
}

test "centuries and millennia, counted either way" {
  strict = Conventions { ..usual, centuries: :strict }
  (text, round_years, strict_years) = each(
    ("seventeenth century", "1600–1699", "1601–1700"),
    ("18th-century", "1700–1799", "1701–1800"),
    ("5th c. BC", "499–400 BC", "500–401 BC"),
    ("1st century", "AD 1–99", "AD 1–100"),
    ("first century BC", "99–1 BC", "100–1 BC"),
    ("3rd millennium BC", "2999–2000 BC", "3000–2001 BC"),
  )
  expect years_of(text) == round_years
  expect years_of(text, strict) == strict_years
}

test "parts go by time, and not by number" {
  expect years_of("early 17th century") == "1600–1632"
  expect years_of("mid-17th century") == "1633–1666"
  expect years_of("late seventeenth century") == "1667–1699"
  expect years_of("early 5th century BC") == "499–467 BC"
  expect years_of("end of the 1st century BC") == "32–1 BC"
  expect years_of("late 1820s") == "1827–1829"
  expect years_of("late 1820") == "1820"
  expect years_of("second half of the second century") == "AD 150–199"
  expect years_of("last quarter, 18th century") == "1775–1799"
  expect years_of("second third of the third century") == "AD 233–266"
}

test "1800s is read only if the conventions say how" {
  expect years_of("1800s") fails Problem.decade_or_century
  expect years_of("1800s", Conventions { ..usual, hundreds: :century }) == "1800–1899"
  expect years_of("1800s", Conventions { ..usual, hundreds: :decade }) == "1800–1809"
}

test "terms that name no years" {
  expect years_of(each("0", "AD 0", "0 BC", "0000", "0th century")) fails Problem.year_zero
  expect years_of(each("65", "99", "60s", "182?", "999?")) fails Problem.needs_era
  expect years_of(each("18th", "late", "1825s", "fifth quarter")) fails Problem.unknown_form
  expect years_of(each("10,000,000 BC", "9999999th millennium BC")) fails Problem.too_early
  expect years_of("9223372036854775807th century") fails Problem.too_late
}

test "any portion of any term has a year, and stays inside the term" (portion: Portion) {
  rules = Conventions { ..usual, early: portion }
  text = each("1820", "1820s", "1st century", "1st century BC", "2nd millennium BC")
  var whole_words = Tokens(text), part_words = Tokens("early {text}")
  whole = read(edit whole_words).span(rules)
  part = read(edit part_words).span(rules)
  expect whole.first <= part.first <= part.last <= whole.last
}
