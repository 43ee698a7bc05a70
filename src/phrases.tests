const usual = Conventions { latest_year: 2027 }

fn said(phrase: Str, rules: Conventions = usual) -> Text { read(phrase, rules).describe() }

test "the spec's phrases" {
  expect said("about 1820") == "1810–1830, likeliest 1820"
  expect said("late seventeenth century") == "1667–1699"
  expect said("before 1900") == "1850–1899, likeliest 1899"
}

test "about and doubt add margins" {
  expect said(each("c. 1820", "ca.1820", "Circa 1820", "~1820", "[c1820?]"))
    == "1810–1830, likeliest 1820"
  expect said(each("1820?", "1820 (?)", "probably 1820")) == "1815–1825, likeliest 1820"
  expect said("c. 450 BC") == "475–425 BC, likeliest 450 BC"
  expect said("about 1820", Conventions { ..usual, about: 3, margins: :even }) == "1817–1823"
}

test "open ends" {
  expect said(each("by 1900", "1900 or earlier")) == "1851–1900, likeliest 1900"
  expect said(each("after 1900", "post-1900")) == "1901–1950, likeliest 1901"
  expect said(each("not before 1900", "1900 or later")) == "1900–1949, likeliest 1900"
  expect said("before the 18th century") == "1650–1699, likeliest 1699"
  expect said("after the 1820s") == "1830–1879, likeliest 1830"
}

test "margins step over the missing year zero" {
  expect said("about AD 5") == "6 BC–AD 15, likeliest AD 5"
  expect said("before AD 1") == "50–1 BC, likeliest 1 BC"
  expect said("after 1 BC") == "AD 1–50, likeliest AD 1"
}

test "dates stop at the ends of time" {
  expect said("21st century") == "2000–2027"
  expect said("after 2000") == "2001–2027, likeliest 2001"
  expect read(each("2028", "c. 2030", "after 2027", "18200"), usual) == :unread(:too_late)
  expect read("before 9999999 BC", usual) == :unread(:too_early)
  expect said("c. 9999999 BC") == "9,999,999–9,999,974 BC, likeliest 9,999,999 BC"
}

test "a record may say that it has no date" {
  expect read(each("", "  ", "n.d.", "[n. d.]", "Undated", "date unknown"), usual) == :undated
}

test "a year among other words isn't picked out" {
  phrase = each(
    "1820, restored 1950",
    "style of 1820",
    "not 1820",
    "1987.12",
    "-500",
    "Victorian",
    "before",
    "before c. 1900",
    "before 1900 or later",
    "AD 50 BC",
    "unknown 1820",
    "?",
    "１８２０",
  )
  expect read(phrase, usual) == :unread(:unknown_form)
}

test "no text makes the reader panic" (phrase: Text, rules: Conventions) { _ = said(phrase, rules) }
