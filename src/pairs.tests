// Ranges and alternatives. pairs_bc.tests and pairs_days.tests have two kinds that are ambiguous.
import ./phrase_samples { Period, date, links, plain_joins, said }
import ./phrases { read }
import ./samples { usual }

test "ranges" {
  expect said(each("1820-1825", "1820–25", "1820-5", "from 1820 to 1825", "between 1820 and 1825"))
    == "1820–1825"
  expect said("1820s-30s") == "1820–1839"
  expect said("17th-18th centuries") == "1600–1799"
  expect said("late 17th - early 18th century") == "1667–1732"
  expect said(each("mid to late 18th century", "mid-late 18th century", "mid-to-late 18th c."))
    == "1733–1799"
  expect said("c. 1820-30") == "1810–1840, likeliest 1820–1830"
  expect said("1820 - c. 1830") == "1820–1840, likeliest 1820–1830"
  expect said(each("1820-30?", "1820?-30")) == "1815–1835, likeliest 1820–1830"
}

test "ranges with eras" {
  expect said("500-450 BC") == "500–450 BC"
  expect said("100-50 BC") == "100–50 BC"
  expect said("5th-4th century BC") == "499–300 BC"
  expect said("c. 500-450 BC") == "525–425 BC, likeliest 500–450 BC"
  expect said(each("AD 50-75", "50-75 CE")) == "AD 50–75"
  expect said("206 BC-AD 20") == "206 BC–AD 20"
  expect date("1 BC-AD 1", usual).year_count() == 2
  expect date("1st century BC - 1st century AD", usual).year_count() == 198
}

test "ranges that would take a guess" {
  expect read(each("1830-1820", "1898–02", "450-500 BC", "150-50"), usual) == :unread(:backward)
  expect read(each("50 BC-30", "20-30"), usual) == :unread(:needs_era)
  expect read("1820-18300", usual) == :unread(:too_late)
  expect read("0-100 AD", usual) == :unread(:year_zero)
  phrase = each(
    "1820-",
    "182-?",
    "from 1820",
    "1820 and 1830",
    "1820-1830-1840",
    "before 1820-30",
    "first-second quarter of the 18th century",
  )
  expect read(phrase, usual) == :unread(:unknown_form)
}

test "a pair with two faults is listed for the one that's looked for first" {
  (phrase, reason) = each(
    ("between from 1901-05-03 and 28", Problem.unknown_form),  // The 28 may also be a day.
    ("from 1901-05-03/28", Problem.may_be_day),  // "From" also comes before alternatives.
    ("from 480/79 BC", Problem.unknown_form),  // The 79 may also be shortened.
    ("1901-05-03-12", Problem.may_be_day),  // The 12 may also be a month.
    ("1901-05-03 to 0", Problem.may_be_day),  // It also runs backward.
    ("1898-02", Problem.month_or_range),  // So does this.
    ("12-AD 13th century", Problem.needs_era),  // The 12 may also be a century.
    ("12 BC-13th century", Problem.may_not_be_year),  // The century also has no era.
    ("2030-2029", Problem.too_late),  // It also runs backward.
    ("99999999-5 BC", Problem.short_or_full),  // It's also too long ago.
    ("9223372036854775807-99", Problem.too_late),  // Its ending is too large to write out.
  )
  expect read(phrase, usual) == :unread(reason)
}

test "alternatives are read if they meet" {
  expect said(each("1820 or 1821", "1820/21", "1820/1")) == "1820–1821"
  expect said(each("1820s or 1825", "1825 or 1820s")) == "1820–1829"
  expect said("late 17th or early 18th century") == "1667–1732"
  expect read(each("1820 or 1850", "1820/50", "1820 or 1822"), usual) == :unread(:separate_dates)
  expect said("1820/50", Conventions { ..usual, slash: :range }) == "1820–1850"
}

test "1805-12 is read only if the conventions say how" {
  expect read("1805-12", usual) == :unread(:month_or_range)
  expect said("1805-12", Conventions { ..usual, year_month: :range }) == "1805–1812"
  expect said("1805-12", Conventions { ..usual, year_month: :month }) == "1805"
  expect said("1805–12") == "1805–1812"
  expect said("c. 1805-12") == "1795–1822, likeliest 1805–1812"
}

test "from followed by alternatives is listed, as from 1820 is" {
  expect said(each("from 1820", "from 1820/21", "from 1820 or 1821"))
    == "not understood: not a known way to write a date"
  expect said("from 1820-25") == "1820–1825"
  expect said("from 1820/21", Conventions { ..usual, slash: :range }) == "1820–1821"
}

test "from followed by a month is listed, as from 1805 is" {
  months_meant = Conventions { ..usual, year_month: :month }
  expect said("from 1805-{each(1..=12).zero_pad(2)}", months_meant)
    == "not understood: not a known way to write a date"
  expect said("from 1805-15", months_meant) == "1805–1815"
  expect said(each("from 1805–12", "from 1805 to 12"), months_meant) == "1805–1812"
  expect said("from 1805-12", Conventions { ..usual, year_month: :range }) == "1805–1812"
  expect read("from 1805-12", usual) == :unread(:month_or_range)
}

test "from is read only where a range gives its end" (a: Period, b: Period) {
  rules = Conventions { ..usual, hundreds: :decade, slash: each(:alternative, :range) }
  for link in links {
    is_range = link != " or " and (link.trim() != "/" or rules.slash == :range)

    // Alternatives have to meet, which a period and itself always do.
    for end in [a, b] {
      plain = if is_range { "{a.words()} to {end.words()}" } else { "from {a.words()}" }
      expect read("from {a.words()}{link}{end.words()}", rules) == read(plain, rules)
    }
  }
}

type Below100 = Int where 1 <= it <= 99

test "a second date with AD in front of it isn't a shortened ending" {
  expect said(each("100-AD 50", "AD 100-AD 50"))
    == "not understood: doesn't run from earlier to later"
  expect said(each("AD 100-50", "100-50 AD", "AD 100-AD 150")) == "AD 100–150"
}

test "a range ends where a date with AD in front does, or is listed" (
  first: Period,
  number: Below100,
) {
  rules = Conventions { ..usual, hundreds: :decade, slash: :range }
  start = each(first.words(), first.words().trim_suffix(" AD"))
  for end in ["AD {number}", "c. A.D. {number}", "late AD {number}0s"] {
    for link in links.filter(link => link != " or ") {
      if read("{start}{link}{end}", rules) is :dated(range) {
        expect range.last == date(end, rules).last
      }
    }
  }
}

test "a year below 100 takes no era from a date with AD in front" {
  expect said("50-AD 100") == "not understood: needs AD or BC, or more digits"
  expect said(each("AD 50-AD 100", "50-100 AD", "AD 50-100")) == "AD 50–100"
  expect said("100-AD 150") == "AD 100–150"
  expect said("50 BC-AD 100") == "50 BC–AD 100"
}

test "a year below 100 before a date with AD in front is listed as it is alone" (number: Below100) {
  start = "{each("", "c. ", "3 May ")}{number}"
  for join in plain_joins {
    for end in ["AD 100", "c. A.D. {number + 1}", "AD 120s", "AD 2nd century"] {
      phrase = join.of(start, end)
      expect (phrase, said(phrase)) == (phrase, said("{number}"))
    }
  }
}

test "a decade below 100 takes no era from a date with AD in front" {
  expect said(each("50s-AD 100", "late 50s to AD 100"))
    == "not understood: needs AD or BC, or more digits"
  expect said(each("AD 50s-AD 100", "50s-100 AD")) == "AD 50–100"
  expect said("150s-AD 200") == "AD 150–200"
  expect said("1st century-AD 200") == "AD 1–200"
  expect said("50s BC-AD 100") == "59 BC–AD 100"
}

test "a decade below 100 before a date with AD in front is listed as it is alone" {
  (join, hedge) = (each(plain_joins), each("", "c. ", "mid-"))
  for number in 0..100 by 10 {
    for end in ["AD 100", "c. A.D. {number + 10}", "AD 120s", "AD 2nd century"] {
      expect said(join.of("{hedge}{number}s", end)) == said("{number}s")
    }
  }
}
