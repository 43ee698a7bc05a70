import ./phrase_samples { Period, said, understood }
import ./samples { usual }

test "the spec's phrases" {
  expect said("about 1820") == "1810–1830, likeliest 1820"
  expect said("late seventeenth century") == "1667–1699"
  expect said("before 1900") == "1850–1899, likeliest 1899"
}

test "about and doubt add margins" {
  expect said(each("c. 1820", "ca.1820", "Circa 1820", "~1820", "[c1820?]"))
    == "1810–1830, likeliest 1820"
  expect said(each("1820?", "1820 (?)", "probably 1820")) == "1815–1825, likeliest 1820"
  expect said("c. 450 BC") == "475–425 BC, likeliest 450 BC"
  expect said("about 1820", Conventions { ..usual, about: 3, margins: :even }) == "1817–1823"
}

test "margins step over the missing year zero" {
  expect said("about AD 5") == "6 BC–AD 15, likeliest AD 5"
  expect said("before AD 1") == "50–1 BC, likeliest 1 BC"
  expect said("after 1 BC") == "AD 1–50, likeliest AD 1"
}

test "ranges" {
  expect said(each("1820-1825", "1820–25", "1820-5", "from 1820 to 1825", "between 1820 and 1825"))
    == "1820–1825"
  expect said("1820s-30s") == "1820–1839"
  expect said("17th-18th centuries") == "1600–1799"
  expect said("late 17th - early 18th century") == "1667–1732"
  expect said(each("mid to late 18th century", "mid-late 18th century", "mid-to-late 18th c."))
    == "1733–1799"
  expect said("c. 1820-30") == "1810–1840, likeliest 1820–1830"
  expect said("1820 - c. 1830") == "1820–1840, likeliest 1820–1830"
  expect said(each("1820-30?", "1820?-30")) == "1815–1835, likeliest 1820–1830"
}

test "ranges with eras" {
  expect said("500-450 BC") == "500–450 BC"
  expect said("100-50 BC") == "100–50 BC"
  expect said("5th-4th century BC") == "499–300 BC"
  expect said("c. 500-450 BC") == "525–425 BC, likeliest 500–450 BC"
  expect said(each("AD 50-75", "50-75 CE")) == "AD 50–75"
  expect said("206 BC-AD 20") == "206 BC–AD 20"
  expect date("1 BC-AD 1", usual).year_count() == 2
  expect date("1st century BC - 1st century AD", usual).year_count() == 198
}

test "a second date with AD in front of it isn't a shortened ending" {
  expect said(each("100-AD 50", "AD 100-AD 50"))
    == "not understood: doesn't run from earlier to later"
  expect said(each("AD 100-50", "100-50 AD", "AD 100-AD 150")) == "AD 100–150"
}

test "a year below 100 takes no era from a date with AD in front" {
  expect said("50-AD 100") == "not understood: needs AD or BC, or more digits"
  expect said(each("AD 50-AD 100", "50-100 AD", "AD 50-100")) == "AD 50–100"
  expect said("100-AD 150") == "AD 100–150"
  expect said("50 BC-AD 100") == "50 BC–AD 100"
}

test "such a year is listed as it is alone, however it's joined" (number: Below100) {
  form = each("X-Y", "c. X – Y", "X/Y", "X or Y", "from X to Y", "between X and Y", "3 May X to Y")
  for end in ["AD 100", "c. A.D. {number + 1}", "AD 120s", "AD 2nd century"] {
    expect said(form.replace("X", "{number}").replace("Y", end)) == said("{number}")
  }
}

test "nor does a decade below 100" {
  expect said(each("50s-AD 100", "late 50s to AD 100"))
    == "not understood: needs AD or BC, or more digits"
  expect said(each("AD 50s-AD 100", "50s-100 AD")) == "AD 50–100"
  expect said("150s-AD 200") == "AD 150–200"
  expect said("1st century-AD 200") == "AD 1–200"
  expect said("50s BC-AD 100") == "59 BC–AD 100"
}

test "such a decade is listed as it is alone, however it's joined" {
  form = each("X-Y", "c. X – Y", "X/Y", "X or Y", "from X to Y", "between X and Y", "mid-X to Y")
  for number in 0..100 by 10 {
    for end in ["AD 100", "c. A.D. {number + 10}", "AD 120s", "AD 2nd century"] {
      expect said(form.replace("X", "{number}s").replace("Y", end)) == said("{number}s")
    }
  }
}

test "alternatives are read if they meet" {
  expect said(each("1820 or 1821", "1820/21", "1820/1")) == "1820–1821"
  expect said(each("1820s or 1825", "1825 or 1820s")) == "1820–1829"
  expect said("late 17th or early 18th century") == "1667–1732"
  expect read(each("1820 or 1850", "1820/50", "1820 or 1822"), usual) == :unread(:separate_dates)
  expect said("1820/50", Conventions { ..usual, slash: :range }) == "1820–1850"
}

test "from followed by alternatives is listed, as from 1820 is" {
  expect said(each("from 1820", "from 1820/21", "from 1820 or 1821"))
    == "not understood: not a known way to write a date"
  expect said("from 1820-25") == "1820–1825"
  expect said("from 1820/21", Conventions { ..usual, slash: :range }) == "1820–1821"
}

test "1805-12 is read only if the conventions say how" {
  expect read("1805-12", usual) == :unread(:month_or_range)
  expect said("1805-12", Conventions { ..usual, year_month: :range }) == "1805–1812"
  expect said("1805-12", Conventions { ..usual, year_month: :month }) == "1805"
  expect said("1805–12") == "1805–1812"
  expect said("c. 1805-12") == "1795–1822, likeliest 1805–1812"
}

test "from followed by a month is listed, as from 1805 is" {
  months_meant = Conventions { ..usual, year_month: :month }
  expect said("from 1805-{each(1..=12).zero_pad(2)}", months_meant)
    == "not understood: not a known way to write a date"
  expect said("from 1805-15", months_meant) == "1805–1815"
  expect said(each("from 1805–12", "from 1805 to 12"), months_meant) == "1805–1812"
  expect said("from 1805-12", Conventions { ..usual, year_month: :range }) == "1805–1812"
  expect read("from 1805-12", usual) == :unread(:month_or_range)
}

test "ranges that would take a guess" {
  expect read(each("1830-1820", "1898–02", "450-500 BC", "150-50"), usual) == :unread(:backward)
  expect read(each("50 BC-30", "20-30"), usual) == :unread(:needs_era)
  expect read("1820-18300", usual) == :unread(:too_late)
  expect read("0-100 AD", usual) == :unread(:year_zero)
  phrase = each(
    "1820-",
    "182-?",
    "from 1820",
    "1820 and 1830",
    "1820-1830-1840",
    "before 1820-30",
    "first-second quarter of the 18th century",
  )
  expect read(phrase, usual) == :unread(:unknown_form)
}

test "dates stop at the ends of time" {
  expect said("21st century") == "2000–2027"
  expect said("after 2000") == "2001–2027, likeliest 2001"
  expect read(each("2028", "c. 2030", "after 2027", "18200"), usual) == :unread(:too_late)
  expect read("before 9999999 BC", usual) == :unread(:too_early)
  expect said("c. 9999999 BC") == "9,999,999–9,999,974 BC, likeliest 9,999,999 BC"
}

test "a record may say that it has no date" {
  expect read(each("", "  ", "n.d.", "[n. d.]", "Undated", "date unknown"), usual) == :undated
}

test "a year among other words isn't picked out" {
  phrase = each(
    "1820, restored 1950",
    "style of 1820",
    "not 1820",
    "1987.12",
    "-500",
    "Victorian",
    "before",
    "before c. 1900",
    "before 1900?",
    "before 1900 or later",
    "AD 50 BC",
    "unknown 1820",
    "?",
    "１８２０",
  )
  expect read(phrase, usual) == :unread(:unknown_form)
}

test "no text makes the reader panic" (phrase: Text, rules: Conventions) { _ = said(phrase, rules) }

const vocabulary: List<Text> = [
  "c.", "?", "before", "after", "between", "and", "or", "-", "/", "early", "late", "first", "half",
  "century", "millennium", "BC", "AD", "0", "1", "12", "20s", "500", "1820", "1800s", "21st",
  "9999999", "9223372036854775807",
]

test "no run of known words makes the reader panic" (picks: [u8; 6], size: u8, rules: Conventions) {
  words = picks[..1 + Int(size) % 6].map(pick => vocabulary[Int(pick) % vocabulary.size])
  _ = said(words.join(" "), rules)
}

test "one more word, anywhere, stops a phrase from being read" {
  stranger = each("restored", "1987", "&")
  for phrase in understood {
    expect read(phrase, usual) is not :unread(_)
    words = phrase.words().map(word => copy word)
    for at in 0..=words.size {
      expect read((words[..at] + [stranger] + words[at..]).join(" "), usual) is :unread(_)
    }
  }
}

test "each margin follows its own convention" {
  rules = Conventions {
    ..usual,
    about: 2,
    about_bc: 3,
    doubtful: 4,
    before: 6,
    after: 7,
    margins: :even,
  }

  expect ["c. 1820", "c. 450 BC", "1820?", "before 1900", "after 1900"].map(
    phrase => said(phrase, rules)
  ) == ["1818–1822", "453–447 BC", "1816–1824", "1894–1899", "1901–1907"]
}

test "nothing comes after the last year that can be written" {
  expect read("after 9999999", Conventions { latest_year: years.latest }) == :unread(:too_late)
}

// Each way to make a date vaguer, and the sides on which it has to allow more years.
table Hedge  | before: Str  | after: Str   | adds_earlier: Bool | adds_later: Bool {
  about      | "about"      | ""           | true               | true
  doubtful   | ""           | "?"          | true               | true
  no_later   | "by"         | ""           | true               | false
  or_earlier | ""           | "or earlier" | true               | false
  no_earlier | "not before" | ""           | false              | true
  or_later   | ""           | "or later"   | false              | true
}

test "a vaguer date keeps every year of the plain one, and adds more" (period: Period) {
  hedge = each(Hedge.all)
  rules = Conventions { ..usual, hundreds: :decade, margins: each(:tapered, :even) }
  plain = date(period.words(), rules) catch :too_late { return }
  vague = date("{hedge.before} {period.words()} {hedge.after}", rules)
  expect vague.first <= plain.first and plain.last <= vague.last
  expect (vague.first < plain.first) == hedge.adds_earlier
  expect (vague.last > plain.last) == (hedge.adds_later and plain.last < rules.latest_year)
}

test "from is read only where a range gives its end" (a: Period, b: Period) {
  rules = Conventions { ..usual, hundreds: :decade, slash: each(:alternative, :range) }
  for link in ["to", "-", "–", "/", "or"] {
    is_range = link != "or" and (link != "/" or rules.slash == :range)

    // Alternatives have to meet, which a period and itself always do.
    for end in [a, b] {
      plain = if is_range { "{a.words()} to {end.words()}" } else { "from {a.words()}" }
      expect read("from {a.words()} {link} {end.words()}", rules) == read(plain, rules)
    }
  }
}

type Below100 = Int where 1 <= it <= 99

test "a range ends where a date with AD in front does, or is listed" (
  first: Period,
  number: Below100,
) {
  rules = Conventions { ..usual, hundreds: :decade, slash: :range }
  start = each(first.words(), first.words().trim_suffix(" AD"))
  for end in ["AD {number}", "c. A.D. {number}", "late AD {number}0s"] {
    for link in ["to", "-", "–", "/"] {
      if read("{start} {link} {end}", rules) is :dated(range) {
        expect range.last == date(end, rules).last
      }
    }
  }
}
