import ./phrase_samples { Nth, Period, said, understood }
import ./samples { usual }

test "the spec's phrases" {
  expect said("about 1820") == "1810–1830, likeliest 1820"
  expect said("late seventeenth century") == "1667–1699"
  expect said("before 1900") == "1850–1899, likeliest 1899"
}

test "about and doubt add margins" {
  expect said(each("c. 1820", "ca.1820", "Circa 1820", "~1820", "[c1820?]"))
    == "1810–1830, likeliest 1820"
  expect said(each("1820?", "1820 (?)", "probably 1820")) == "1815–1825, likeliest 1820"
  expect said("c. 450 BC") == "475–425 BC, likeliest 450 BC"
  expect said("about 1820", Conventions { ..usual, about: 3, margins: :even }) == "1817–1823"
}

test "margins step over the missing year zero" {
  expect said("about AD 5") == "6 BC–AD 15, likeliest AD 5"
  expect said("before AD 1") == "50–1 BC, likeliest 1 BC"
  expect said("after 1 BC") == "AD 1–50, likeliest AD 1"
}

test "ranges" {
  expect said(each("1820-1825", "1820–25", "1820-5", "from 1820 to 1825", "between 1820 and 1825"))
    == "1820–1825"
  expect said("1820s-30s") == "1820–1839"
  expect said("17th-18th centuries") == "1600–1799"
  expect said("late 17th - early 18th century") == "1667–1732"
  expect said(each("mid to late 18th century", "mid-late 18th century", "mid-to-late 18th c."))
    == "1733–1799"
  expect said("c. 1820-30") == "1810–1840, likeliest 1820–1830"
  expect said("1820 - c. 1830") == "1820–1840, likeliest 1820–1830"
  expect said(each("1820-30?", "1820?-30")) == "1815–1835, likeliest 1820–1830"
}

test "ranges with eras" {
  expect said("500-450 BC") == "500–450 BC"
  expect said("100-50 BC") == "100–50 BC"
  expect said("5th-4th century BC") == "499–300 BC"
  expect said("c. 500-450 BC") == "525–425 BC, likeliest 500–450 BC"
  expect said(each("AD 50-75", "50-75 CE")) == "AD 50–75"
  expect said("206 BC-AD 20") == "206 BC–AD 20"
  expect date("1 BC-AD 1", usual).year_count() == 2
  expect date("1st century BC - 1st century AD", usual).year_count() == 198
}

test "a BC pair whose second date could be shortened or in full is listed" {
  phrase = each(
    "480-70 BC",
    "332-30 BC",
    "c. 450 to 25 BC",
    "480/79 BC",
    "480s-70s BC",
    "1250-25 BC",
    "485-3 BC",
    "480-00 BC",
    "between 480 and 70 BCE",
  )
  expect said(phrase) == "not understood: the second date could be shortened or in full"
}

test "short_bc = shortened writes out the second date" {
  (phrase, years_read) = each(
    ("480-70 BC", "480–470 BC"),
    ("c. 480-70 BC", "505–445 BC, likeliest 480–470 BC"),
    ("480/79 BC", "480–479 BC"),
    ("480s-70s BC", "489–470 BC"),
    ("1250-25 BC", "1250–1225 BC"),
    ("485-3 BC", "485–483 BC"),
    ("480-00 BC", "480–400 BC"),
    ("480s-00s BC", "not understood: could be a decade or a century"),
  )
  expect said(phrase, Conventions { ..usual, short_bc: :shortened }) == years_read
}

test "short_bc = full takes the second date as it stands" {
  rules = Conventions { ..usual, short_bc: :full }
  expect said("480-70 BC", rules) == "480–70 BC"
  expect said("480/79 BC", rules) == "not understood: gives two separate dates"
}

test "other BC pairs are read in full, under every convention" {
  (phrase, years_read) = each(
    ("323-31 BC", "323–31 BC"),
    ("150-50 BC", "150–50 BC"),
    ("75-3 BC", "75–3 BC"),
    ("480 BC-70 BC", "480–70 BC"),
    ("480-470 BC", "480–470 BC"),
    ("1250-225 BC", "1250–225 BC"),
  )
  expect said(phrase, Conventions { ..usual, short_bc: each(conventions.ShortBc.all) })
    == years_read
}

test "a second date with AD in front of it isn't a shortened ending" {
  expect said(each("100-AD 50", "AD 100-AD 50"))
    == "not understood: doesn't run from earlier to later"
  expect said(each("AD 100-50", "100-50 AD", "AD 100-AD 150")) == "AD 100–150"
}

test "a year below 100 takes no era from a date with AD in front" {
  expect said("50-AD 100") == "not understood: needs AD or BC, or more digits"
  expect said(each("AD 50-AD 100", "50-100 AD", "AD 50-100")) == "AD 50–100"
  expect said("100-AD 150") == "AD 100–150"
  expect said("50 BC-AD 100") == "50 BC–AD 100"
}

test "such a year is listed as it is alone, however it's joined" (number: Below100) {
  form = each("X-Y", "c. X – Y", "X/Y", "X or Y", "from X to Y", "between X and Y", "3 May X to Y")
  for end in ["AD 100", "c. A.D. {number + 1}", "AD 120s", "AD 2nd century"] {
    expect said(form.replace("X", "{number}").replace("Y", end)) == said("{number}")
  }
}

test "nor does a decade below 100" {
  expect said(each("50s-AD 100", "late 50s to AD 100"))
    == "not understood: needs AD or BC, or more digits"
  expect said(each("AD 50s-AD 100", "50s-100 AD")) == "AD 50–100"
  expect said("150s-AD 200") == "AD 150–200"
  expect said("1st century-AD 200") == "AD 1–200"
  expect said("50s BC-AD 100") == "59 BC–AD 100"
}

test "such a decade is listed as it is alone, however it's joined" {
  form = each("X-Y", "c. X – Y", "X/Y", "X or Y", "from X to Y", "between X and Y", "mid-X to Y")
  for number in 0..100 by 10 {
    for end in ["AD 100", "c. A.D. {number + 10}", "AD 120s", "AD 2nd century"] {
      expect said(form.replace("X", "{number}s").replace("Y", end)) == said("{number}s")
    }
  }
}

test "alternatives are read if they meet" {
  expect said(each("1820 or 1821", "1820/21", "1820/1")) == "1820–1821"
  expect said(each("1820s or 1825", "1825 or 1820s")) == "1820–1829"
  expect said("late 17th or early 18th century") == "1667–1732"
  expect read(each("1820 or 1850", "1820/50", "1820 or 1822"), usual) == :unread(:separate_dates)
  expect said("1820/50", Conventions { ..usual, slash: :range }) == "1820–1850"
}

test "from followed by alternatives is listed, as from 1820 is" {
  expect said(each("from 1820", "from 1820/21", "from 1820 or 1821"))
    == "not understood: not a known way to write a date"
  expect said("from 1820-25") == "1820–1825"
  expect said("from 1820/21", Conventions { ..usual, slash: :range }) == "1820–1821"
}

test "1805-12 is read only if the conventions say how" {
  expect read("1805-12", usual) == :unread(:month_or_range)
  expect said("1805-12", Conventions { ..usual, year_month: :range }) == "1805–1812"
  expect said("1805-12", Conventions { ..usual, year_month: :month }) == "1805"
  expect said("1805–12") == "1805–1812"
  expect said("c. 1805-12") == "1795–1822, likeliest 1805–1812"
}

test "from followed by a month is listed, as from 1805 is" {
  months_meant = Conventions { ..usual, year_month: :month }
  expect said("from 1805-{each(1..=12).zero_pad(2)}", months_meant)
    == "not understood: not a known way to write a date"
  expect said("from 1805-15", months_meant) == "1805–1815"
  expect said(each("from 1805–12", "from 1805 to 12"), months_meant) == "1805–1812"
  expect said("from 1805-12", Conventions { ..usual, year_month: :range }) == "1805–1812"
  expect read("from 1805-12", usual) == :unread(:month_or_range)
}

test "ranges that would take a guess" {
  expect read(each("1830-1820", "1898–02", "450-500 BC", "150-50"), usual) == :unread(:backward)
  expect read(each("50 BC-30", "20-30"), usual) == :unread(:needs_era)
  expect read("1820-18300", usual) == :unread(:too_late)
  expect read("0-100 AD", usual) == :unread(:year_zero)
  phrase = each(
    "1820-",
    "182-?",
    "from 1820",
    "1820 and 1830",
    "1820-1830-1840",
    "before 1820-30",
    "first-second quarter of the 18th century",
  )
  expect read(phrase, usual) == :unread(:unknown_form)
}

test "the number of a century or a day isn't taken for a year" {
  phrase = each(
    "12-13th century CE",
    "A.D. 2-3rd century",
    "2-1st millennium BC",
    "late 2-early 3rd century AD",
    "1-2nd quarter of the 450s AD",
    "24-25 August 79 AD",
    "C5 BC",
    "C2-3 AD",
  )
  expect read(phrase, usual) is :unread(_)
}

test "a range of days isn't taken for a range of years" {
  phrase = each(
    "1901-05-03 to 28",
    "1901-05-03–31",
    "1912-05-12/13",
    "1901-05-03 or 04",
    "c. 1901-05-03 to 8",
    "2007-11-13/15",
  )
  rules = each(usual, Conventions { ..usual, slash: :range, year_month: :range })
  expect said(phrase, rules) == "not understood: the second number may not be a year"
}

test "any other second number is a year" {
  expect said("1901-05-03 to 32") == "1901–1932"
  expect said(each("1901-05-03 to 1928", "3 May 1901-28")) == "1901–1928"
  expect said("1901-05-03/1901-05-28") == "1901"
  expect said("3 February 1720/21") == "1720–1721"
  expect said(each("2007-11-13/2015", "2007/15"), Conventions { ..usual, slash: :range })
    == "2007–2015"
  expect said("0044-03-15 BC to 14 AD") == "44 BC–AD 14"
  expect said("AD 0014-08-19 to AD 31") == "AD 14–31"
  expect said("0323-06-10 to 30 BC") == "323–30 BC"
}

test "a small number is a year where it can't be anything else" {
  expect said("30 BC-2nd century AD") == "30 BC–AD 199"
  expect said(each("AD 14-2nd century AD", "14 CE-2nd century CE")) == "AD 14–199"
  expect said("32-2nd century AD") == "AD 32–199"
  expect said(each("14-37 AD", "18 September 14 - 16 March 37 AD")) == "AD 14–37"
  expect said(each("c. 5 BC", "c.5 BC", "c 5 BC", "ca5 BC")) == "30 BC–AD 21, likeliest 5 BC"
  expect said("c32 BC") == "57–7 BC, likeliest 32 BC"
}

test "dates stop at the ends of time" {
  expect said("21st century") == "2000–2027"
  expect said("after 2000") == "2001–2027, likeliest 2001"
  expect read(each("2028", "c. 2030", "after 2027", "18200"), usual) == :unread(:too_late)
  expect read("before 9999999 BC", usual) == :unread(:too_early)
  expect said("c. 9999999 BC") == "9,999,999–9,999,974 BC, likeliest 9,999,999 BC"
}

test "a record may say that it has no date" {
  expect read(each("", "  ", "n.d.", "[n. d.]", "Undated", "date unknown"), usual) == :undated
}

test "a year among other words isn't picked out" {
  phrase = each(
    "1820, restored 1950",
    "style of 1820",
    "not 1820",
    "1987.12",
    "-500",
    "Victorian",
    "before",
    "before c. 1900",
    "before 1900?",
    "before 1900 or later",
    "AD 50 BC",
    "unknown 1820",
    "?",
    "１８２０",
  )
  expect read(phrase, usual) == :unread(:unknown_form)
}

test "no text makes the reader panic" (phrase: Text, rules: Conventions) { _ = said(phrase, rules) }

const vocabulary: List<Text> = [
  "c.", "?", "before", "after", "between", "and", "or", "-", "/", "early", "late", "first", "half",
  "century", "millennium", "BC", "AD", "0", "1", "12", "20s", "500", "1820", "1800s", "21st",
  "9999999", "9223372036854775807",
]

test "no run of known words makes the reader panic" (picks: [u8; 6], size: u8, rules: Conventions) {
  words = picks[..1 + Int(size) % 6].map(pick => vocabulary[Int(pick) % vocabulary.size])
  _ = said(words.join(" "), rules)
}

test "one more word, anywhere, stops a phrase from being read" {
  stranger = each("restored", "1987", "&")
  for phrase in understood {
    expect read(phrase, usual) is not :unread(_)
    words = phrase.words().map(word => copy word)
    for at in 0..=words.size {
      expect read((words[..at] + [stranger] + words[at..]).join(" "), usual) is :unread(_)
    }
  }
}

test "each margin follows its own convention" {
  rules = Conventions {
    ..usual,
    about: 2,
    about_bc: 3,
    doubtful: 4,
    before: 6,
    after: 7,
    margins: :even,
  }

  expect ["c. 1820", "c. 450 BC", "1820?", "before 1900", "after 1900"].map(
    phrase => said(phrase, rules)
  ) == ["1818–1822", "453–447 BC", "1816–1824", "1894–1899", "1901–1907"]
}

test "nothing comes after the last year that can be written" {
  expect read("after 9999999", Conventions { latest_year: years.latest }) == :unread(:too_late)
}

// Each way to make a date vaguer, and the sides on which it has to allow more years.
table Hedge  | before: Str  | after: Str   | adds_earlier: Bool | adds_later: Bool {
  about      | "about"      | ""           | true               | true
  doubtful   | ""           | "?"          | true               | true
  no_later   | "by"         | ""           | true               | false
  or_earlier | ""           | "or earlier" | true               | false
  no_earlier | "not before" | ""           | false              | true
  or_later   | ""           | "or later"   | false              | true
}

test "a vaguer date keeps every year of the plain one, and adds more" (period: Period) {
  hedge = each(Hedge.all)
  rules = Conventions { ..usual, hundreds: :decade, margins: each(:tapered, :even) }
  plain = date(period.words(), rules) catch :too_late { return }
  vague = date("{hedge.before} {period.words()} {hedge.after}", rules)
  expect vague.first <= plain.first and plain.last <= vague.last
  expect (vague.first < plain.first) == hedge.adds_earlier
  expect (vague.last > plain.last) == (hedge.adds_later and plain.last < rules.latest_year)
}

// Ways to write two numbers A and B in full, and to shorten that.
table Shorthand  | full: Str                           | short: Str {
  centuries      | "Ath-Bth century"                   | "A-Bth century"
  either_century | "Ath or Bth century"                | "A or Bth century"
  slashed        | "Ath/Bth c."                        | "A/Bth c."
  parts          | "late Ath to early Bth century"     | "late A to early Bth century"
  millennia      | "Ath-Bth millennium"                | "A-Bth millennium"
  days           | "A May 79 - B May 79"               | "A-B May 79"
  quarters       | "Ath quarter 450s-Bth quarter 450s" | "A-Bth quarter 450s"
  one_century    | "Ath century"                       | "CA"
  two_centuries  | "Ath-Bth century"                   | "CA-B"
}

test "a shortened date means what the full one does, or is listed" (a: Nth, b: Nth) {
  (start, end) = each(("", ""), ("AD ", ""), ("", " AD"), ("", " BC"))
  for way in Shorthand.all {
    [full, short] = [way.full, way.short].map(
      form => read(start + form.replace("A", "{a}").replace("B", "{b}") + end, usual)
    ) else panic("there are two")
    expect short is :unread(_) or short == full
  }
}

// Every way to join the dates A and B.
const joins: List<Text> = [
  "A-B", "A – B", "A to B", "A-to-B", "A/B", "A or B", "between A and B", "from A to B", "from A-B",
  "from A/B", "from A or B",
]

type FourDigits = Int where 1000 <= it <= 2027

test "a number after year-month-day is listed just if it may be a day" (
  year: FourDigits,
  generated: Conventions,
) {
  rules = Conventions { ..generated, latest_year: years.latest, named: Map() }
  (start, end) =
    each(("", "N"), ("c. ", "[N]"), ("", "c. N"), ("", "N?"), ("AD ", "N"), ("", "N CE"))
  for join in joins {
    for number in 0..=33 {
      for digits in ["{number}", number.zero_pad(2)] {
        form = join.replace("B", end.replace("N", digits))
        phrase = form.replace("A", "{start}{year}-05-03")
        expected = if number <= 31 {
          "not understood: the second number may not be a year"
        } else {
          said(form.replace("A", "{start}3 May {year}"), rules)
        }

        expect (phrase, said(phrase, rules)) == (phrase, expected)
      }
    }
  }
}

type Day = Int where 1 <= it <= 31

test "two days of one month are never spread beyond their year" (
  year: FourDigits,
  first: Day,
  second: Day,
  generated: Conventions,
) {
  rules = Conventions { ..generated, latest_year: years.latest, named: Map() }
  (a, b) = (first.zero_pad(2), second.zero_pad(2))
  for join in joins {
    for (start, end) in [
      ("{year}-05-{a}", "{b}"),
      ("{year}-05-{a}", "{year}-05-{b}"),
      ("{year}-05-{a}", "05-{b}"),
      ("{year}-05-{a}", "{second}th"),
      ("{year}-05-{a}", "{second} May"),
      ("{year} May {first}", "{second}"),
      ("{first}", "{second} May {year}"),
      ("{first}", "{year}-05-{b}"),
      ("{first} May", "{second} May {year}"),
      ("May {first}", "{second}, {year}"),
    ] {
      phrase = join.replace("A", start).replace("B", end)
      if read(phrase, rules) is :dated(found) {
        expect (phrase, found) == (phrase, Dating { first: year, last: year })
      }
    }
  }
}

test "from is read only where a range gives its end" (a: Period, b: Period) {
  rules = Conventions { ..usual, hundreds: :decade, slash: each(:alternative, :range) }
  for link in ["to", "-", "–", "/", "or"] {
    is_range = link != "or" and (link != "/" or rules.slash == :range)

    // Alternatives have to meet, which a period and itself always do.
    for end in [a, b] {
      plain = if is_range { "{a.words()} to {end.words()}" } else { "from {a.words()}" }
      expect read("from {a.words()} {link} {end.words()}", rules) == read(plain, rules)
    }
  }
}

type Below100 = Int where 1 <= it <= 99

test "a range ends where a date with AD in front does, or is listed" (
  first: Period,
  number: Below100,
) {
  rules = Conventions { ..usual, hundreds: :decade, slash: :range }
  start = each(first.words(), first.words().trim_suffix(" AD"))
  for end in ["AD {number}", "c. A.D. {number}", "late AD {number}0s"] {
    for link in ["to", "-", "–", "/"] {
      if read("{start} {link} {end}", rules) is :dated(range) {
        expect range.last == date(end, rules).last
      }
    }
  }
}

type BcStart = Int where 1 <= it <= 2999

// Ways to join the numbers A and B. A0 is A with a zero added, so that it can be a decade.
const bc_pairs: List<Text> = [
  "A-B",
  "c. A – B",
  "perhaps A/B",
  "A or B",
  "from A to B",
  "between A and B",
  "A0s-Bs",
  "late A0s to early Bs",
  "A-Bs",
  "A0s-B",
]

test "a BC pair is read as short_bc says, by a model that splices its digits" (
  start: BcStart,
  ending: u8,
  generated: Conventions,
) {
  rules = Conventions {
    ..generated,
    latest_year: 2027,
    named: Map(),
    short_bc: each(conventions.ShortBc.all),
  }

  for form in bc_pairs {
    first = if form.contains("A0") { "{start}0" } else { "{start}" }
    shape = form.replace("A0", "A")
    for second in [
      "{ending % 10}",
      "{ending % 10}0",
      (ending % 100).zero_pad(2),
      first.last_bytes(2),
      "{ending}",
    ] {
      spliced = "{first.first_bytes(max(first.size - second.size, 0))}{second}"
      is_ambiguous = first.size >= 3 and second.size <= 2 and spliced < first
      meant = if is_ambiguous and rules.short_bc == :shortened { spliced } else { copy second }

      // An era of its own on the first date leaves nothing for the convention to say.
      explicit = shape.replace("B", meant).replace("As", "{first}s BC").replace("A", "{first} BC")
      expected: Reading = if is_ambiguous and rules.short_bc == :unread {
        :unread(:short_or_full)
      } else {
        read("{explicit} BC", Conventions { ..rules, short_bc: :unread })
      }

      expect read(shape.replace("B", second).replace("A", first) + " BC", rules) == expected
    }
  }
}
