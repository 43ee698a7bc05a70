// Single dates and their margins, and what isn't a date at all. phrases_*.tests, full_dates.tests
// and pairs*.tests have the other forms of phrase.
import ./phrase_samples { Period, said, understood }
import ./samples { usual }

test "the spec's phrases" {
  expect said("about 1820") == "1810–1830, likeliest 1820"
  expect said("late seventeenth century") == "1667–1699"
  expect said("before 1900") == "1850–1899, likeliest 1899"
}

test "a record may say that it has no date" {
  expect read(each("", "  ", "n.d.", "[n. d.]", "Undated", "date unknown"), usual) == :undated
}

test "about and doubt add margins" {
  expect said(each("c. 1820", "ca.1820", "Circa 1820", "~1820", "[c1820?]"))
    == "1810–1830, likeliest 1820"
  expect said(each("1820?", "1820 (?)", "probably 1820")) == "1815–1825, likeliest 1820"
  expect said("c. 450 BC") == "475–425 BC, likeliest 450 BC"
  expect said("about 1820", Conventions { ..usual, about: 3, margins: :even }) == "1817–1823"
}

test "each margin follows its own convention" {
  rules = Conventions {
    ..usual,
    about: 2,
    about_bc: 3,
    doubtful: 4,
    before: 6,
    after: 7,
    margins: :even,
  }

  expect ["c. 1820", "c. 450 BC", "1820?", "before 1900", "after 1900"].map(
    phrase => said(phrase, rules)
  ) == ["1818–1822", "453–447 BC", "1816–1824", "1894–1899", "1901–1907"]
}

test "margins step over the missing year zero" {
  expect said("about AD 5") == "6 BC–AD 15, likeliest AD 5"
  expect said("before AD 1") == "50–1 BC, likeliest 1 BC"
  expect said("after 1 BC") == "AD 1–50, likeliest AD 1"
}

// Each way to make a date vaguer, and the sides on which it has to allow more years.
table Hedge  | before: Str  | after: Str   | adds_earlier: Bool | adds_later: Bool {
  about      | "about"      | ""           | true               | true
  doubtful   | ""           | "?"          | true               | true
  no_later   | "by"         | ""           | true               | false
  or_earlier | ""           | "or earlier" | true               | false
  no_earlier | "not before" | ""           | false              | true
  or_later   | ""           | "or later"   | false              | true
}

test "a vaguer date keeps every year of the plain one, and adds more" (period: Period) {
  hedge = each(Hedge.all)
  rules = Conventions { ..usual, hundreds: :decade, margins: each(:tapered, :even) }
  plain = phrase_samples.date(period.words(), rules) catch :too_late { return }
  vague = phrase_samples.date("{hedge.before} {period.words()} {hedge.after}", rules)
  expect vague.first <= plain.first and plain.last <= vague.last
  expect (vague.first < plain.first) == hedge.adds_earlier
  expect (vague.last > plain.last) == (hedge.adds_later and plain.last < rules.latest_year)
}

test "dates stop at the ends of time" {
  expect said("21st century") == "2000–2027"
  expect said("after 2000") == "2001–2027, likeliest 2001"
  expect read(each("2028", "c. 2030", "after 2027", "18200"), usual) == :unread(:too_late)
  expect read("before 9999999 BC", usual) == :unread(:too_early)
  expect said("c. 9999999 BC") == "9,999,999–9,999,974 BC, likeliest 9,999,999 BC"
}

test "nothing comes after the last year that can be written" {
  expect read("after 9999999", Conventions { latest_year: years.latest }) == :unread(:too_late)
}

test "a year among other words isn't picked out" {
  phrase = each(
    "1820, restored 1950",
    "style of 1820",
    "not 1820",
    "1987.12",
    "-500",
    "Victorian",
    "before",
    "before c. 1900",
    "before 1900?",
    "before 1900 or later",
    "AD 50 BC",
    "unknown 1820",
    "?",
    "１８２０",
  )
  expect read(phrase, usual) == :unread(:unknown_form)
}

test "one more word, anywhere, stops a phrase from being read" {
  stranger = each("restored", "1987", "&")
  for phrase in understood {
    expect read(phrase, usual) is not :unread(_)
    words = phrase.words().map(word => copy word)
    for at in 0..=words.size {
      expect read((words[..at] + [stranger] + words[at..]).join(" "), usual) is :unread(_)
    }
  }
}

test "no text makes the reader panic" (phrase: Text, rules: Conventions) { _ = said(phrase, rules) }

const vocabulary: List<Text> = [
  "c.", "?", "before", "after", "between", "and", "or", "-", "/", "early", "late", "first", "half",
  "century", "millennium", "BC", "AD", "0", "1", "12", "20s", "500", "1820", "1800s", "21st",
  "9999999", "9223372036854775807",
]

test "no run of known words makes the reader panic" (picks: [u8; 6], size: u8, rules: Conventions) {
  words = picks[..1 + Int(size) % 6].map(pick => vocabulary[Int(pick) % vocabulary.size])
  _ = said(words.join(" "), rules)
}
