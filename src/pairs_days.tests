// Small numbers that may be days or centuries, as in "1901-05-03 to 28" and "12-13th century AD".
import ./conventions { Conventions }
import ./dating { Dating }
import ./phrase_samples { Nth, joins, said }
import ./phrases { read }
import ./samples { usual }
import ./years

test "the number of a century or a day isn't taken for a year" {
  phrase = each(
    "12-13th century CE",
    "A.D. 2-3rd century",
    "2-1st millennium BC",
    "late 2-early 3rd century AD",
    "1-2nd quarter of the 450s AD",
    "24-25 August 79 AD",
    "C5 BC",
    "C2-3 AD",
  )
  expect read(phrase, usual) is :unread(_)
}

test "a small number is a year where it can't be anything else" {
  expect said("30 BC-2nd century AD") == "30 BC–AD 199"
  expect said(each("AD 14-2nd century AD", "14 CE-2nd century CE")) == "AD 14–199"
  expect said("32-2nd century AD") == "AD 32–199"
  expect said(each("14-37 AD", "18 September 14 - 16 March 37 AD")) == "AD 14–37"
  expect said(each("c. 5 BC", "c.5 BC", "c 5 BC", "ca5 BC")) == "30 BC–AD 21, likeliest 5 BC"
  expect said("c32 BC") == "57–7 BC, likeliest 32 BC"
}

// Ways to write two numbers A and B in full, and to shorten that.
table Shorthand  | full: Str                           | short: Str {
  centuries      | "Ath-Bth century"                   | "A-Bth century"
  either_century | "Ath or Bth century"                | "A or Bth century"
  slashed        | "Ath/Bth c."                        | "A/Bth c."
  parts          | "late Ath to early Bth century"     | "late A to early Bth century"
  millennia      | "Ath-Bth millennium"                | "A-Bth millennium"
  days           | "A May 79 - B May 79"               | "A-B May 79"
  quarters       | "Ath quarter 450s-Bth quarter 450s" | "A-Bth quarter 450s"
  one_century    | "Ath century"                       | "CA"
  two_centuries  | "Ath-Bth century"                   | "CA-B"
}

test "a shortened date means what the full one does, or is listed" (a: Nth, b: Nth) {
  (start, end) = each(("", ""), ("AD ", ""), ("", " AD"), ("", " BC"))
  for way in Shorthand.all {
    [full, short] = [way.full, way.short].map(
      form => read(start + form.replace("A", "{a}").replace("B", "{b}") + end, usual)
    ) else panic("there are two")
    expect short is :unread(_) or short == full
  }
}

test "a range of days isn't taken for a range of years" {
  phrase = each(
    "1901-05-03 to 28",
    "1901-05-03–31",
    "1912-05-12/13",
    "1901-05-03 or 04",
    "c. 1901-05-03 to 8",
    "2007-11-13/15",
  )
  rules = each(usual, Conventions { ..usual, slash: :range, year_month: :range })
  expect said(phrase, rules) == "not understood: the second number may not be a year"
}

test "a second number that can't be a day of a year-month-day date is a year" {
  expect said("1901-05-03 to 32") == "1901–1932"
  expect said(each("1901-05-03 to 1928", "3 May 1901-28")) == "1901–1928"
  expect said("1901-05-03/1901-05-28") == "1901"
  expect said("3 February 1720/21") == "1720–1721"
  expect said(each("2007-11-13/2015", "2007/15"), Conventions { ..usual, slash: :range })
    == "2007–2015"
  expect said("0044-03-15 BC to 14 AD") == "44 BC–AD 14"
  expect said("AD 0014-08-19 to AD 31") == "AD 14–31"
  expect said("0323-06-10 to 30 BC") == "323–30 BC"
}

type FourDigits = Int where 1000 <= it <= 2027

test "a number after year-month-day is listed just if it may be a day" (
  year: FourDigits,
  generated: Conventions,
) {
  rules = Conventions { ..generated, latest_year: years.latest, named: Map() }
  (start, end) =
    each(("", "N"), ("c. ", "[N]"), ("", "c. N"), ("", "N?"), ("AD ", "N"), ("", "N CE"))
  for join in joins {
    for number in 0..=33 {
      for digits in ["{number}", number.zero_pad(2)] {
        second = end.replace("N", digits)
        phrase = join.of("{start}{year}-05-03", second)
        expected = if number <= 31 {
          "not understood: the second number may not be a year"
        } else {
          said(join.of("{start}3 May {year}", second), rules)
        }

        expect (phrase, said(phrase, rules)) == (phrase, expected)
      }
    }
  }
}

type Day = Int where 1 <= it <= 31

test "two days of one month are never spread beyond their year" (
  year: FourDigits,
  first: Day,
  second: Day,
  generated: Conventions,
) {
  rules = Conventions { ..generated, latest_year: years.latest, named: Map() }
  (a, b) = (first.zero_pad(2), second.zero_pad(2))
  for join in joins {
    for (start, end) in [
      ("{year}-05-{a}", "{b}"),
      ("{year}-05-{a}", "{year}-05-{b}"),
      ("{year}-05-{a}", "05-{b}"),
      ("{year}-05-{a}", "{second}th"),
      ("{year}-05-{a}", "{second} May"),
      ("{year} May {first}", "{second}"),
      ("{first}", "{second} May {year}"),
      ("{first}", "{year}-05-{b}"),
      ("{first} May", "{second} May {year}"),
      ("May {first}", "{second}, {year}"),
    ] {
      phrase = join.of(start, end)
      if read(phrase, rules) is :dated(found) {
        expect (phrase, found) == (phrase, Dating { first: year, last: year })
      }
    }
  }
}
