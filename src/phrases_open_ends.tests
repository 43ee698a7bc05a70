// Dates that are open at one end, such as "before 1900" and "18th century or later".
import time
import ./conventions { Conventions }
import ./phrase_samples { Period, date, months, said }
import ./samples { usual }
import ./years

test "open ends" {
  expect said(each("by 1900", "1900 or earlier")) == "1851–1900, likeliest 1900"
  expect said(each("after 1900", "post-1900")) == "1901–1950, likeliest 1901"
  expect said(each("not before 1900", "1900 or later")) == "1900–1949, likeliest 1900"
  expect said("before the 18th century") == "1650–1699, likeliest 1699"
  expect said("by the 1820s") == "1771–1829, likeliest 1820–1829"
  expect said("not before the 1820s") == "1820–1878, likeliest 1820–1829"
  expect said("after the 1820s") == "1830–1879, likeliest 1830"
}

test "an open end that includes a period has all of it, and reaches beyond it" {
  expect said("18th century or later") == "1700–1848, likeliest 1700–1799"
  expect said("18th century or earlier") == "1651–1799, likeliest 1700–1799"
  expect said("2nd millennium BC or later") == "1999–951 BC, likeliest 1999–1000 BC"
  expect said("by the 2020s") == "1971–2027, likeliest 2020–2027"
}

const before_words: List<Text> = ["before ", "prior to ", "pre ", "pre-"]
const after_words: List<Text> = ["after ", "post ", "post-"]

// These leave some of a period before its early part, and some after its late part.
const inset = Conventions {
  ..usual,
  early: conventions.Portion { from: 10, to: 40 },
  late: conventions.Portion { from: 60, to: 90 },
}

test "before a day, a month or a part of a year keeps that year, if any of it is earlier" {
  for phrase in [
    "before 25 December 1900",
    "before 2 January 1900",
    "prior to May 1900",
    "before late 1900",
    "before the end of 1900",
    "before the end of January 1900",
  ] {
    expect said(phrase) == "1851–1900, likeliest 1900"
  }

  expect said(each("before 1 January 1900", "before January 1900", "before early 1900"))
    == "1850–1899, likeliest 1899"
  expect said("before 15 March 44 BC") == "93–44 BC, likeliest 44 BC"
}

test "after a day, a month or a part of a year keeps that year, if any of it is later" {
  expect said(each("after 3 January 1820", "after 1820-12-30", "post May 1820", "after early 1820"))
    == "1820–1869, likeliest 1820"
  expect said(each("after 31 December 1820", "after December 1820", "after the end of 1820"))
    == "1821–1870, likeliest 1821"
  expect said("after 15 March 44 BC") == "44 BC–AD 6, likeliest 44 BC"
  expect said("after 3 January 2025", Conventions { latest_year: 2025 }) == "2025"
}

// A way to write some of a leap year's days, which are numbered from 0. Y stands for the year.
data Days { form: Text, first: Int, count: Int }

fn days_of_a_year() -> List<Days> {
  var found: List<Days> = [Days { form: "Y", first: 0, count: 366 }], first = 0
  for at, month in months {
    count = 28 + [29, 30, 31].count(day => time.Date.of(2000, at + 1, day) is not none)
    found.push(Days { form: "{month} Y", first, count })
    for day in 1..=count {
      numeric = "Y-{(at + 1).zero_pad(2)}-{day.zero_pad(2)}"
      for form in ["{day} {month} Y", "{month[..3]}. {day}th, Y", numeric] {
        found.push(Days { form, first: first + day - 1, count: 1 })
      }
    }

    first += count
  }

  found
}

test "before and after leave out a date's year just when none of it lies on that side" {
  rules = each(usual, inset)
  (year, era) = each(("1900", ""), ("0044", " BC"))
  (part, from, to) = each(
    ("", 0, 100),
    ("early", rules.early.from, rules.early.to),
    ("late", rules.late.from, rules.late.to),
    ("the beginning of", rules.early.from, rules.early.to),
    ("the middle of", rules.mid.from, rules.mid.to),
    ("the end of", rules.late.from, rules.late.to),
    ("the first half of", 0, 50),
    ("the third quarter of", 50, 75),
    ("the last third of", 67, 100),
  )
  for at, days in days_of_a_year() {
    written = "{part} {days.form.replace("Y", year)}{era}"

    // These are in hundredths of a day.
    earlier = 100 * days.first + days.count * from
    later = 100 * (366 - days.first) - days.count * to
    for (words, meant) in [
      (before_words, if earlier > 0 { "by" } else { "before" }),
      (after_words, if later > 0 { "not before" } else { "after" }),
    ] {
      phrase = words[at % words.size] + written
      expect (phrase, date(phrase, rules)) == (phrase, date("{meant} {year}{era}", rules))
    }
  }
}

test "before a period's end or middle, or after its beginning or middle, keeps that part" {
  (phrase, years_read) = each(
    ("before the end of the 18th century", "1718–1799, likeliest 1767–1799"),
    ("after the beginning of the 18th century", "1700–1781, likeliest 1700–1732"),
    ("before the middle of the 18th century", "1684–1766, likeliest 1733–1766"),
    ("after mid-18th century", "1733–1815, likeliest 1733–1766"),
    ("before the end of the 1820s", "1778–1829, likeliest 1827–1829"),
    ("before the end of the 5th century BC", "481–400 BC, likeliest 432–400 BC"),
  )
  expect said(phrase) == years_read
}

test "before a late part or a beginning, or after an early part or an end, leaves it out" {
  expect said("before late 18th century") == "1717–1766, likeliest 1766"
  expect said("after early 18th century") == "1733–1782, likeliest 1733"
  expect said("before the beginning of the 18th century") == "1650–1699, likeliest 1699"
  expect said("after the end of the 18th century") == "1800–1849, likeliest 1800"
}

test "before and after reach the point of a period that they name" (period: Period) {
  rules = Conventions {
    latest_year: years.latest,
    hundreds: :decade,
    centuries: each(:round, :strict),
  }

  name = Period { ..period, is_late: false }.words()
  whole = date(name, rules)
  halfway = whole.first + whole.year_count() / 2
  for word in before_words {
    expect date("{word}the end of the {name}", rules).last == whole.last
    expect date("{word}the middle of the {name}", rules).last >= halfway
    expect date("{word}the beginning of the {name}", rules).last == whole.first - 1
  }

  for word in after_words {
    expect date("{word}the beginning of the {name}", rules).first == whole.first
    expect date("{word}the middle of the {name}", rules).first <= halfway
    expect date("{word}the end of the {name}", rules).first == whole.last + 1
  }
}

test "before keeps just a period's middle and end, and after its beginning and middle" (
  period: Period,
) {
  rules = Conventions { ..each(usual, inset), latest_year: years.latest, hundreds: :decade }
  name = Period { ..period, is_late: false }.words()
  for (part, is_kept_before, is_kept_after) in [
    ("the beginning of the ", false, true),
    ("the middle of the ", true, true),
    ("mid-", true, true),
    ("the end of the ", true, false),
    ("early ", false, false),
    ("late ", false, false),
    ("the second third of the ", false, false),
  ] {
    written = part + name
    plain = date(written, rules)
    earlier = date("before {written}", rules)
    later = date("after {written}", rules)
    if is_kept_before {
      expect earlier == date("by {written}", rules)
    } else if period.length != :year {
      expect earlier.last == plain.first - 1
    }

    if is_kept_after {
      expect later == date("not before {written}", rules)
    } else if period.length != :year {
      expect later.first == plain.last + 1
    }
  }
}
