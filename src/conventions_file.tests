import ./samples { usual }

fn said(phrase: Str, file: Str) -> Text { phrases.read(phrase, read(file, usual)).describe() }

fn mistake_in(file: Str, base: Conventions = usual) -> Text {
  _ = read(file, base) catch e {
    return if e.line is some(line) { "{line}: {e.message}" } else { e.message }
  }

  "none"
}

test "a file changes only what it names" {
  expect read("", usual) == usual
  expect read("\u{feff}# Ours\r\n\r\n  about=5\r\nlate = 75 - 100\r\n", usual)
    == Conventions { ..usual, about: 5, late: Portion { from: 75, to: 100 } }
  expect said("late 17th century", "late = 75-100\ncenturies = strict") == "1676–1700"
}

test "the curator's own phrases" {
  file = """
    "Victorian" = 1837-1901
    "Our  Founding" = about 1870
    "not recorded" = undated
    "1800s" = 19th century
    about = 2
    """
  expect said(" VICTORIAN", file) == "1837–1901"
  expect said("our founding", file) == "1868–1872, likeliest 1870"
  expect said("Not recorded", file) == "undated"
  expect said("1800s", file) == "1800–1899"
  expect said("Victorian revival", file) == "not understood: not a known way to write a date"
  expect read(write(read(file, usual)), usual) == read(file, usual)
}

test "the curator's own phrases are found in brackets too" {
  file = """
    "18th century" = 1690-1810
    "1900" = undated
    "Victorian" = 1837-1901
    """
  expect said("[18th century]", file) == "1690–1810"
  expect said("[1900]", file) == "undated"
  expect said("(Victorian)", file) == "1837–1901"
}

test "a phrase that's defined with brackets has a meaning of its own" {
  file = """
    "[1820]" = about 1820
    "Ming" = 1368-1644
    "(Ming)" = undated
    """
  expect ["[1820]", "1820", "(Ming)", "Ming"].map(phrase => said(phrase, file))
    == ["1810–1830, likeliest 1820", "1820", "undated", "1368–1644"]
}

test "the curator's own phrase wins, even with a bracket between its digits" {
  expect said("1795(96)", `"1795(96)" = 1795-1796`) == "1795–1796"
  expect said("[18]20", `"[18]20" = 1820s`) == "1820–1829"
}

test "the curator's own phrase wins over short_bc" {
  file = "short_bc = {each(ShortBc.all).name}\n\"332-30 BC\" = 332 BC-30 BC"
  expect said("332-30 BC", file) == "332–30 BC"
}

test "a shortened pair has the curator's meaning for its written-out form" {
  (short, long) = each(
    ("480/79 BC", "480/479 BC"),
    ("[c. 480s–70s B.C.]", "c. 480s–470s B.C."),
    ("Between 485 and 3 BC", "between 485 and 483 BC"),
    ("from 1250 or 25 BC", "from 1250 or 1225 BC"),
  )
  defined = "\"{long}\" = 500 BC"
  expect said(short, "short_bc = shortened\n{defined}") == "500 BC"
  expect said(short, "short_bc = shortened\n{defined}\n\"{short}\" = undated") == "undated"

  other = "short_bc = {each("unread", "full")}"
  expect said(short, "{other}\n{defined}") == said(short, other)
}

test "a shortened pair with supplied digits has the curator's meaning for its written-out form" {
  first = each("480", "[4]80", "4[8]0")
  (short, long) =
    each(("[79]", "[479]"), ("[7]9", "[47]9"), ("7[9]", "47[9]"), ("[7][9]", "[47][9]"))
  defined = each("480/479 BC", "{first}/{long} BC")
  expect said("{first}/{short} BC", "short_bc = shortened\n\"{defined}\" = 500 BC") == "500 BC"
}

test "a shortened pair finds its written-out form even if only the curator can read that" {
  file = "short_bc = shortened\n\"between from 480 and 470 BC\" = 500 BC"
  expect said("between from 480 and 70 BC", file) == "500 BC"
  expect said(each("between from 480 and 60 BC", "between from 1820 and 1830"), file)
    == "not understood: not a known way to write a date"
}

test "a definition of a written-out pair leaves other pairs as they're usually read" {
  (phrase, expected) = each(
    ("480/79 BC", "481–478 BC"),
    ("[480/79 BC]", "481–478 BC"),
    ("480/7[9] BC", "481–478 BC"),
    ("480-79 BC", "480–479 BC"),
    ("1901-05-03 to 28 AD", "not understood: the second number may not be a year"),
    ("from 1901-05-03/28", "not understood: the second number may not be a year"),
    ("0044-03-15 BC to 14 AD", "44 BC–AD 14"),
    ("0323-06-10 to 30 BC", "323–30 BC"),
    ("12-13th century AD", "not understood: the first number may not be a year"),
    ("24-25 August 79 AD", "not understood: the first number may not be a year"),
    ("AD 14-2nd century AD", "AD 14–199"),
    ("C5 BC", "not understood: not a known way to write a date"),
    ("50 BC-30", "not understood: needs AD or BC, or more digits"),
    ("1898 to 02", "not understood: doesn't run from earlier to later"),
  )
  expect said(phrase, "short_bc = shortened\n\"480/479 BC\" = 481 BC-478 BC\n") == expected
}

test "a definition is read under its file's short_bc" {
  ptolemaic = `"Ptolemaic" = 332-30 BC`
  expect mistake_in("about = 5\n{ptolemaic}")
    == "2: 332-30 BC: the second date could be shortened or in full"
  expect said("Ptolemaic", "{ptolemaic}\nshort_bc = full") == "332–30 BC"
  expect said("Ptolemaic", "short_bc = shortened\n{ptolemaic}") == "332–330 BC"
}

test "a mistake is reported with its line" {
  expect mistake_in("\nabout 5") == "2: expected NAME = VALUE"
  expect mistake_in("abuot = 5") == "1: there is no convention called abuot"
  expect mistake_in("about = 5\nAbout = 6") == "2: about is given twice"
  expect mistake_in("about = -1") == "1: expected 0 to 100000 years"
  expect mistake_in("before = 0") == "1: expected 1 to 100000 years"
  expect mistake_in("mid = 60-40") == "1: expected two rising percentages, such as 0-33"
  expect mistake_in("slash = yes") == "1: expected alternative or range"
  expect mistake_in("short_bc = yes") == "1: expected shortened, full or unread"
  expect mistake_in("latest_year = 0") == "1: expected a year"
  expect mistake_in(`"Ming" =`) == "1: expected a date or undated"
  expect mistake_in(`"Ming" = 1644-1368`) == "1: 1644-1368: doesn't run from earlier to later"
}

test "a definition can't use another, or go past the latest year" {
  expect mistake_in("\"Ming\" = 1368-1644\n\"Old\" = Ming")
    == "2: Ming: not a known way to write a date"
  expect said("modern", "\"Modern\" = 20th century\nlatest_year = 1950") == "1900–1950"
}

test "a phrase can't be defined twice, however it's spaced" {
  again = each(`"Ming"`, `"MING"`, `" Ming"`, `"Ming "`)
  expect mistake_in("\"Ming\" = 1368-1644\n{again} = 1400") == `2: "ming" is given twice`
}

test "what is written reads back the same" (generated: Conventions) {
  rules = Conventions { ..generated, named: Map() }
  expect read(write(rules), usual) == rules
}

// All that Unicode takes for the end of a line, and some mixtures.
const line_ends: List<Text> = [
  "\n",
  "\r\n",
  "\r",
  "\n\r",
  "\r\r\n",
  "\u{b}",
  "\u{c}",
  "\u{85}",
  "\u{2028}",
  "\u{2029}",
]

test "however its lines end, a file has all of its settings or is refused" {
  choices = ["# Ours", "about = 50", `"Ming" = 1368-1644`, `"Qing" = 1644-1912`, ""]
  lines = [each(choices), each(choices), each(choices)]
  meant = read(lines.join("\n"), usual) catch _ { return }  // Something is given twice.
  for first_end in line_ends {
    for second_end in line_ends {
      file = lines[0] + first_end + lines[1] + second_end + lines[2]
      if mistake_in(file) == "none" {
        expect (file, read(file, usual)) == (file, meant)
      } else {
        expect not [first_end, second_end].all(end => end is "\n" | "\r\n")
      }
    }
  }
}

test "a form feed or another rare line end is refused only if a setting may be lost behind it" {
  expect mistake_in("\n# Ours\u{2028}about = 50")
    == "2: a line ends in something other than LF or CR LF"
  expect said("Edo period", "\u{c}\n# Ours\u{2028}alone\n\"Edo\u{b}period\" = 1615-1868\u{85}")
    == "1615–1868"
}

test "a bare CR is refused with its line, wherever it is" {
  file = "# Ours\n\nabout = 50\n\"Ming\" = 1368-1644\n# That's all"
  for at in 0..=file.size {
    (start, end) = (file[..at], file[at..])
    refusal = "{start.count("\n") + 1}: a CR isn't followed by an LF"
    expect mistake_in("{start}\r{end}") == if end.starts_with("\n") { "none" } else { refusal }
    expect mistake_in("{start}\r\r{end}") == refusal
  }
}

test "a file that's laid over another replaces what it names, and inherits the rest" {
  ours = """
    about = 4
    before = 7
    "First kiln" = about 1825
    "Second kiln" = 1840s
    "1820" = about 1820
    """
  rival = read("about = 20\nmargins = even\n\"SECOND kiln\" = 1860s", read(ours, usual))
  expect ["before 1900", "First kiln", "Second kiln", "1820"].map(
    phrase => phrases.read(phrase, rival).describe()
  ) == ["1893–1899", "1805–1845", "1860–1869", "1800–1840"]
  expect read("", read(ours, usual)) == read(ours, usual)
}

test "an inherited definition has to be readable, unless it's replaced" {
  ours = read("short_bc = full\n\"Ptolemaic\" = 332-30 BC", usual)
  expect mistake_in("short_bc = unread", ours)
    == `the inherited "ptolemaic" = 332-30 BC: the second date could be shortened or in full`
  expect mistake_in("short_bc = unread\n\"Ptolemaic\" = 332 BC-30 BC", ours) == "none"
}

test "a definition can't use an inherited one" {
  expect mistake_in(`"Old" = Ming`, read(`"Ming" = 1368-1644`, usual))
    == "1: Ming: not a known way to write a date"
}
