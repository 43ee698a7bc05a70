const year = Dating { first: 1815, last: 1815 }
const decade = Dating { first: 1820, last: 1829 }

test "the year columns are used just if the phrase isn't dated" {
  var found = Collection()
  found.add(2, "1815", :dated(year), false, columns_dating: decade)
  found.add(3, "Edo period", :unread(:unknown_form), true, columns_dating: decade)
  found.add(4, "n.d.", :undated, false, columns_dating: decade)
  found.add(5, "Edo period", :unread(:unknown_form), true)
  found.add(6, "n.d.", :undated, false)
  expect found.records == 5 and found.from_columns == 2 and found.undated == 1
  expect found.groups() == [
    Group { dating: year, objects: 1, digitized: 0 },
    Group { dating: decade, objects: 2, digitized: 1 },
  ]
  expect found.unread() == [Unread { phrase: "Edo period", problem: :unknown_form, lines: [5] }]
}

test "a phrase that wasn't understood is still listed, apart, if the year columns date its record" {
  var found = Collection()
  for at, phrase in ["Regency", "Qing", "Edo", "Qing"] {
    found.add(2 + at, phrase, :unread(:unknown_form), false, columns_dating: decade)
  }

  found.add(6, "Qing", :unread(:unknown_form), false)
  found.add(7, "n.d.", :undated, false, columns_dating: decade)
  found.add(8, "1815", :dated(year), false, columns_dating: decade)
  expect found.unread(:not_understood)
    == [Unread { phrase: "Qing", problem: :unknown_form, lines: [6] }]
  expect found.unread(:from_columns) == [
    Unread { phrase: "Qing", problem: :unknown_form, lines: [3, 5] },
    Unread { phrase: "Edo", problem: :unknown_form, lines: [4] },
    Unread { phrase: "Regency", problem: :unknown_form, lines: [2] },
  ]
}

test "a phrase's reading is remembered, even if the year columns date all of its records" {
  reading = each(Reading.dated(year), Reading.undated, Reading.unread(:year_zero))
  var found = Collection()
  found.add(2, "phrase", reading, false, columns_dating: each(some(decade), none))
  expect found.reading_of("phrase") == reading and found.reading_of("other") is none
}

expect Source.year_columns(decade).text() == "1820–1829 (year columns)"
expect Source.year_columns(year).text() == "1815 (year columns)"
