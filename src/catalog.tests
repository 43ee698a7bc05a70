import ./collection { Group, Source, Unread, Usage }
import ./samples { usual }

const usual_columns = ColumnNames { date: "date", digitized: none }

fn mistake_in(text: Str, columns: ColumnNames = usual_columns) -> Text {
  _ = read(text, columns, usual) catch e { return "{e.line}: {e.message}" }
  "none"
}

test "each record is dated, undated or listed" {
  text = """
    title,Date,Digitized
    Jug,1820s,yes
    "Bowl,
    chipped",Ming,yes
    Cup,1820-1829,
    Fan,,no
    Urn,AD 0,no
    Pot, Ming ,no
    Pin,1750,TRUE
    """
  found = read(text, usual_columns, usual).collection
  expect found.records == 7 and found.undated == 1
  expect found.groups() == [
    Group { dating: Dating { first: 1750, last: 1750 }, objects: 1, digitized: 1 },
    Group { dating: Dating { first: 1820, last: 1829 }, objects: 2, digitized: 1 },
  ]
  expect found.unread() == [
    Unread { phrase: "Ming", problem: :unknown_form, lines: [3, 8] },
    Unread { phrase: "AD 0", problem: :year_zero, lines: [7] },
  ]
}

test "records are counted by their phrase as it's written, trimmed" {
  text = "date,digitized\nc. 1750,yes\nC. 1750,no\n c. 1750 ,no\nn.d.,yes\nMing,no\n"
  about = phrases.read("about 1750", usual)
  expect read(text, usual_columns, usual).collection.usages == Map.of_pairs([
    (Source.phrase("c. 1750"), Usage { reading: about, records: 2, digitized: 1 }),
    (Source.phrase("C. 1750"), Usage { reading: about, records: 1, digitized: 0 }),
    (Source.phrase("n.d."), Usage { reading: :undated, records: 1, digitized: 1 }),
    (Source.phrase("Ming"), Usage { reading: :unread(:unknown_form), records: 1, digitized: 0 }),
  ])
}

test "columns can be named, and separated by semicolons or tabs" {
  text = "\u{feff}made;online\r\nMay 3, 1820;y\r\n".replace(";", each(";", "\t"))
  catalog = read(text, ColumnNames { date: "made", digitized: "online" }, usual)
  expect catalog.has_digitized and catalog.collection.groups()[0].digitized == 1
}

test "the separator is found even if the first line is misleading" {
  start = each("\nsize", "\u{feff}\r\n\r\nsize", "\"size\nin cm\"", "size (h, w, d, in cm)")
  text = "{start};date;digitized\n12;1820;yes\n".replace(";", each(";", "\t", "|"))
  expect read(text, usual_columns, usual).collection.groups()
    == [Group { dating: Dating { first: 1820, last: 1820 }, objects: 1, digitized: 1 }]
}

test "each way to say yes or no" {
  text = "date, DIGITISED \n"
    + ["yes", " Y ", "True", "1", "no", "N", "false", "0", ""].map(cell => "1820,{cell}\n").join("")
  group = read(text, usual_columns, usual).collection.groups()[0]
  expect group.objects == 9 and group.digitized == 4
}

test "a blank line isn't a record, but it has a number" {
  found = read("date\n\nMing\n\n\n\"\"\nMing\n\n", usual_columns, usual).collection
  expect found.records == 3 and found.undated == 1 and found.unread()[0].lines == [3, 7]
}

test "the digitized column is optional" {
  expect not read("date\n1820; 1830\n", usual_columns, usual).has_digitized
}

test "a mistake is reported with its line" {
  expect mistake_in(each("", "made\n1820")) == `1: no column is called "date"`
  expect mistake_in("date\n1820", ColumnNames { date: "date", digitized: "online" })
    == `1: no column is called "online"`
  expect mistake_in("date,digitized\n1820,soon")
    == `2: expected yes or no for digitized, but found "soon"`
  expect mistake_in("date\n\"1820") == "2: a quote isn't closed"
  expect mistake_in("date,title\n1820").starts_with("2: ")
}

const with_years = ColumnNames { ..usual_columns, years: Ends { begin: "begin", end: "end" } }

test "the year columns are found as the date column is, and used only if they're asked for" {
  text = "END;date; Begin \n1829;Edo;1820\n1900;1815;1700\n;Edo;1820\n"
  year = Group { dating: Dating { first: 1815, last: 1815 }, objects: 1, digitized: 0 }
  decade = Group { dating: Dating { first: 1820, last: 1829 }, objects: 1, digitized: 0 }

  asked = read(text, with_years, usual)
  expect asked.has_year_columns and asked.collection.groups() == [year, decade]
  expect asked.collection.unread()[0].lines == [4]

  plain = read(text, usual_columns, usual)
  expect not plain.has_year_columns and plain.collection.groups() == [year]
  expect plain.collection.unread()[0].lines == [2, 4]
}

test "one column can give both years" {
  columns = ColumnNames { ..usual_columns, years: Ends { begin: "year", end: "year" } }
  expect read("date,year\n,1820", columns, usual).collection.groups()[0].dating
    == Dating { first: 1820, last: 1820 }
}

test "a year column that's missing is a mistake" {
  expect mistake_in("date,end\n1820,1820", with_years) == `1: no column is called "begin"`
  expect mistake_in("date,begin\n1820,1820", with_years) == `1: no column is called "end"`
}
