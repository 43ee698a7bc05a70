// Reads a catalog, which is a CSV file with a header and a row for each object.
import csv
import unicode
import ./collection { Collection, Record }
import ./conventions { Conventions }
import ./dating { Dating }
import ./phrases
import ./year_columns

// The two year columns, by name or by position.
pub data Ends<T> { begin: T, end: T }

// With no name for the digitized column, a column with the usual name is used if there is one.
pub data ColumnNames { date: Text, digitized: Text?, years: Ends<Text>? = none }

pub data Catalog { collection: Collection, has_digitized: Bool, has_year_columns: Bool = false }

pub data Mistake { line: Int, message: Text }

// Where the columns are in each row.
data Layout { date: Int, digitized: Int?, years: Ends<Int>? }

spec fn says_yes(cell: Str) -> Bool {
  unicode.trim(cell).lower_ascii() is "yes" | "y" | "true" | "1"
}

// The record has the row's phrase, as the conventions read it, and is digitized if the row says so.
// It has what the row's year columns say, if those were asked for.
spec fn is_record_of(record: Record, row: [Text], layout: Layout, rules: Conventions) -> Bool {
  0 <= layout.date < row.size
    and record.phrase == unicode.trim(row[layout.date])
    and record.phrase_reading == phrases.read(record.phrase, rules)
    and (if layout.years is some(at) {
      0 <= at.begin < row.size
        and 0 <= at.end < row.size
        and record.columns_dating
          == year_columns.read(row[at.begin], row[at.end], rules.latest_year)
    } else {
      record.columns_dating is none
    })
    and record.is_digitized
      == (layout.digitized is some(column) and 0 <= column < row.size and says_yes(row[column]))
}

// The records are those of the first rows of `body`, in order.
spec fn are_first_rows(
  added: [Record],
  body: [u8],
  separator: u8,
  layout: Layout,
  rules: Conventions,
) -> Bool {
  every at, record in added {
    any row: List<Text> {
      csv.is_next_row(row, csv.after_records(body, separator, false, at), separator, false)
        and is_record_of(record, row, layout, rules)
    }
  }
}

// There's a record for each row, and no row is left over.
spec fn are_all_rows(
  added: [Record],
  body: [u8],
  separator: u8,
  layout: Layout,
  rules: Conventions,
) -> Bool {
  opaque  // `read` only passes this on, and its proof gets lost if it looks inside.

  are_first_rows(added, body, separator, layout, rules)
    and csv.skip_to_record(csv.after_records(body, separator, false, added.size), false).is_empty()
}

pub fn read(text: Str, columns: ColumnNames, rules: Conventions) -> Catalog {
  spec separator = separator_of(text, columns.date)
  spec file = csv.without_bom(text, true)

  // Each row after the header becomes one record, from the columns that the header names.
  claim if succeeds {
    any names: List<Text> {
      csv.is_next_row(names, file, separator, false)
        and layout_of(names, columns) returns layout
        and result.has_digitized == (layout.digitized is not none)
        and result.has_year_columns == (columns.years is not none)
        and are_all_rows(
          result.collection.added,
          csv.after_records(file, separator, false, 1),
          separator,
          layout,
          rules,
        )
    }
  }

  // Unless the year columns are asked for, each record has just its phrase's reading.
  claim if succeeds and columns.years is none {
    every record in result.collection.added {
      record.reading() == phrases.read(record.phrase, rules)
    }
  }

  {
    var rows = csv.named_reader(text, separator_of(text, columns.date))
    layout = layout_of(rows.names, columns)
    Catalog {
      collection: read_rows(edit rows, layout, rules),
      has_digitized: layout.digitized is not none,
      has_year_columns: layout.years is not none,
    }
  } catch csv.ParseError(e) {
    fail Mistake { line: e.line, message: "{e.kind.message()}" }
  }
}

spec fn is_called(name: Str, wanted: Str) -> Bool {
  name == wanted or unicode.equals_no_case(unicode.trim(name), wanted)
}

spec fn is_digitized_name(name: Str, columns: ColumnNames) -> Bool {
  if columns.digitized is some(wanted) { return is_called(name, wanted) }
  is_called(name, "digitized") or is_called(name, "digitised")
}

fn layout_of(names: [Text], columns: ColumnNames) -> Layout {
  claim if succeeds { is_called(names[result.date], columns.date) }
  claim if succeeds {
    if result.digitized is some(column) {
      is_digitized_name(names[column], columns)
    } else {
      columns.digitized is none and every name in names { not is_digitized_name(name, columns) }
    }
  }

  claim if succeeds {
    if result.years is some(at) {
      columns.years is some(wanted)
        and is_called(names[at.begin], wanted.begin)
        and is_called(names[at.end], wanted.end)
    } else {
      columns.years is none
    }
  }

  date = required_column(names, columns.date)
  digitized: Int? = if columns.digitized is some(name) {
    required_column(names, name)
  } else {
    find_column(names, "digitized") else find_column(names, "digitised")
  }

  years: Ends<Int>? = if columns.years is some(wanted) {
    Ends { begin: required_column(names, wanted.begin), end: required_column(names, wanted.end) }
  } else {
    none
  }

  Layout { date, digitized, years }
}

fn read_rows(edit rows: csv.Reader, layout: Layout, rules: Conventions) -> Collection {
  proved require not rows.is_exact()
  claim if succeeds {
    are_all_rows(result.added, (old rows).remaining(), (old rows).separator_byte(), layout, rules)
  }

  spec body = rows.remaining()
  spec separator = rows.separator_byte()

  var found = Collection()
  while rows.next() {
    invariant not rows.is_exact() and rows.separator_byte() == separator
    invariant rows.remaining() == csv.after_records(body, separator, false, found.added.size)
    invariant are_first_rows(found.added, body, separator, layout, rules)
    invariant every known: Text {
      if found.reading_of(known) is some(its_reading) { its_reading == phrases.read(known, rules) }
    }

    // Catalogs repeat their phrases a great deal, so each is only read once.
    phrase = unicode.trim(rows.row[layout.date])
    reading = found.reading_of(phrase) else phrases.read(phrase, rules)
    columns_dating = years_in(rows.row, layout, rules)
    is_digitized = layout.digitized is some(column) and yes_or_no(rows.row[column], rows.line)
    found.add(rows.line, phrase, reading, is_digitized, columns_dating)
  }

  found
}

fn years_in(row: [Text], layout: Layout, rules: Conventions) -> Dating? {
  at = try layout.years
  year_columns.read(row[at.begin], row[at.end], rules.latest_year)
}

// The first line can mislead, if it's blank or a column's name has a comma or a line break in it.
// So if the guess gives no date column, the other separators are tried.
fn separator_of(text: Str, date_name: Str) -> csv.Separator {
  (first_line, _) = text.cut('\n')
  guess = csv.guess_separator(first_line)
  choices: [csv.Separator; 5] = [guess, ',', ';', '\t', '|']
  choices.first_where(separator => has_column(text, separator, date_name)) else guess
}

fn has_column(text: Str, separator: csv.Separator, wanted: Str) -> Bool {
  rows = csv.named_reader(text, separator) catch _ { return false }
  find_column(rows.names, wanted) is not none
}

fn find_column(names: [Text], wanted: Str) -> Int? {
  names.find(wanted)
    else names.find_where(name => unicode.equals_no_case(unicode.trim(name), wanted))
}

fn required_column(names: [Text], wanted: Str) -> Int {
  find_column(names, wanted)
    else fail Mistake { line: 1, message: "no column is called \"{wanted}\"" }
}

fn yes_or_no(cell: Str, line: Int) -> Bool {
  claim if succeeds { result == says_yes(cell) }

  match unicode.trim(cell).lower_ascii() {
    "yes" | "y" | "true" | "1" => true
    "no" | "n" | "false" | "0" | "" => false
    else => fail Mistake { line, message: "expected yes or no for digitized, but found \"{cell}\"" }
  }
}
