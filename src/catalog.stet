// Reads a catalog, which is a CSV file with a header and a row for each object.
import csv
import unicode
import ./collection { Collection }
import ./conventions { Conventions }
import ./phrases

// With no name for the digitized column, a column with the usual name is used if there is one.
pub data Columns { date: Text, digitized: Text? }

pub data Catalog { collection: Collection, has_digitized: Bool }

pub data Mistake { line: Int, message: Text }

pub fn read(text: Str, columns: Columns, rules: Conventions) -> Catalog {
  read_rows(text, columns, rules) catch csv.ParseError(e) {
    fail Mistake { line: e.line, message: "{e.kind.message()}" }
  }
}

fn read_rows(text: Str, columns: Columns, rules: Conventions) -> Catalog {
  var rows = csv.named_reader(text, separator_of(text, columns.date))
  date_column = required_column(rows.names, columns.date)
  digitized_column: Int? = if columns.digitized is some(name) {
    required_column(rows.names, name)
  } else {
    find_column(rows.names, "digitized") else find_column(rows.names, "digitised")
  }

  // Catalogs repeat their phrases a great deal, so each is only read once.
  var found = Collection(), readings = Map<Text, phrases.Reading>()
  while rows.next() {
    phrase = unicode.trim(rows.row[date_column])
    reading = readings.get_or_insert_by(phrase, () => phrases.read(phrase, rules))
    is_digitized = digitized_column is some(column) and yes_or_no(rows.row[column], rows.line)
    found.add(rows.line, phrase, reading, is_digitized)
  }

  Catalog { collection: found, has_digitized: digitized_column is not none }
}

// The first line can mislead, if it's blank or a column's name has a comma or a line break in it.
// So if the guess gives no date column, the other separators are tried.
fn separator_of(text: Str, date_name: Str) -> csv.Separator {
  (first_line, _) = text.cut('\n')
  guess = csv.guess_separator(first_line)
  choices: [csv.Separator; 5] = [guess, ',', ';', '\t', '|']
  choices.first_where(separator => has_column(text, separator, date_name)) else guess
}

fn has_column(text: Str, separator: csv.Separator, wanted: Str) -> Bool {
  rows = csv.named_reader(text, separator) catch _ { return false }
  find_column(rows.names, wanted) is not none
}

fn find_column(names: [Text], wanted: Str) -> Int? {
  names.find(wanted)
    else names.find_where(name => unicode.equals_no_case(unicode.trim(name), wanted))
}

fn required_column(names: [Text], wanted: Str) -> Int {
  find_column(names, wanted)
    else fail Mistake { line: 1, message: "no column is called \"{wanted}\"" }
}

fn yes_or_no(cell: Str, line: Int) -> Bool {
  match unicode.trim(cell).lower_ascii() {
    "yes" | "y" | "true" | "1" => true
    "no" | "n" | "false" | "0" | "" => false
    else => fail Mistake { line, message: "expected yes or no for digitized, but found \"{cell}\"" }
  }
}
