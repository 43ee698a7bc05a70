// The conventions as a file that the curator edits, with a line such as `about = 10` for each.
import unicode
import ./conventions {
  Conventions, Hundreds, Portion, Reach, Shape, ShortBc, Slash, Start, YearMonth,
}
import ./dating { Margin }
import ./phrases
import ./years

// A mistake in an inherited definition is on none of the file's lines.
pub data Mistake { line: Int?, message: Text }

type Complaint { message: Text }

// Each convention, with the comment that explains it in the file.
table Key     | help: Str {
  about       | "Years on each side of \"about 1820\"."
  about_bc    | "Years on each side of \"about 450 BC\"."
  doubtful    | "Years on each side of \"1820?\" or \"probably 1820\"."
  before      | "Years that \"before 1900\" reaches back."
  after       | "Years that \"after 1900\" reaches forward."
  margins     | "Whether those years get less likely with distance: tapered or even."
  early       | "The early part of a century or a decade, in percent of its length."
  mid         | "The middle part."
  late        | "The late part."
  centuries   | "The 18th century is 1700-1799 (round) or 1701-1800 (strict)."
  bins        | "A ten-year bin is 1820-1829 (round) or 1821-1830 (strict)."
  hundreds    | "What \"1800s\" means: century, decade or unread."
  year_month  | "What \"1805-12\" means: range, month or unread."
  short_bc    | "What \"480-70 BC\" means: shortened (to 470 BC), full (to 70 BC) or unread."
  slash       | "What \"1820/30\" means: alternative or range."
  latest_year | "Nothing was made after this year."
}

const phrase_help = """
  # Phrases of your own go in quotes, and stand for a date or for undated, as in:
  # "Victorian" = 1837-1901
  # "not recorded" = undated
  """

// Returns `base` with the changes that the file makes. The definitions that it inherits are read
// again, under its settings.
pub fn read(text: Str, base: Conventions) -> Conventions {
  if line_of_bare_cr(text) is some(line) {
    fail Mistake { line, message: "a CR isn't followed by an LF" }
  }

  // One definition can't use another, so `rules` has none.
  var rules = Conventions { ..base, named: Map() }
  var seen = Set<Text>(), definitions = List<(Int, Text, Text)>()
  for index, whole_line in text.trim_prefix("\u{feff}").lines() {
    line = unicode.trim(whole_line)
    if hides_setting(line) {
      fail Mistake { line: index + 1, message: "a line ends in something other than LF or CR LF" }
    }

    if line.is_empty() or line.starts_with("#") { continue }

    {
      (left, some(right)) = line.cut_last('=') else fail complaint("expected NAME = VALUE")
      name = plain_name(left)
      if seen.has(name) { fail complaint("{name} is given twice") }
      seen.add(name)
      if unquoted(name) is some(phrase) {
        definitions.push((index + 1, phrase, unicode.trim(right)))
      } else {
        key = Key.from_name(name) else fail complaint("there is no convention called {name}")
        set(edit rules, key, unicode.trim(right))
      }
    } catch e {
      fail Mistake { line: index + 1, message: e.message }
    }
  }

  // Definitions are read last, so that the order of the lines doesn't matter.
  var named = Map<Text, conventions.Definition>()
  for (line, phrase, meaning) in definitions {
    named[phrase] = definition(meaning, rules) catch e { fail Mistake { line, message: e.message } }
  }

  for phrase, inherited in base.named {
    if named.has(phrase) { continue }
    named[phrase] = definition(inherited.wording, rules) catch e {
      fail Mistake { line: none, message: "the inherited \"{phrase}\" = {e.message}" }
    }
  }

  Conventions { ..rules, named }
}

fn line_of_bare_cr(text: Str) -> Int? {
  plain = text.replace("\r\n", "\n")
  plain[..try plain.find('\r')].count("\n") + 1
}

// An editor may start a new line at one of Unicode's other line ends. What looks like a setting
// there would be taken for the rest of the comment or the setting before it.
fn hides_setting(line: Str) -> Bool {
  start = if line.starts_with("#") { 0 } else { line.find('=') else return false }
  end = line.find_last('=') else return false
  line[start..end].chars.any(mark => mark is '\u{b}' | '\u{c}' | '\u{85}' | '\u{2028}' | '\u{2029}')
}

fn complaint(take message: Text) -> Complaint { Complaint { message } }

// A name is the same whatever its case and spacing, inside its quotes too.
fn plain_name(written: Str) -> Text {
  name = conventions.phrase_key(written)
  if unquoted(name) is some(phrase) { "\"{conventions.phrase_key(phrase)}\"" } else { name }
}

fn unquoted(name: Str) -> Str? { (try name.strip_prefix("\"")).strip_suffix("\"") }

fn definition(meaning: Str, rules: Conventions) -> conventions.Definition {
  if meaning.is_empty() { fail complaint("expected a date or undated") }
  dating = match phrases.read(meaning, rules) {
    :dated(found) => some(found)
    :undated => none
    :unread(problem) => fail complaint("{meaning}: {problem.message}")
  }

  conventions.Definition { wording: meaning, dating }
}

fn set(edit rules: Conventions, key: Key, value: Str) {
  match key {
    :about => rules.about = margin(value)
    :about_bc => rules.about_bc = margin(value)
    :doubtful => rules.doubtful = margin(value)
    :before => rules.before = reach(value)
    :after => rules.after = reach(value)
    :margins => rules.margins = Shape.from_name(value) else fail expected("tapered or even")
    :early => rules.early = portion(value)
    :mid => rules.mid = portion(value)
    :late => rules.late = portion(value)
    :centuries => rules.centuries = Start.from_name(value) else fail expected("round or strict")
    :bins => rules.bins = Start.from_name(value) else fail expected("round or strict")
    :hundreds =>
      rules.hundreds = Hundreds.from_name(value) else fail expected("century, decade or unread")
    :year_month =>
      rules.year_month = YearMonth.from_name(value) else fail expected("range, month or unread")
    :short_bc =>
      rules.short_bc = ShortBc.from_name(value) else fail expected("shortened, full or unread")
    :slash => rules.slash = Slash.from_name(value) else fail expected("alternative or range")
    :latest_year => rules.latest_year = years.from_text(value) else fail expected("a year")
  }
}

fn expected(what: Str) -> Complaint { complaint("expected {what}") }

fn margin(value: Str) -> Margin {
  number = value.to_int() else fail expected("a number of years")
  Margin.of(number) else fail expected("0 to 100000 years")
}

fn reach(value: Str) -> Reach {
  number = value.to_int() else fail expected("a number of years")
  Reach.of(number) else fail expected("1 to 100000 years")
}

fn portion(value: Str) -> Portion {
  if value.cut('-') is (start, some(end))
      and start.trim().to_int() is some(from)
      and end.trim().to_int() is some(to)
      and 0 <= from < to <= 100 {
    return Portion { from, to }
  }

  fail expected("two rising percentages, such as 0-33")
}

// Returns a file that `read` turns back into these conventions.
pub fn write(rules: Conventions) -> Text {
  var text = ""
  for key in Key.all {
    text.add("# {key.help}\n{key.name} = {value_text(rules, key)}\n\n")
  }

  text.add("{phrase_help}\n")
  for phrase, meaning in rules.named { text.add("\"{phrase}\" = {meaning.wording}\n") }
  text
}

fn value_text(rules: Conventions, key: Key) -> Text {
  match key {
    :about => "{rules.about}"
    :about_bc => "{rules.about_bc}"
    :doubtful => "{rules.doubtful}"
    :before => "{rules.before}"
    :after => "{rules.after}"
    :margins => rules.margins.name
    :early => "{rules.early.from}-{rules.early.to}"
    :mid => "{rules.mid.from}-{rules.mid.to}"
    :late => "{rules.late.from}-{rules.late.to}"
    :centuries => rules.centuries.name
    :bins => rules.bins.name
    :hundreds => rules.hundreds.name
    :year_month => rules.year_month.name
    :short_bc => rules.short_bc.name
    :slash => rules.slash.name
    :latest_year => years.text(rules.latest_year)
  }
}
