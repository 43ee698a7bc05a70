// Reads a date phrase. Every word has to be understood, or the phrase isn't read at all.
import ./conventions { Conventions, Definition }
import ./dating { Dating, Margin }
import ./pairs
import ./terms { Problem, Span, Term }
import ./tokens { Tokens }
import ./years { Year }

pub type Reading = dated(Dating) | undated | unread(Problem)

pub fn read(phrase: Str, rules: Conventions) -> Reading {
  defined = definition_of(phrase, rules) else definition_of_written_out(phrase, rules)
  if defined is some(definition) {
    return if definition.dating is some(found) { :dated(found) } else { :undated }
  }

  if says_no_date(phrase) { return :undated }
  :dated(date(phrase, rules)) catch problem { :unread(problem) }
}

fn definition_of(phrase: Str, rules: Conventions) -> Definition? {
  rules.named.get(conventions.phrase_key(phrase))
    else rules.named.get(conventions.phrase_key(tokens.without_brackets(phrase)))
}

// A shortened "480/79 BC" means what "480/479 BC" does, even if the curator has defined that.
fn definition_of_written_out(phrase: Str, rules: Conventions) -> Definition? {
  if rules.short_bc != :shortened or rules.named.is_empty() { return none }

  var words = Tokens(phrase)
  is_between = words.accept(["between"])
  _ = words.accept(["from"])
  left = terms.read(edit words)
  _ = try pairs.read_link(edit words, is_between)
  right = terms.read(edit words)
  if not words.is_done() { return none }
  some(:year(full, digits) | :decade(full, digits)) =
    pairs.written_out_bc(left, right) else return none
  definition_of(try tokens.with_last_number(phrase, full.zero_pad(digits)), rules)
}

fn says_no_date(phrase: Str) -> Bool {
  var words = Tokens(phrase)
  _ = words.accept(["nd", "n d", "no date", "undated", "not dated", "unknown", "date unknown"])
  words.is_done()
}

type Opening = before | not_after | after | not_before

pub fn date(phrase: Str, rules: Conventions) -> Dating {
  claim if succeeds { result.last <= rules.latest_year }

  var words = Tokens(phrase)
  if read_leading_opening(edit words) is some(side) {
    term = terms.read(edit words)
    require_end(words)
    return open_ended(term, side, rules)
  }

  is_between = words.accept(["between"])
  is_from = not is_between and words.accept(["from"])
  is_range = is_between or is_from
  left = terms.read(edit words)
  if not is_range and read_trailing_opening(edit words) is some(side) {
    require_end(words)
    return open_ended(left, side, rules)
  }

  if not is_range and words.is_done() {
    return widened(left.span(rules), margin(left, rules), margin(left, rules), rules)
  }

  link = pairs.read_link(edit words, is_between) else fail Problem.unknown_form
  right = terms.read(edit words)
  require_end(words)
  if pairs.may_end_in_day(left, right) { fail Problem.may_be_day }

  // Like "from 1820", "from 1820/21" may be open-ended.
  if is_from and link.is_choice(rules) { fail Problem.unknown_form }

  // So may "from 1805-12", if that's a month.
  if is_from and rules.year_month == :month and pairs.looks_like_month(left, link, right) {
    fail Problem.unknown_form
  }

  joined(left, link, right, rules)
}

fn require_end(words: Tokens) {
  if not words.is_done() { fail Problem.unknown_form }
}

// A leading "about" covers both ends of a range, and so does doubt, wherever it's written.
fn joined(left: Term, link: pairs.Link, right: Term, rules: Conventions) -> Dating {
  is_doubtful = left.is_doubtful or right.is_doubtful
  start = Term { ..left, is_doubtful, era: left.era else right.era }
  end = Term { ..right, is_doubtful, is_about: left.is_about or right.is_about }
  widened(pairs.span(left, link, right, rules), margin(start, rules), margin(end, rules), rules)
}

fn read_leading_opening(edit words: Tokens) -> Opening? {
  if words.accept(["before", "pre -", "pre", "prior to"]) { return :before }
  if words.accept(["by", "not after", "no later than"]) { return :not_after }
  if words.accept(["after", "post -", "post"]) { return :after }
  if words.accept(["not before", "no earlier than"]) { :not_before } else { none }
}

fn read_trailing_opening(edit words: Tokens) -> Opening? {
  if words.accept(["or earlier", "or before"]) { return :not_after }
  if words.accept(["or later", "or after"]) { :not_before } else { none }
}

fn open_ended(term: Term, side: Opening, rules: Conventions) -> Dating {
  // No convention says where "before about 1900" ends.
  if term.is_about or term.is_doubtful { fail Problem.unknown_form }

  // Some of "the end of the 18th century" is before its end, and some of 1900 is before May 1900.
  span = term.span(rules)
  match side {
    :before if term.part is some(:mid | :end) or term.starts_within_year(rules) =>
      or_earlier(span, rules)
    :before => or_earlier(one_year(Year.of(span.first - 1) else fail Problem.too_early), rules)
    :not_after => or_earlier(span, rules)
    :after if term.part is some(:beginning | :mid) or term.ends_within_year(rules) =>
      or_later(span, rules)
    :after => or_later(one_year(Year.of(span.last + 1) else fail Problem.too_late), rules)
    :not_before => or_later(span, rules)
  }
}

fn one_year(year: Year) -> Span { Span { first: year, last: year } }

// An open end's reach counts the span's own year on that side.
fn or_earlier(span: Span, rules: Conventions) -> Dating {
  widened(span, rules.before - 1, 0, rules)
}

fn or_later(span: Span, rules: Conventions) -> Dating { widened(span, 0, rules.after - 1, rules) }

fn margin(term: Term, rules: Conventions) -> Margin {
  about = if term.era == :bc { rules.about_bc } else { rules.about }
  max(if term.is_about { about } else { 0 }, if term.is_doubtful { rules.doubtful } else { 0 })
}

// Adds margins to a span. Nothing has been made since the latest year, so both stop there.
fn widened(span: Span, before: Margin, after: Margin, rules: Conventions) -> Dating {
  if span.first > rules.latest_year { fail Problem.too_late }

  first = max(span.first - before, years.earliest)
  last = min(span.last + after, rules.latest_year)
  match rules.margins {
    :even => Dating { first, last }
    :tapered => Dating { first, last, rise: span.first - first, fall: max(last - span.last, 0) }
  }
}

// Says how a phrase was read, as in "1810–1830, likeliest 1820".
pub fn Reading.describe(self) -> Text {
  match self {
    :undated => "undated"
    :unread(problem) => "not understood: {problem.message}"
    :dated(found) => {
      possible = years.span_text(found.first, found.last)
      likeliest = years.span_text(found.first + found.rise, found.last - found.fall)
      if likeliest == possible { possible } else { "{possible}, likeliest {likeliest}" }
    }
  }
}

// Under `short_bc = shortened`, an ambiguous pair has the years and margins of its written-out
// form, or is listed for the same reason.
pub proof fn shortened_is_written_out(
  left: Term,
  link: pairs.Link,
  short: Term,
  long: Term,
  rules: Conventions,
) {
  require rules.short_bc == :shortened
  require long == Term { ..short, count: long.count }
  require (short.count, long.count) is (some(:year(_, _)), some(:year(full, digits)))
      | (some(:decade(_, _)), some(:decade(full, digits)))
    and digits >= 3
    and pairs.may_be_short_for(left, short, full)
  claim joined_reading(left, link, short, rules) == joined_reading(left, link, long, rules)
}

spec fn joined_reading(left: Term, link: pairs.Link, right: Term, rules: Conventions) -> Reading {
  :dated(joined(left, link, right, rules)) catch problem { :unread(problem) }
}
