// Reads a date phrase. Every word has to be understood, or the phrase isn't read at all.
import ./conventions { Conventions, Definition }
import ./dating { Dating, Margin }
import ./pairs { Pair }
import ./terms { Problem, Span, Term }
import ./tokens { Tokens }
import ./years { Year }

pub type Reading = dated(Dating) | undated | unread(Problem)

// A phrase that has been taken apart. No convention has been applied to it yet.
type Form = single(Term) | open_ended(Term, Opening) | pair(Pair)

type Opening = before | not_after | after | not_before

pub fn read(phrase: Str, rules: Conventions) -> Reading {
  if definition_of(phrase, rules) is some(definition) { return as_defined(definition) }
  if says_no_date(phrase) { return :undated }

  var words = Tokens(phrase)
  form = read_form(edit words) else return :unread(:unknown_form)
  if not words.is_done() { return :unread(:unknown_form) }

  if form is :pair(pair) and definition_of_written_out(phrase, pair, rules) is some(definition) {
    return as_defined(definition)
  }

  :dated(date(form, rules)) catch problem { :unread(problem) }
}

fn as_defined(definition: Definition) -> Reading {
  if definition.dating is some(found) { :dated(found) } else { :undated }
}

fn definition_of(phrase: Str, rules: Conventions) -> Definition? {
  rules.named.get(conventions.phrase_key(phrase))
    else rules.named.get(conventions.phrase_key(tokens.without_brackets(phrase)))
}

// A shortened "480/79 BC" means what "480/479 BC" does, even if the curator has defined that.
fn definition_of_written_out(phrase: Str, pair: Pair, rules: Conventions) -> Definition? {
  if rules.short_bc != :shortened or rules.named.is_empty() { return none }

  some(:year(full, digits) | :decade(full, digits)) = pair.written_out_bc() else return none
  definition_of(try tokens.with_last_number(phrase, full.zero_pad(digits)), rules)
}

fn says_no_date(phrase: Str) -> Bool {
  var words = Tokens(phrase)
  _ = words.accept(["nd", "n d", "no date", "undated", "not dated", "unknown", "date unknown"])
  words.is_done()
}

fn read_form(edit words: Tokens) -> Form? {
  if read_leading_opening(edit words) is some(side) {
    return :open_ended(terms.read(edit words), side)
  }

  has_between = words.accept(["between"])
  has_from = words.accept(["from"])
  left = terms.read(edit words)
  if not has_between and not has_from {
    if read_trailing_opening(edit words) is some(side) { return :open_ended(left, side) }
    if words.is_done() { return :single(left) }
  }

  link = try pairs.read_link(edit words, has_between)
  :pair(Pair { has_between, has_from, left, link, right: terms.read(edit words) })
}

fn read_leading_opening(edit words: Tokens) -> Opening? {
  if words.accept(["before", "pre -", "pre", "prior to"]) { return :before }
  if words.accept(["by", "not after", "no later than"]) { return :not_after }
  if words.accept(["after", "post -", "post"]) { return :after }
  if words.accept(["not before", "no earlier than"]) { :not_before } else { none }
}

fn read_trailing_opening(edit words: Tokens) -> Opening? {
  if words.accept(["or earlier", "or before"]) { return :not_after }
  if words.accept(["or later", "or after"]) { :not_before } else { none }
}

fn date(form: Form, rules: Conventions) -> Dating {
  claim if succeeds { result.last <= rules.latest_year }

  match form {
    :single(term) => widened(term.span(rules), margin(term, rules), margin(term, rules), rules)
    :open_ended(term, side) => open_ended(term, side, rules)
    :pair(pair) => joined(pair, rules)
  }
}

// A leading "about" covers both ends of a range, and so does doubt, wherever it's written.
fn joined(pair: Pair, rules: Conventions) -> Dating {
  (left, right) = (pair.left, pair.right)
  is_doubtful = left.is_doubtful or right.is_doubtful
  start = Term { ..left, is_doubtful, era: left.era else right.era }
  end = Term { ..right, is_doubtful, is_about: left.is_about or right.is_about }
  widened(pair.span(rules), margin(start, rules), margin(end, rules), rules)
}

fn open_ended(term: Term, side: Opening, rules: Conventions) -> Dating {
  // No convention says where "before about 1900" ends.
  if term.is_about or term.is_doubtful { fail Problem.unknown_form }

  // Some of "the end of the 18th century" is before its end, and some of 1900 is before May 1900.
  span = term.span(rules)
  match side {
    :before if term.part is some(:mid | :end) or term.starts_within_year(rules) =>
      or_earlier(span, rules)
    :before => or_earlier(one_year(Year.of(span.first - 1) else fail Problem.too_early), rules)
    :not_after => or_earlier(span, rules)
    :after if term.part is some(:beginning | :mid) or term.ends_within_year(rules) =>
      or_later(span, rules)
    :after => or_later(one_year(Year.of(span.last + 1) else fail Problem.too_late), rules)
    :not_before => or_later(span, rules)
  }
}

fn one_year(year: Year) -> Span { Span { first: year, last: year } }

// An open end's reach counts the span's own year on that side.
fn or_earlier(span: Span, rules: Conventions) -> Dating {
  widened(span, rules.before - 1, 0, rules)
}

fn or_later(span: Span, rules: Conventions) -> Dating { widened(span, 0, rules.after - 1, rules) }

fn margin(term: Term, rules: Conventions) -> Margin {
  about = if term.era == :bc { rules.about_bc } else { rules.about }
  max(if term.is_about { about } else { 0 }, if term.is_doubtful { rules.doubtful } else { 0 })
}

// Adds margins to a span. Nothing has been made since the latest year, so both stop there.
fn widened(span: Span, before: Margin, after: Margin, rules: Conventions) -> Dating {
  if span.first > rules.latest_year { fail Problem.too_late }

  first = max(span.first - before, years.earliest)
  last = min(span.last + after, rules.latest_year)
  match rules.margins {
    :even => Dating { first, last }
    :tapered => Dating { first, last, rise: span.first - first, fall: max(last - span.last, 0) }
  }
}

// Says how a phrase was read, as in "1810–1830, likeliest 1820".
pub fn Reading.describe(self) -> Text {
  match self {
    :undated => "undated"
    :unread(problem) => "not understood: {problem.message}"
    :dated(found) => {
      possible = years.span_text(found.first, found.last)
      likeliest = years.span_text(found.first + found.rise, found.last - found.fall)
      if likeliest == possible { possible } else { "{possible}, likeliest {likeliest}" }
    }
  }
}

// Under `short_bc = shortened`, an ambiguous pair has the years and margins of its written-out
// form, or is listed for the same reason.
pub proof fn shortened_is_written_out(short: Pair, long: Pair, rules: Conventions) {
  require rules.short_bc == :shortened
  require long == Pair { ..short, right: Term { ..short.right, count: long.right.count } }
  require (short.right.count, long.right.count) is (some(:year(_, _)), some(:year(full, digits)))
      | (some(:decade(_, _)), some(:decade(full, digits)))
    and digits >= 3
    and pairs.may_be_short_for(short.left, short.right, full)
  claim joined_reading(short, rules) == joined_reading(long, rules)
}

spec fn joined_reading(pair: Pair, rules: Conventions) -> Reading {
  :dated(joined(pair, rules)) catch problem { :unread(problem) }
}
