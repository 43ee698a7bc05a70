// Reads a date phrase. Every word has to be understood, or the phrase isn't read at all.
import ./conventions { Conventions }
import ./dating { Dating, Margin }
import ./terms { Problem, Span, Term }
import ./tokens { Tokens }
import ./years { Year }

pub type Reading = dated(Dating) | undated | unread(Problem)

pub fn read(phrase: Str, rules: Conventions) -> Reading {
  if says_no_date(phrase) { return :undated }
  :dated(date(phrase, rules)) catch problem { :unread(problem) }
}

fn says_no_date(phrase: Str) -> Bool {
  var words = Tokens(phrase)
  _ = words.accept(["nd", "n d", "no date", "undated", "not dated", "unknown", "date unknown"])
  words.is_done()
}

type Opening = before | not_after | after | not_before

pub fn date(phrase: Str, rules: Conventions) -> Dating {
  claim if succeeds { result.last <= rules.latest_year }

  var words = Tokens(phrase)
  leading = read_leading_opening(edit words)
  term = terms.read(edit words)
  opening = leading else read_trailing_opening(edit words)
  if not words.is_done() { fail Problem.unknown_form }

  if opening is some(side) { return open_ended(term, side, rules) }
  span = term.span(rules)
  widened(span, margin(term, rules), margin(term, rules), rules)
}

fn read_leading_opening(edit words: Tokens) -> Opening? {
  if words.accept(["before", "pre -", "pre", "prior to"]) { return :before }
  if words.accept(["by", "not after", "no later than"]) { return :not_after }
  if words.accept(["after", "post -", "post"]) { return :after }
  if words.accept(["not before", "no earlier than"]) { :not_before } else { none }
}

fn read_trailing_opening(edit words: Tokens) -> Opening? {
  if words.accept(["or earlier", "or before"]) { return :not_after }
  if words.accept(["or later", "or after"]) { :not_before } else { none }
}

fn open_ended(term: Term, side: Opening, rules: Conventions) -> Dating {
  // No convention says where "before about 1900" ends.
  if term.is_about or term.is_doubtful { fail Problem.unknown_form }

  span = term.span(rules)
  match side {
    :before => ending_in(Year.of(span.first - 1) else fail Problem.too_early, rules)
    :not_after => ending_in(span.last, rules)
    :after => starting_in(Year.of(span.last + 1) else fail Problem.too_late, rules)
    :not_before => starting_in(span.first, rules)
  }
}

fn ending_in(last: Year, rules: Conventions) -> Dating {
  widened(Span { first: last, last }, rules.before - 1, 0, rules)
}

fn starting_in(first: Year, rules: Conventions) -> Dating {
  widened(Span { first, last: first }, 0, rules.after - 1, rules)
}

fn margin(term: Term, rules: Conventions) -> Margin {
  about = if term.era == :bc { rules.about_bc } else { rules.about }
  max(if term.is_about { about } else { 0 }, if term.is_doubtful { rules.doubtful } else { 0 })
}

// Adds margins to a span. Nothing has been made since the latest year, so both stop there.
fn widened(span: Span, before: Margin, after: Margin, rules: Conventions) -> Dating {
  if span.first > rules.latest_year { fail Problem.too_late }

  first = max(span.first - before, years.earliest)
  last = min(span.last + after, rules.latest_year)
  match rules.margins {
    :even => Dating { first, last }
    :tapered => Dating { first, last, rise: span.first - first, fall: max(last - span.last, 0) }
  }
}

// Says how a phrase was read, as in "1810–1830, likeliest 1820".
pub fn Reading.describe(self) -> Text {
  match self {
    :undated => "undated"
    :unread(problem) => "not understood: {problem.message}"
    :dated(found) => {
      possible = years.span_text(found.first, found.last)
      likeliest = years.span_text(found.first + found.rise, found.last - found.fall)
      if likeliest == possible { possible } else { "{possible}, likeliest {likeliest}" }
    }
  }
}
