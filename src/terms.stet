// A term is one date in a phrase, such as "about 1820" or "the late 5th century BC".
import ./conventions { Conventions, Portion }
import ./full_dates { MonthAndDay }
import ./tokens { Tokens }
import ./years { Year }

// Why a phrase wasn't understood.
pub table Problem   | message: Str {
  unknown_form      | "not a known way to write a date"
  year_zero         | "there is no year zero"
  needs_era         | "needs AD or BC, or more digits"
  decade_or_century | "could be a decade or a century"
  month_or_range    | "could be a month or a range of years"
  may_not_be_year   | "the first number may not be a year"
  may_be_day        | "the second number may not be a year"
  short_or_full     | "the second date could be shortened or in full"
  backward          | "doesn't run from earlier to later"
  separate_dates    | "gives two separate dates"
  too_late          | "later than the latest year"
  too_early         | "too long ago"
}

pub type Era = bc | ad

pub table Unit | years: Int {
  century      | 100
  millennium   | 1000
}

pub type Count =
  | year(number: Int, digits: Int)
  | decade(number: Int, digits: Int)
  | ordinal(number: Int, unit: Unit?)

// The beginning and the end have the years of the early and late parts, but as limits they're
// points.
pub type Part = beginning | early | mid | late | end | fraction(Portion)

// A term as it was written, which may have left any of these out.
pub data Term {
  is_about: Bool,
  is_doubtful: Bool,
  part: Part?,
  has_leading_ad: Bool,
  month_and_day: MonthAndDay?,
  count: Count?,
  era: Era?,
}

pub data Span { first: Year, last: Year } where first <= last

pub fn read(edit tokens: Tokens) -> Term {
  is_probable = tokens.accept(["probably", "possibly", "perhaps", "?"])
  is_about = tokens.accept(["about", "around", "circa", "ca", "c", "approximately", "approx", "~"])
  _ = tokens.accept(["the"])
  part = read_part(edit tokens)
  has_leading_ad = tokens.accept(["ad"])
  full_date = full_dates.read(edit tokens)
  count: Count? = if full_date is some((number, digits, _)) {
    :year(number, digits)
  } else {
    read_count(edit tokens)
  }

  era: Era? = if has_leading_ad { :ad } else { read_era(edit tokens) }
  is_queried = tokens.accept(["?"])
  Term {
    is_about,
    is_doubtful: is_probable or is_queried,
    part,
    has_leading_ad,
    month_and_day: full_date.map(((_, _, rest)) => rest),
    count,
    era,
  }
}

fn read_part(edit tokens: Tokens) -> Part? {
  part: Part = if tokens.accept(["beginning"]) {
    :beginning
  } else if tokens.accept(["early"]) {
    :early
  } else if tokens.accept(["mid", "middle"]) {
    :mid
  } else if tokens.accept(["late"]) {
    :late
  } else if tokens.accept(["end"]) {
    :end
  } else {
    :fraction(try read_fraction(edit tokens))
  }

  // The hyphen joins words in "mid-18th century", but makes a range in "early-mid 18th century".
  if tokens.peek_ordinal(1) is not none or tokens.peek(1) is some(:number(_, _) | :decade(_, _)) {
    _ = tokens.accept(["-"])
  }

  _ = tokens.accept(["of the", "of", ","])
  part
}

// Reads words such as "second half" or "last quarter".
fn read_fraction(edit tokens: Tokens) -> Portion? {
  (_, pieces) = try [("half", 2), ("third", 3), ("quarter", 4)].first_where(
    ((word, _)) => tokens.is_word(word, 1)
  )
  piece = if tokens.is_word("last") { pieces } else { try tokens.peek_ordinal() }
  if not (1 <= piece <= pieces) { return none }
  tokens.skip(2)
  Portion { from: rounded(100 * (piece - 1), pieces), to: rounded(100 * piece, pieces) }
}

fn read_count(edit tokens: Tokens) -> Count? {
  if tokens.peek_ordinal() is some(number) {
    tokens.skip()
    return :ordinal(number, read_unit(edit tokens))
  }

  count: Count = match try tokens.peek() {
    :number(number, digits) => :year(number, digits)
    :decade(number, digits) => :decade(number, digits)
    :ordinal(_) | :word(_) => return none
  }

  tokens.skip()
  count
}

fn read_unit(edit tokens: Tokens) -> Unit? {
  if tokens.accept(["century", "- century", "centuries", "cent", "c"]) { return :century }
  if tokens.accept(["millennium", "millennia"]) { :millennium } else { none }
}

fn read_era(edit tokens: Tokens) -> Era? {
  if tokens.accept(["bc", "bce"]) { return :bc }
  if tokens.accept(["ad", "ce"]) { :ad } else { none }
}

// Returns the years that the term names, before any margin is added.
pub fn Term.span(self, rules: Conventions) -> Span {
  (low, size) = @numbers(rules)
  is_bc = @era == :bc

  // BC numbers count down, so the early 5th century BC has its highest ones.
  start = if is_bc { -(low + size - 1) } else { low }
  portion = @portion(rules)
  skipped = min(rounded(size * portion.from, 100), size - 1)
  used = max(rounded(size * portion.to, 100), skipped + 1)
  Span { first: year_in_era(start + skipped, is_bc), last: year_in_era(start + used - 1, is_bc) }
}

// Whether the term is a day, a month or a part of a year, and some of that year comes before it.
pub fn Term.starts_within_year(self, rules: Conventions) -> Bool {
  @count is some(:year(_, _))
    and (@portion(rules).from > 0 or (@month_and_day is some(date) and not date.starts_year()))
}

// The same, for the rest of the year after it.
pub fn Term.ends_within_year(self, rules: Conventions) -> Bool {
  @count is some(:year(_, _))
    and (@portion(rules).to < 100 or (@month_and_day is some(date) and not date.ends_year()))
}

// Returns the lowest number that the term's years are written with, and how many numbers there are.
fn Term.numbers(self, rules: Conventions) -> (Int, Int) {
  count = @count else fail Problem.unknown_form
  (:year(number, _) | :decade(number, _) | :ordinal(number, _)) = count
  if number == 0 { fail Problem.year_zero }
  if number > years.max_number { fail out_of_range(@era == :bc) }

  if count is :ordinal(_, given_unit) {
    unit = given_unit else fail Problem.unknown_form
    return ((number - 1) * unit.years + rules.centuries.offset, unit.years)
  }

  // "65" may be short for 1965, and to a librarian "182?" is some year in the 1820s.
  if @era is none and (number < 100 or (number < 1000 and @is_doubtful)) { fail Problem.needs_era }

  if count is :year(_, _) { return (number, 1) }
  if number % 10 != 0 { fail Problem.unknown_form }
  if number % 100 != 0 { return (number, 10) }
  match rules.hundreds {
    :unread => fail Problem.decade_or_century
    :century => (number, 100)
    :decade => (number, 10)
  }
}

fn Term.portion(self, rules: Conventions) -> Portion {
  match @part {
    none => Portion { from: 0, to: 100 }
    some(:beginning | :early) => rules.early
    some(:mid) => rules.mid
    some(:late | :end) => rules.late
    some(:fraction(portion)) => portion
  }
}

// A round first century has the numbers 0 to 99. Since there's no year zero, it has 99 years.
fn year_in_era(number: Int, is_bc: Bool) -> Year {
  written = if number != 0 { number } else if is_bc { -1 } else { 1 }
  years.from_number(written) else fail out_of_range(is_bc)
}

fn out_of_range(is_bc: Bool) -> Problem {
  if is_bc { :too_early } else { :too_late }
}

fn rounded(dividend: Int, divisor: Int) -> Int { (dividend + divisor / 2) / divisor }
