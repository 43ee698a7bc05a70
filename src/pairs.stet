// Two terms that are joined, as in "1820-25" or "late 17th or early 18th century".
import ./conventions { Conventions }
import ./full_dates { MonthAndDay }
import ./terms { Problem, Span, Term }
import ./tokens { Tokens }
import ./years

pub type Link = hyphen | range | slash | alternative

// A pair as it was written. One that starts with "between from" is still a pair, though it's never
// dated, since the curator may have defined its written-out form.
pub data Pair { has_between: Bool, has_from: Bool, left: Term, link: Link, right: Term }

pub fn read_link(edit words: Tokens, is_after_between: Bool) -> Link? {
  if is_after_between and words.accept(["and"]) { return :range }
  if words.accept(["- to -", "to", "–"]) { return :range }
  if words.accept(["-"]) { return :hyphen }
  if words.accept(["/"]) { return :slash }
  if words.accept(["or"]) { :alternative } else { none }
}

// Whether the terms are alternatives, and not the ends of a range.
fn Link.is_choice(self, rules: Conventions) -> Bool {
  self == :alternative or (self == :slash and rules.slash == :alternative)
}

// Whether the second date of a BC pair may be short for `full`, as in "480-70 BC" for 470. That's a
// smaller number than the first, which starts as the first does and ends with the second.
pub spec fn may_be_short_for(left: Term, right: Term, full: Int) -> Bool {
  some(:year(start, start_digits) | :decade(start, start_digits)) = left.count else return false
  some(:year(ending, digits) | :decade(ending, digits)) = right.count else return false
  left.era is none
    and right.era == :bc
    and start_digits >= 3
    and 0 <= full < start
    and ((digits == 1 and full / 10 == start / 10 and full % 10 == ending)
      or (digits == 2 and full / 100 == start / 100 and full % 100 == ending))
}

// The words don't go together, whatever the dates are.
spec fn is_badly_joined(pair: Pair, rules: Conventions) -> Bool {
  pair.has_from
    and (pair.has_between
      or pair.link == :alternative
      or (pair.link == :slash and rules.slash == :alternative))
}

// Returns the years that the two terms cover together. This is where a pair is refused. It may have
// several faults, and the curator is told of the first, so the order of these checks decides the
// reason: "from 1901-05-03/28" is listed for its 28, and "from 480/79 BC" for its "from".
pub fn Pair.span(self, rules: Conventions) -> Span {
  // A BC pair that has two meanings is given neither, unless a convention chooses. No other pair is
  // listed for that reason.
  spec is_ambiguous = rules.short_bc == :unread
    and any full: Int { may_be_short_for(@left, @right, full) }
  claim if is_ambiguous { fails }
  claim (fails Problem.short_or_full) == (is_ambiguous and not is_badly_joined(self, rules))

  if @has_between and @has_from { fail Problem.unknown_form }
  if may_end_in_day(@left, @right) { fail Problem.may_be_day }

  // Like "from 1820", "from 1820/21" may be open-ended.
  if @has_from and @link.is_choice(rules) { fail Problem.unknown_form }

  left = @left
  var right = @right
  if @written_out_bc() is some(count) {
    match rules.short_bc {
      :unread => fail Problem.short_or_full
      :shortened => right.count = count
      :full => {}
    }
  }

  if looks_like_month(left, @link, right) {
    match rules.year_month {
      :unread => fail Problem.month_or_range
      :month if @has_from => fail Problem.unknown_form  // "From 1805-12" may be open-ended too.
      :month => return left.span(rules)
      :range => {}
    }
  }

  if may_start_in_bc(left, right) { fail Problem.needs_era }
  if may_start_with_day_or_century(left, right) { fail Problem.may_not_be_year }

  (full_left, full_right) = completed(left, right)
  start = full_left.span(rules)
  end = full_right.span(rules)
  if max(start.first, end.first) > rules.latest_year { fail Problem.too_late }
  if start.first > end.last { fail Problem.backward }

  if not @link.is_choice(rules) { return Span { first: start.first, last: end.last } }

  // Nothing says that the years between two alternatives are possible.
  if end.first > start.last + 1 { fail Problem.separate_dates }
  Span { first: min(start.first, end.first), last: max(start.last, end.last) }
}

// Returns what the second date stands for if it's shortened, for a BC pair in which it may be.
pub fn Pair.written_out_bc(self) -> terms.Count? {
  claim if result is some(:year(full, _) | :decade(full, _)) {
    may_be_short_for(@left, @right, full)
  }

  if @left.era is not none or @right.era != :bc { return none }

  // BC numbers count down, so a later year has a smaller one.
  splice = try splice_ending(@left, @right)
  if splice.number < splice.start { splice.count } else { none }
}

// For "1820-25", `start` is 1820, `number` is 1825, and `count` is that as a year.
data Splice { start: Int, number: Int, count: terms.Count }

// Puts the second date's one or two digits in place of the first's last ones. Returns none if they
// can't be a shortened ending, or make a number that's too large to hold.
fn splice_ending(left: Term, right: Term) -> Splice? {
  some(:year(start, start_digits) | :decade(start, start_digits)) = left.count else return none
  some(:year(ending, digits) | :decade(ending, digits)) = right.count else return none
  if digits is not 1 | 2 or start_digits < 3 or ending < 0 { return none }

  number = try (start - start % 10.pow(digits)).checked_add(ending)
  count: terms.Count = if right.count is some(:year(_, _)) {
    :year(number, start_digits)
  } else {
    :decade(number, start_digits)
  }

  Splice { start, number, count }
}

// "1805-12" is a range to a cataloger, and December 1805 to a database.
fn looks_like_month(left: Term, link: Link, right: Term) -> Bool {
  link == :hyphen
    and left is Term { is_about: false, part: none, count: some(:year(_, 4)), era: none, .. }
    and right is Term { is_about: false, part: none, count: some(:year(1..=12, 2)), era: none, .. }
}

// The second number of "1901-05-03 to 28" may be a day. It's taken for a year only if it has an era
// of its own, or is BC. The AD of "1901-05-03 to 28 AD" is the whole phrase's. A 0 is no day, but
// it's no year either, so it gets the same reason. As a shortened ending, it would be called
// backward.
fn may_end_in_day(left: Term, right: Term) -> Bool {
  has_own_era = right.has_leading_ad or (left.era is not none and right.era is not none)
  left.month_and_day is some(MonthAndDay { follows_year: true, .. })
    and right is Term { part: none, month_and_day: none, count: some(:year(number, _)), .. }
    and (tokens.may_be_day(number) or number == 0)
    and not has_own_era
    and right.era != :bc
}

// An AD in front of the second date says nothing about the start of "50-AD 100" or "50s-AD 100".
fn may_start_in_bc(left: Term, right: Term) -> Bool {
  left is Term { count: some(:year(1..=99, _) | :decade(1..=99, _)), era: none, .. }
    and right is Term { has_leading_ad: true, count: some(_), .. }
}

// The first number of "12-13th century AD" or of "24-25 August 79 AD" isn't a year. It's sure to be
// one only if each term has an era of its own.
fn may_start_with_day_or_century(left: Term, right: Term) -> Bool {
  left is Term { month_and_day: none, count: some(:year(number, _)), .. }
    and tokens.may_be_day(number)
    and (left.era is none or right.era is none)
    and (right.month_and_day is not none
      or right.count is some(:ordinal(_, _))
      or right.part is some(:fraction(_)))
}

// Fills in what each term leaves to the other.
fn completed(left: Term, right: Term) -> (Term, Term) {
  // The second date of "50 BC-30" may be in either era.
  if left.era == :bc and right.era is none { fail Problem.needs_era }

  era = left.era else right.era
  (
    Term { ..left, count: completed_left_count(left, right), era },
    Term {
      ..right,
      count: if era == :bc { right.count } else { completed_right_count(left, right) },
      era: right.era else era,
    },
  )
}

// The first term of "17th-18th century" or of "mid to late 1820s" ends as the second does.
fn completed_left_count(left: Term, right: Term) -> terms.Count? {
  if left.count is none and left.part is not none and right.part is not none { return right.count }

  // In "first-second quarter of the 18th century", "first" isn't a century.
  may_be_fraction = right.part is some(:fraction(_)) and left.part is not some(:fraction(_))
  if left.count is some(:ordinal(number, none)) and right.count is some(:ordinal(_, unit)) {
    if not may_be_fraction { return :ordinal(number, unit) }
  }

  left.count
}

// The second term of "1820-25" or of "1820s-30s" starts with the digits of the first.
fn completed_right_count(left: Term, right: Term) -> terms.Count? {
  // Nobody shortens 150 to "AD 50", and it's for `short_bc` to say whether a BC date is shortened.
  if right.has_leading_ad or right.era == :bc { return right.count }

  splice = splice_ending(left, right) else return right.count

  // A first date that's off the timeline is listed as too late, and not as backward.
  if splice.start > years.max_number { return right.count }
  if splice.number <= splice.start { fail Problem.backward }
  splice.count
}
