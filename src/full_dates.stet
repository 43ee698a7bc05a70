// Dates that name a month or a day. A histogram of years needs their year, and whether they
// start or end it.
import ./tokens { Token, Tokens }

// Calendars differ on which years are leap years, so any February may have 29 days.
pub table Month | days: Int {
  january       | 31
  february      | 29
  march         | 31
  april         | 30
  may           | 31
  june          | 30
  july          | 31
  august        | 31
  september     | 30
  october       | 31
  november      | 30
  december      | 31
}

// What a full date gives besides its year, which it follows in "1820-05-03".
pub data MonthAndDay { month: Month, day: Int?, follows_year: Bool = false }

pub fn MonthAndDay.starts_year(self) -> Bool { @month == :january and @day is none | some(1) }

pub fn MonthAndDay.ends_year(self) -> Bool { @month == :december and @day is none | some(31) }

// Reads "1820-05-03", "3 May 1820", "May 3rd, 1820" or "May 1820", and returns the year's number,
// how many digits it has, and the rest of the date.
pub fn read(edit words: Tokens) -> (Int, Int, MonthAndDay)? {
  if words.peek() is some(:number(year, 4)) and numeric_month_and_day(words) is some(rest) {
    words.skip(5)
    return (year, 4, rest)
  }

  rest = try named_month_and_day(words)
  var ahead: Size = if rest.day is none { 1 } else { 2 }
  if words.is_word(",", ahead) { ahead += 1 }
  some(:number(year, digits)) = words.peek(ahead) else return none
  words.skip(ahead + 1)
  (year, digits, rest)
}

fn numeric_month_and_day(words: Tokens) -> MonthAndDay? {
  if words.is_word("-", 1)
      and words.peek(2) is some(:number(month, 2))
      and 1 <= month <= 12
      and words.is_word("-", 3)
      and words.peek(4) is some(:number(day, 2))
      and Month.all[month - 1].has(day) {
    return MonthAndDay { month: Month.all[month - 1], day, follows_year: true }
  }

  none
}

fn named_month_and_day(words: Tokens) -> MonthAndDay? {
  if day_of(words.peek()) is some(day) and month_of(words.peek(1)) is some(month) {
    return if month.has(day) { MonthAndDay { month, day } } else { none }
  }

  month = try month_of(words.peek())
  day = day_of(words.peek(1)) else return MonthAndDay { month, day: none }
  if month.has(day) { MonthAndDay { month, day } } else { none }
}

fn Month.has(self, day: Int) -> Bool { 1 <= day <= @days }

// Returns a number that's a day in some month, and so isn't taken for the year.
fn day_of(token: Token?) -> Int? {
  some(:number(day, _) | :ordinal(day)) = token else return none
  if tokens.may_be_day(day) { day } else { none }
}

fn month_of(token: Token?) -> Month? {
  some(:word(word)) = token else return none
  Month.all.first_where(month => word.size >= 3 and month.name.starts_with(word))
}
