// Dates that name a month or a day. A histogram of years needs only their year.
import ./tokens { Token, Tokens }

// Calendars differ on which years are leap years, so any February may have 29 days.
table Month | days: Int {
  january   | 31
  february  | 29
  march     | 31
  april     | 30
  may       | 31
  june      | 30
  july      | 31
  august    | 31
  september | 30
  october   | 31
  november  | 30
  december  | 31
}

// Reads "1820-05-03", "3 May 1820", "May 3rd, 1820" or "May 1820", and returns the year's number
// and how many digits it has.
pub fn read(edit words: Tokens) -> (Int, Int)? {
  if words.peek() is some(:number(year, 4)) and has_numeric_month_and_day(words) {
    words.skip(5)
    return (year, 4)
  }

  var ahead = try size_of_day_and_month(words)
  if words.is_word(",", ahead) { ahead += 1 }
  some(:number(year, digits)) = words.peek(ahead) else return none
  words.skip(ahead + 1)
  (year, digits)
}

fn has_numeric_month_and_day(words: Tokens) -> Bool {
  words.is_word("-", 1)
    and words.peek(2) is some(:number(month, 2))
    and 1 <= month <= 12
    and words.is_word("-", 3)
    and words.peek(4) is some(:number(day, 2))
    and Month.all[month - 1].has(day)
}

fn size_of_day_and_month(words: Tokens) -> Size? {
  if day_of(words.peek()) is some(day) and month_of(words.peek(1)) is some(month) {
    return if month.has(day) { 2 } else { none }
  }

  month = try month_of(words.peek())
  day = day_of(words.peek(1)) else return 1
  if month.has(day) { 2 } else { none }
}

fn Month.has(self, day: Int) -> Bool { 1 <= day <= @days }

// Returns a number that's a day in some month, and so isn't taken for the year.
fn day_of(token: Token?) -> Int? {
  some(:number(day, _) | :ordinal(day)) = token else return none
  if 1 <= day <= 31 { day } else { none }
}

fn month_of(token: Token?) -> Month? {
  some(:word(word)) = token else return none
  Month.all.first_where(month => word.size >= 3 and month.name.starts_with(word))
}
