// Dates that name a month or a day. A histogram of years needs only their year.
import ./tokens { Token, Tokens }

const month_names: List<Text> = [
  "january", "february", "march", "april", "may", "june", "july", "august", "september", "october",
  "november", "december",
]

// Reads "1820-05-03", "3 May 1820", "May 3rd, 1820" or "May 1820", and returns the year's number
// and how many digits it has.
pub fn read(edit words: Tokens) -> (Int, Int)? {
  if words.peek() is some(:number(year, 4)) and has_numeric_month_and_day(words) {
    words.skip(5)
    return (year, 4)
  }

  var ahead = try size_of_day_and_month(words)
  if words.is_word(",", ahead) { ahead += 1 }
  some(:number(year, digits)) = words.peek(ahead) else return none
  words.skip(ahead + 1)
  (year, digits)
}

fn has_numeric_month_and_day(words: Tokens) -> Bool {
  words.is_word("-", 1)
    and words.peek(2) is some(:number(1..=12, 2))
    and words.is_word("-", 3)
    and words.peek(4) is some(:number(1..=31, 2))
}

fn size_of_day_and_month(words: Tokens) -> Size? {
  if is_day(words.peek()) and is_month(words.peek(1)) { return 2 }
  if not is_month(words.peek()) { return none }
  if is_day(words.peek(1)) { 2 } else { 1 }
}

fn is_day(token: Token?) -> Bool { token is some(:number(1..=31, _) | :ordinal(1..=31)) }

fn is_month(token: Token?) -> Bool {
  token is some(:word(word)) and word.size >= 3 and month_names.any(name => name.starts_with(word))
}
