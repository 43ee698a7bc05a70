// Splits a phrase into words and numbers, and steps through them.
import unicode

pub type Token =
  | number(value: Int, digits: Int)
  | decade(value: Int, digits: Int)  // 1820s
  | ordinal(Int)                     // 17th
  | word(Text)                       // in lower case and without dots, or any other one character

const ordinal_words: List<Text> = [
  "first", "second", "third", "fourth", "fifth", "sixth", "seventh", "eighth", "ninth", "tenth",
  "eleventh", "twelfth", "thirteenth", "fourteenth", "fifteenth", "sixteenth", "seventeenth",
  "eighteenth", "nineteenth", "twentieth",
]

const digit = ascii_set("0123456789")
const bracket = ascii_set_where(byte => is_bracket(Char(byte)))
const letter_or_dot = ascii_set("abcdefghijklmnopqrstuvwxyz.")

// Whether some month has this day. The number of any century so far is in the same range.
pub fn may_be_day(number: Int) -> Bool { 1 <= number <= 31 }

pub type Tokens { items: List<Token>, at: Size = 0 }

pub fn Tokens.new(phrase: Str) -> Tokens {
  text = unicode.lower(unicode.trim(phrase))
    .replace("twenty-first", "21st")
    .replace("twenty first", "21st")
    .replace("’", "'")

  // A phrase whose numbers are in doubt is kept as one word, which nothing understands.
  joined = with_whole_numbers(text) else return Tokens { items: [:word(text)] }
  var items = List<Token>(), rest = joined.trim_suffix(".")
  while rest.decode_char(0) is some((first, size)) {
    var used = size
    if first is '0'..='9' {
      (token, number_size) = split_number(rest)
      items.push(token)
      used = number_size
    } else if first is 'a'..='z' {
      used = size_of_word(rest)
      items.push(:word(rest[..used].replace(".", "")))
    } else if not first.is_space() and not is_bracket(first) {
      items.push(:word(plain_mark(first)))
    }

    rest = rest[used..]
  }

  Tokens { items }
}

// Drops the square brackets between two digits, as in "[18]20". Returns none if there's a round
// one, which may mark an alternative, as in "1795(96)".
fn with_whole_numbers(text: Str) -> Text? {
  var joined = "", rest = text
  while rest.find_in(bracket) is some(start) {
    end = rest.skip(start, bracket)
    is_in_number = rest.get(start - 1) is some('0'..='9') and rest.get(end) is some('0'..='9')
    if is_in_number and rest[start..end].bytes.any(mark => mark is '(' | ')') { return none }

    joined.add(if is_in_number { rest[..start] } else { rest[..end] })
    rest = rest[end..]
  }

  joined + rest
}

// "C5" may be the 5th century, so it's kept as one word, and isn't taken for "c. 5".
fn size_of_word(text: Str) -> Int {
  end = text.skip(0, letter_or_dot)
  if text[..end] == "c"
      and split_number(text[end..]) is (:number(number, _), size)
      and may_be_day(number) {
    return end + size
  }

  end
}

// Catalogers put brackets around a date that isn't on the object, which is no less a date for that.
fn is_bracket(mark: Char) -> Bool { mark is '[' | ']' | '(' | ')' }

pub fn without_brackets(phrase: Str) -> Text {
  var plain = ""
  for mark in phrase.chars {
    if not is_bracket(mark) { plain.push_char(mark) }
  }

  plain
}

// Returns the phrase with its last number, if it has one, written out as `digits`. Just the missing
// ones are added, so any brackets stay where they are.
pub fn with_last_number(phrase: Str, digits: Str) -> Text? {
  end = (try phrase.bytes.find_last_where(byte => byte.is_digit())) + 1
  outside = phrase.bytes[..end].find_last_where(byte => byte is not '0'..='9' | '[' | ']') else -1
  start = phrase.skip(outside + 1, bracket)
  missing = try digits.strip_suffix(without_brackets(phrase[start..end]))
  "{phrase[..start]}{missing}{phrase[start..]}"
}

fn plain_mark(mark: Char) -> Text {
  match mark {
    '\u{2010}' | '\u{2011}' => "-"
    '\u{2012}'..='\u{2015}' | '\u{2212}' => "–"
    else => "{mark}"
  }
}

// Returns the number that `text` starts with, and how many bytes it takes up.
fn split_number(text: Str) -> (Token, Int) {
  var end = text.skip(0, digit)
  if end <= 3 {
    while text.get(end) == ',' and text.skip(end + 1, digit) == end + 4 { end += 4 }
  }

  digits = text[..end].replace(",", "")
  value = digits.to_int() else return (:word(digits), end)
  suffix = text[end..]
  if ["st", "nd", "rd", "th"].any(ending => suffix.starts_with(ending)) {
    return (:ordinal(value), end + 2)
  }

  if suffix.starts_with("s") { return (:decade(value, digits.size), end + 1) }
  if suffix.starts_with("'s") { return (:decade(value, digits.size), end + 2) }
  (:number(value, digits.size), end)
}

pub fn Tokens.is_done(self) -> Bool { @at == @items.size }

pub fn Tokens.peek(self, ahead: Size = 0) -> Token? { @items.get(@at + ahead) }

pub fn Tokens.skip(edit self, count: Size = 1) { @at += count }

pub fn Tokens.is_word(self, word: Str, ahead: Size = 0) -> Bool {
  @items.get(@at + ahead) is some(:word(found)) and found == word
}

// Returns 17 for both "17th" and "seventeenth".
pub fn Tokens.peek_ordinal(self, ahead: Size = 0) -> Int? {
  match try @peek(ahead) {
    :ordinal(value) => value
    :word(word) => (try ordinal_words.find(word)) + 1
    :number(_, _) | :decade(_, _) => none
  }
}

// Moves past the first of the choices that comes next, if any does. A choice may be several words.
pub fn Tokens.accept(edit self, choices: [Str]) -> Bool {
  for choice in choices {
    if @size_of_match(choice) is some(size) {
      @skip(size)
      return true
    }
  }

  false
}

fn Tokens.size_of_match(self, choice: Str) -> Size? {
  var size: Size = 0
  for word in choice.words() {
    if not @is_word(word, size) { return none }
    size += 1
  }

  size
}

expect Tokens("Ca.1820’s\u{a0}(?)").items == [:word("ca"), :decade(1820, 4), :word("?")]

expect Tokens("12,000—500B.C.").items
  == [:number(12_000, 5), :word("–"), :number(500, 3), :word("bc")]

expect Tokens("1820,182").items == [:number(1820, 4), :word(","), :number(182, 3)]
expect Tokens("18thC").items == [:ordinal(18), :word("c")]
expect Tokens("99999999999999999999").items == [:word("99999999999999999999")]

expect ["Seventeenth", "twenty-first", "3rd", "3"].map(word => Tokens(word).peek_ordinal())
  == [17, 21, 3, none]

test "a choice of several words is taken whole or not at all" {
  var tokens = Tokens("not before 1900")
  expect not tokens.accept(["not after", "before"])
  expect tokens.accept(["not before"])
  expect tokens.peek() == :number(1900, 4)
}
