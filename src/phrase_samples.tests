// What the tests of phrases share: a way to ask how one is read, and the pieces to build them from.
import ./conventions { Conventions }
import ./dating { Dating }
import ./phrases
import ./samples { usual }

pub fn said(phrase: Str, rules: Conventions = usual) -> Text {
  phrases.read(phrase, rules).describe()
}

// Fails with the reason if the phrase is listed.
pub fn date(phrase: Str, rules: Conventions) -> Dating {
  match phrases.read(phrase, rules) {
    :dated(found) => found
    :unread(problem) => fail problem
    :undated => panic("{phrase} is undated")
  }
}

// One of each form of phrase.
pub const understood: List<Text> = [
  "1820",
  "c. 450 BC",
  "1820 ?",
  "3 May 1820",
  "late 17th century",
  "second half of the 2nd century",
  "before 1900",
  "not before 1900",
  "1900 or later",
  "between 1820 and 1825",
  "from 1820 to 1825",
  "1820 - 25",
  "1820 or 1821",
  "no date",
]

pub const months: List<Text> = [
  "January", "February", "March", "April", "May", "June", "July", "August", "September", "October",
  "November", "December",
]

pub type Nth = Int where 1 <= it <= 21

// A year, a decade, a century or a millennium, or a part of one.
pub data Period { nth: Nth, length: Length, is_late: Bool, is_bc: Bool }

pub type Length = year | decade | century | millennium

pub fn Period.words(self) -> Text {
  count = match @length {
    :year => "{@nth * 95}"
    :decade => "{@nth * 90}s"
    :century => "{@nth}th century"
    :millennium => "{@nth}th millennium"
  }

  "{if @is_late { "late " } else { "" }}{count} {if @is_bc { "BC" } else { "AD" }}"
}

pub const links: List<Text> = ["-", " - ", " – ", " to ", "-to-", "/", " / ", " or "]

// The words that come before two dates, and those between them.
pub data Join { lead: Text, link: Text }

pub fn Join.of(self, first: Str, second: Str) -> Text { "{@lead}{first}{@link}{second}" }

// Every way to join two dates.
pub const joins: List<Join> = [Join { lead: "between ", link: " and " }]
  + links.flat_map(link => [Join { lead: "", link }, Join { lead: "from ", link }])

// These leave out "from" before alternatives, which is a reason of its own to list a phrase.
pub const plain_joins: List<Join> =
  joins.filter(join => join.lead != "from " or join.link.trim() is not "/" | "or")
