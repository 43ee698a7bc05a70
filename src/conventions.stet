// What the curator has decided that vague words mean.
import unicode
import ./dating { Dating, Margin }
import ./years { Year }

// Whether the 18th century is 1700 to 1799, or 1701 to 1800. Bins have the same choice.
pub table Start | offset: Int {
  round         | 0
  strict        | 1
}

// Whether the years of a margin get less likely toward its far end.
pub type Shape = tapered | even

// What "1800s" means.
pub type Hundreds = unread | century | decade

// What "1805-12" means.
pub type YearMonth = unread | range | month

// Whether "480-70 BC" ends in 470 BC, or in 70 BC.
pub type ShortBc = unread | shortened | full

// Whether "1820/30" is one year or the other, or all the years from one to the other.
pub type Slash = alternative | range

// A stretch of a century or a decade, in percent of its length.
pub data Portion { from: Int, to: Int } where 0 <= from < to <= 100

// How many years an open-ended date covers.
pub type Reach = Margin where it >= 1

// What one of the curator's own phrases stands for. It has no dating if it means undated.
pub data Definition { wording: Text, dating: Dating? }

pub data Conventions {
  latest_year: Year,
  about: Margin = 10,
  about_bc: Margin = 25,
  doubtful: Margin = 5,
  before: Reach = 50,
  after: Reach = 50,
  margins: Shape = :tapered,
  early: Portion = Portion { from: 0, to: 33 },
  mid: Portion = Portion { from: 33, to: 67 },
  late: Portion = Portion { from: 67, to: 100 },
  centuries: Start = :round,
  bins: Start = :round,
  hundreds: Hundreds = :unread,
  year_month: YearMonth = :unread,
  short_bc: ShortBc = :unread,
  slash: Slash = :alternative,
  named: Map<Text, Definition> = Map(),  // by `phrase_key`
}

// The curator's phrases match whatever their case and spacing.
pub fn phrase_key(phrase: Str) -> Text {
  unicode.words(unicode.nfc(unicode.lower(phrase))).join(" ")
}
