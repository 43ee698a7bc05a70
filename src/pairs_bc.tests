// BC pairs whose second date may be shortened, such as "480-70 BC".
import ./conventions { Conventions }
import ./phrase_samples { plain_joins, said }
import ./phrases { Reading, read }
import ./samples { usual }

test "a BC pair whose second date could be shortened or in full is listed" {
  phrase = each(
    "480-70 BC",
    "332-30 BC",
    "c. 450 to 25 BC",
    "480/79 BC",
    "480s-70s BC",
    "1250-25 BC",
    "485-3 BC",
    "480-00 BC",
    "between 480 and 70 BCE",
  )
  expect said(phrase) == "not understood: the second date could be shortened or in full"
}

test "short_bc = shortened writes out the second date" {
  (phrase, years_read) = each(
    ("480-70 BC", "480–470 BC"),
    ("c. 480-70 BC", "505–445 BC, likeliest 480–470 BC"),
    ("480/79 BC", "480–479 BC"),
    ("480s-70s BC", "489–470 BC"),
    ("1250-25 BC", "1250–1225 BC"),
    ("485-3 BC", "485–483 BC"),
    ("480-00 BC", "480–400 BC"),
    ("480s-00s BC", "not understood: could be a decade or a century"),
  )
  expect said(phrase, Conventions { ..usual, short_bc: :shortened }) == years_read
}

test "short_bc = full takes the second date as it stands" {
  rules = Conventions { ..usual, short_bc: :full }
  expect said("480-70 BC", rules) == "480–70 BC"
  expect said("480/79 BC", rules) == "not understood: gives two separate dates"
}

test "a BC pair that isn't ambiguous is read in full, under every convention" {
  (phrase, years_read) = each(
    ("323-31 BC", "323–31 BC"),
    ("150-50 BC", "150–50 BC"),
    ("75-3 BC", "75–3 BC"),
    ("480 BC-70 BC", "480–70 BC"),
    ("480-470 BC", "480–470 BC"),
    ("1250-225 BC", "1250–225 BC"),
  )
  expect said(phrase, Conventions { ..usual, short_bc: each(conventions.ShortBc.all) })
    == years_read
}

type BcStart = Int where 1 <= it <= 2999

// Ways to write the numbers A and B as dates. A0 is A with a zero added, so that it can be a
// decade.
const bc_dates: List<(Text, Text)> = [
  ("A", "B"),
  ("c. A", "B"),
  ("perhaps A", "B"),
  ("A0s", "Bs"),
  ("late A0s", "early Bs"),
  ("A", "Bs"),
  ("A0s", "B"),
]

const bc_pairs: List<Text> = plain_joins.flat_map(join => bc_dates.map(((a, b)) => join.of(a, b)))

test "a BC pair is read as short_bc says, by a model that splices its digits" (
  start: BcStart,
  ending: u8,
  generated: Conventions,
) {
  rules = Conventions {
    ..generated,
    latest_year: 2027,
    named: Map(),
    short_bc: each(conventions.ShortBc.all),
  }

  for form in bc_pairs {
    first = if form.contains("A0") { "{start}0" } else { "{start}" }
    shape = form.replace("A0", "A")
    for second in [
      "{ending % 10}",
      "{ending % 10}0",
      (ending % 100).zero_pad(2),
      first.last_bytes(2),
      "{ending}",
    ] {
      spliced = "{first.first_bytes(max(first.size - second.size, 0))}{second}"
      is_ambiguous = first.size >= 3 and second.size <= 2 and spliced < first
      meant = if is_ambiguous and rules.short_bc == :shortened { spliced } else { copy second }

      // An era of its own on the first date leaves nothing for the convention to say.
      explicit = shape.replace("B", meant).replace("As", "{first}s BC").replace("A", "{first} BC")
      expected: Reading = if is_ambiguous and rules.short_bc == :unread {
        :unread(:short_or_full)
      } else {
        read("{explicit} BC", Conventions { ..rules, short_bc: :unread })
      }

      expect read(shape.replace("B", second).replace("A", first) + " BC", rules) == expected
    }
  }
}
