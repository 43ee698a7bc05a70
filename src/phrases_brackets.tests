// Brackets around a phrase, around its words and between its digits.
import ./conventions { Conventions }
import ./dating { Dating }
import ./phrase_samples { said, understood }
import ./phrases { read }
import ./samples { usual }

test "case and brackets are ignored" {
  phrase = each(understood)
  expect read(each(phrase.upper_ascii(), "[{phrase}]", "({phrase})"), usual) == read(phrase, usual)
}

test "case and brackets are ignored, whatever the curator has defined" (
  meaning: Dating?,
  generated: Conventions,
) {
  phrase = each(understood + ["Ming", "Art Déco"])
  definition = conventions.Definition { wording: "", dating: meaning }
  rules = Conventions {
    ..generated,
    named: Map.of_pairs([(conventions.phrase_key(phrase), definition)]),
  }

  each_word = phrase.words().map(word => "[{word}]").join(" ")
  for written in [phrase.upper_ascii(), "[{phrase}]", "( {phrase} )", each_word] {
    expect read(written, rules) == read(phrase, rules)
  }
}

test "digits with only square brackets between them are one number" {
  expect ["Dec. [1]795", "[18]20", "1820-[18]25", "182[5?]", "18[2]0s"].map(phrase => said(phrase))
    == ["1795", "1820", "1820–1825", "1820–1830, likeliest 1825", "1820–1829"]
  expect said("Dec. 3 [1795]") == "1795"
  expect said("[1820]-[1825]") == "1820–1825"
}

test "a round bracket between two digits may mark an alternative, so the phrase is listed" {
  expect said(each("Dec. (1)795", "48(7) BC", "1795(96)"))
    == "not understood: not a known way to write a date"
  expect said("1820(?)") == "1815–1825, likeliest 1820"
}

test "a bracket between any two digits changes nothing if it's square, and lists the phrase if not" (
  generated: Conventions,
) {
  rules = Conventions { ..generated, latest_year: 2027, named: Map() }
  for phrase in understood + [
    "Dec. 1795",
    "25 December 1900 or later",
    "May 12, 1820",
    "1901-05-03 to 28",
    "12,000-11,500 BC",
    "480s-70s BC",
    "C15 BC",
    "after 1820s",
  ] {
    for at in 1..phrase.size {
      if not (phrase[at - 1].is_digit() and phrase[at].is_digit()) { continue }

      (start, end) = (phrase[..at], phrase[at..])
      for written in ["[{start}]{end}", "{start}[{end}]", "[{start}][{end}]", "({start}[]{end})"] {
        expect (written, read(written, rules)) == (written, read(phrase, rules))
      }

      for brackets in ["(", ")", ")(", "](", ")[", "[(["] {
        written = "{start}{brackets}{end}"
        expect (written, read(written, rules)) == (written, :unread(:unknown_form))
      }
    }
  }
}
