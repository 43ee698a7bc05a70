import time
import ./phrase_samples { months, said }
import ./phrases { Reading }
import ./samples { usual }

test "a full date stands for its year" {
  expect said(each("1820-05-03", "3 May 1820", "May 3rd, 1820", "Sept. 1820")) == "1820"
  expect said("15 March 44 BC") == "44 BC"
  expect said("December 1820 - 2 January 1821") == "1820–1821"
  expect phrases.read(each("1820-13-01", "32 May 1820", "3 May", "3 May 20"), usual) is :unread(_)
}

test "a day that its month never has is listed" {
  phrase = each("31 February 1820", "30 Feb 1820", "1820-04-31", "September 31st, 1820")
  expect said(phrase) == "not understood: not a known way to write a date"
  expect ["29 February 1821", "1900-02-29", "30 April 1820", "1820-12-31"].map(day => said(day))
    == ["1821", "1900", "1820", "1820"]

  // Nor is such a day taken for the year.
  expect phrases.read(each("February 30 BC", "April 31 AD"), usual) == :unread(:unknown_form)
}

test "a full date is read just if a leap year has that day" {
  form = each("day month 1821", "monthday, 1821", "dayth mon. 1821", "1821-mm-dd")
  (start, end) = each(("", ""), ("before ", ""), ("1810 to ", ""), ("", " to 1830"))
  for at, month in months {
    for day in 0..=32 {
      written = form
        .replace("day", " {day}")
        .replace("mm-dd", "{(at + 1).zero_pad(2)}-{day.zero_pad(2)}")
        .replace("month", month)
        .replace("mon.", "{month[..3]}.")
      is_real = time.Date.of(2000, at + 1, day) is not none
      meant = if start == "before " and (at, day) != (0, 1) { "by " } else { start }
      expected: Reading = if is_real {
        phrases.read(meant + "1821" + end, usual)
      } else {
        :unread(:unknown_form)
      }

      expect (written, phrases.read(start + written + end, usual)) == (written, expected)
    }
  }
}
