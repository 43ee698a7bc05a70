# Notes

No question about the spec is open. README.md lists the known limits, which are exceptions to the
rules here.

## Rules that must always hold
1. Every dated object counts as exactly one, however vague its date and whichever years are shown.
2. There is no year zero: AD 1 follows 1 BC, and nothing is dated to, or labeled, year 0.
3. No record goes missing: each is dated, undated or listed. A phrase that can't be understood is
   listed and adds nothing to the histogram, though its record's year columns may.
4. The solid core holds only objects that can't be in any other bin. An object is in it if all the
   years that the conventions give it fit the bin, even if it's "before 1900" or "about 1820".
5. A trial gives each object one year that it might really belong to. The same records, in any order,
   give the same picture under the same conventions and seed.
6. A peak is labeled only if it holds in more than half of the trials.
7. A peak's phrases add up to exactly the weight of its bins.
8. The digitized objects are part of the collection, so no bin has more of them than of all objects.
9. An ambiguous BC pair, such as "480-70 BC", is listed, and neither of its meanings is used, unless
   `short_bc` or the curator's own phrase says what it means. It's listed even if the year columns
   date its record. Under `shortened`, it means exactly what its written-out form means.
10. "Before" or "after" a date never leaves out the nearest year that its words allow.
11. A day, or a piece of a year's digits, is never taken for a year.
12. The year columns date a record only if they're named and its phrase gives no date. It then keeps
    that dating under every rival.
13. A rival changes the objects' dates in its own trials. It never changes which objects count, a bar,
    a core, a band, a `peak_percent` or which peaks are labeled.
14. A rival that changes no object's dating makes no peak dependent, and adding a rival never raises
    a rival percent.
15. No setting is silently lost because of how its file's lines end.

## Other rules
Phrases
- Every word has to be understood, so "1750, restored 1920" is listed. Case is ignored.
- Brackets are ignored, except for a round one between two digits. That lists the phrase, unless the
  curator has defined it, with or without its brackets.
- Dates stop at `latest_year`. One whose likeliest years are all later is listed, as "before 2100" is,
  and so is a range whose second date starts later.
- A year below 100 needs AD or BC, and so does a doubtful one below 1000, as in "182?".
- A day that its month never has is listed, as in "31 February 1820" or "1820-04-31". 29 February is
  read in any year, since calendars differ.
- "By", "not before", "or earlier" and "or later" include the whole date that they name. "Before" and
  "after" leave it out, with two exceptions:
  - A day, a month or a part of a year keeps its year if any of that year lies on the open side. So
    "before 1 January 1900", "before early 1900" and "after December 1820" don't keep it, but under
    `early = 10-40`, "before early 1900" does.
  - Any period's middle is kept, and so is its end with "before" and its beginning with "after". "Mid"
    is the middle too, and the beginning and the end have the years of `early` and `late`. No other
    part of a decade or more is kept, as in "before late 18th century".

Pairs of dates
- A number up to 31 that may be a day or a century lists the phrase, under any conventions. It may come
  first, as in "24-25 August 79 AD" and "12-13th century AD", or follow a bare "C". Or it may follow a
  year-month-day date, even with "about", a question mark or the whole phrase's AD, as in "1901-05-03
  to 28 AD". An era of its own makes it a year, as in "AD 14-2nd century AD" and "0044-03-15 BC to 14
  AD". "c. 5 BC" and "3 February 1720/21" are read too.
- A second date with AD in front of it lends no era to a first year or decade below 100, and is never a
  shortened ending. So "50-AD 100" and "50s-AD 100" are listed as "50" and "50s" are, and "100-AD 50"
  runs backward. "50-100 AD" and "AD 50-75" are read, and "AD 100-50" and "100-50 AD" are AD 100–150.
- A full date counts as its year in a BC pair, so "480 to 3 May 70 BC" is ambiguous too.
- A leading "about" widens both ends of a range, and so does a question mark at either end.
- Alternatives are read only if they're in order and leave no gap, so "1820 or 1850" is listed.
- "From" is read only before a range, which a slash is under `slash = range`. "From 1820" and "from
  1820/21" may be open-ended, so they're listed, and so is "from 1805-12" under `year_month = month`.

The curator's phrases
- One has to be the whole date. It's found in brackets too, unless that form has its own definition,
  but other punctuation has to match. One definition can't use another, and a phrase can't be defined
  twice, whatever its case and spacing.
- Under `short_bc = shortened`, a definition of "480/479 BC" also covers "480/79 BC", unless that has
  its own. The number is written out with no commas.

Year columns
- The minus sign is "-". Leading zeros are allowed, but "+1820", "1,820" and "1820.0" aren't years.
- Both options may name the same column.
- With the options, the count of records dated from the columns is given even if it's 0.
- A phrase can be in both of the summary's lists, each time with just that list's lines.
- A phrase that a curator has defined, and that's spelled like "1820 (year columns)", has its own row
  in `peaks`, apart from the records that the columns date.

Bins
- With no `--bin`, the width is the first of 1, 2, 5, 10, 20 and so on that takes at most 70 bins.
- Round bins and centuries next to the change of era are a year short, as AD 1–9 is. Their bars hold
  just their own years.
- `--from` and `--to` are rounded outward to whole bins. Weight outside them is reported as earlier
  or later, and a slope that they cut off isn't a peak.
- Years go up to 9,999,999, margins to 100,000 years, bins to 5,000 and trials to 10,000.

Rivals
- Each rival is laid over the conventions in use, and not over the rivals before it.
- An inherited definition that can't be read under a rival's settings stops the run, unless the rival
  replaces it. A rival's definition can't use an inherited one.
- A rival can't date a record that it lists or calls undated, so both are "kept as usual". "Left out"
  counts the listed and the undated records that it would date.
- The worst rival is the one with the lowest percent after rounding down, and the first of equals.
- The summary gives the whole collection's dependent peaks in order, and then the digitized ones.

Files and output
- A catalog may be separated by commas, semicolons, tabs or bars. The first line suggests which, and
  if that gives no date column, the others are tried. A blank line isn't a record. Two columns with
  the same name stop the run, even if neither is used.
- In a catalog, a conventions file or a rival, a line that ends in a bare CR stops the run. In the last
  two, so does a CR anywhere else, and so does a form feed, a vertical tab, U+0085, U+2028 or U+2029
  that's inside a comment or a setting's value and has an "=" after it on the line.
- Digitized is yes, y, true or 1, and not digitized is no, n, false, 0 or blank. Anything else stops
  the run, and so does a catalog with no dated record.
- In the table, BC years are negative, and `peak_percent` is filled in on a labeled peak's bins.
- The picture lists the 12 commonest phrases that weren't understood, and counts the rest.
- In `peaks` and the picture's list of phrases, "c. 1750" and "C. 1750" are two phrases. One whose
  weight on a summit is too small for nine decimal places has no row.
- A peak whose label has no room keeps its bracket, with the label as a tooltip. Rivals don't change
  which labels find room, and the tooltip names the peak's worst rival.
- A phrase's share of a peak is shown to a tenth of a percent, or as "under 0.1%".
