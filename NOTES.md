# Notes

## Rules that must always hold
1. Every dated object counts as exactly one, however vague its date and whichever years are shown.
2. There is no year zero: AD 1 follows 1 BC, and nothing is dated to, or labeled, year 0.
3. A phrase that can't be understood is listed, and adds nothing to the histogram, though its record's
   year columns may. No record goes missing: each is dated, undated or listed.
4. The solid core holds only objects that can't be in any other bin. An object is in it if all the
   years that the conventions give it fit the bin, even if it's "before 1900" or "about 1820".
5. A trial gives each object one year that it might really belong to, and the same records,
   conventions and seed give the same picture.
6. A peak is labeled only if it persists in more than half of the trials. "Most" is 75% by default.
7. The digitized objects are part of the collection, so no bin has more of them than of all objects.
8. Unless a convention or the curator's own phrase says what it means, an ambiguous BC pair, such as
   "480-70 BC", is listed, and neither of its meanings is used. The year columns can still date its
   record, and the pair is listed even then. README.md says which pairs those are.
9. Under `short_bc = shortened`, such a pair means exactly what its written-out form means.
10. Rivals never change a bar, core, band or `peak_percent`, or which peaks are labeled.
11. A rival changes the objects' dates, never which objects count.
12. A rival that changes no object's dating makes no peak dependent, and adding a rival never raises
    a rival percent.
13. A peak's phrases add up to exactly the weight of its bins.
14. A record whose phrase is dated keeps that dating, whatever its year columns say.
15. Without `--begin-column` and `--end-column`, no year column has any effect.
16. A record that's dated from the year columns keeps that dating under every rival.
17. "Before" or "after" a date never leaves out the nearest year that its words allow.
18. A day, or a piece of a year's digits, is never taken for a year.
19. No setting is silently lost because of how its file's lines end.

## Other rules
Phrases
- The default conventions, which README.md gives, are the ones that the owner has settled on.
- Every word has to be understood, so "1750, restored 1920" is listed. Case is ignored.
- Digits with only square brackets between them are one number, as in "[18]20". A round bracket between
  two digits lists the phrase, unless the curator has defined it, with or without its brackets. Other
  brackets are ignored.
- Dates stop at `latest_year`. One whose likeliest years are all later is listed, as "before 2100" is,
  and so is a range whose second date starts later. It's the current year unless the conventions
  give it, so give it if a picture has to come out the same next year.
- A year below 100 needs AD or BC, and so does a doubtful one below 1000, as in "182?".
- A first year or decade below 100 doesn't take its era from a second date with AD in front, however
  they're joined, so "50-AD 100" and "50s-AD 100" are listed as "50" and "50s" are. "50-100 AD" and
  "AD 50-75" are read.
- A number up to 31 that may be a century or a day isn't taken for a year, so "12-13th century AD",
  "24-25 August 79 AD" and "C5 BC" are listed. "AD 14-2nd century AD" and "c. 5 BC" are read.
- After a date that's written year-month-day, a bare number up to 31 is listed, under any conventions.
  So is one with "about", a question mark or the whole phrase's AD, as in "1901-05-03 to 28 AD".
  "1901-05-03 to 32", "3 February 1720/21" and "0044-03-15 BC to 14 AD" are read.
- A day that its month never has is listed, as in "31 February 1820" or "1820-04-31". 29 February is
  read in any year, since calendars differ.
- "Before 1900" and "after 1900" leave out 1900. "By", "not before", "or earlier" and "or later"
  include it. They include the whole of a longer period, and reach on from its end, so "18th century
  or later" is 1700–1848.
- "Before" or "after" a day, a month or a part of a year leaves out that year only if none of it lies
  on that side, as in "before 1 January 1900", "before early 1900" and "after December 1820". The
  conventions say where a part lies, so under `early = 10-40`, "before early 1900" includes 1900.
- "Before" any period's end or middle reads as "by" does, and "after" its beginning or middle as "not
  before" does. "Mid" is the middle too, and the beginning and the end have the years of `early` and
  `late`. Any other part of a decade or more is left out, as in "before late 18th century".
- The end of a range may be shortened, as in "1820-25".
- A full date counts as its year in a BC pair, so "480 to 3 May 70 BC" is ambiguous too.
- A second date with AD in front of it is never a shortened ending, so "100-AD 50" and "AD 100-AD 50"
  run backward, and are listed. "AD 100-50" and "100-50 AD" are AD 100–150.
- A leading "about" widens both ends of a range, and so does a question mark at either end.
- Alternatives are read only if they're in order and leave no gap, so "1820 or 1850" is listed.
- "From" is read only before a range, which a slash is under `slash = range`. "From 1820" and "from
  1820/21" may be open-ended, so they're listed, and so is "from 1805-12" under `year_month = month`.
- A curator's phrase has to be the whole date, and wins over the usual reading. It's found in
  brackets too, unless that form has its own definition, but other punctuation has to match. One
  definition can't use another, and a phrase can't be defined twice, whatever its case and spacing.
- Under `short_bc = shortened`, a definition of "480/479 BC" also covers "480/79 BC", unless that has
  its own. The number is written out with no commas.

Year columns
- The minus sign is "-". Leading zeros are allowed, but "+1820", "1,820" and "1820.0" aren't years.
- Both options may name the same column.
- With the options, the count of records dated from the columns is given even if it's 0.
- A phrase can be in both of the summary's lists, each time with just that list's lines.
- A phrase that a curator has defined, and that's spelled like "1820 (year columns)", has its own row
  in `peaks`, apart from the records that the columns date.

Bins
- With no `--bin`, the width is the first of 1, 2, 5, 10, 20 and so on that takes at most 70 bins.
- No bin crosses the change of era. Round bins and centuries next to it are a year short, as in AD 1–9.
  Their bars hold just their own years, but peaks are judged as if they were whole.
- `--from` and `--to` are rounded outward to whole bins. Weight outside them is reported as earlier
  or later, and a slope that they cut off isn't a peak.
- Peaks are judged from the years shown, so that one can zoom in on a quiet period. Just when some
  weight is earlier or later than the bins, the summary's last line and a line under the picture's
  legend say that a peak at an edge may be missed.
- Years go up to 9,999,999, margins to 100,000 years, bins to 5,000 and trials to 10,000. The last
  two together take about 800 MB.

Rivals
- Each rival is laid over the conventions in use, and not over the rivals before it.
- An inherited definition that can't be read under a rival's settings stops the run, unless the rival
  replaces it. A rival's definition can't use an inherited one.
- A rival can't date a record that it lists or calls undated, so both are "kept as usual". "Left out"
  counts the listed and the undated records that it would date.
- A valley outside the bins has the objects in as many years beyond the edge as a whole bin has.
- The worst rival is the one with the lowest percent after rounding down, and the first of equals.
- The summary gives the whole collection's dependent peaks in order, and then the digitized ones.

Files and output
- A catalog may be separated by commas, semicolons, tabs or bars. The first line suggests which, and
  if that gives no date column, the others are tried. A blank line isn't a record. Two columns with
  the same name stop the run, even if neither is used.
- The lines of a conventions file or a rival end in LF or CR LF. A CR with no LF after it stops the
  run, wherever it is, as in a catalog. So does a form feed, a vertical tab, U+0085, U+2028 or U+2029
  that's inside a comment or a setting's value and has an "=" after it on the line.
- Digitized is yes, y, true or 1, and not digitized is no, n, false, 0 or blank. Anything else stops
  the run, and so does a catalog with no dated record.
- In the table, BC years are negative, and `peak_percent` is filled in on a labeled peak's bins.
- Trials date each object independently. Their result doesn't depend on the order of the records.
- The picture lists the 12 commonest phrases that weren't understood, and counts the rest.
- In `peaks` and the picture's list of phrases, "c. 1750" and "C. 1750" are two phrases. One whose
  weight on a summit is too small for nine decimal places has no row.
- A peak whose label has no room keeps its bracket, with the label as a tooltip. Rivals don't change
  which labels find room, and the tooltip names the peak's worst rival.
- A phrase's share of a peak is shown to a tenth of a percent, or as "under 0.1%".
- `--out` never overwrites the conventions file, a rival or the catalog, even one that's given as
  `- < FILE`. It can't tell where a pipe's text came from.
