# Histogram of Uncertain Dates

`datehist` shows when the objects in a collection were made, even though their records say only
"about 1820", "late seventeenth century" or "before 1900". It spreads each object over the years
that it might belong to, and draws the histogram. It then dates every object at random 1,000 times,
and labels only the peaks that persist in those trials.

## A first picture

From the top of a fresh checkout, build the program and draw the sample collection, which is made
up:

    stet build -o tmp/datehist
    tmp/datehist draw examples/collection.csv --out tmp/collection.svg

It prints this summary on standard error:

    839 records: 811 dated, 11 undated, 17 not understood
    not understood: "Victorian": not a known way to write a date (lines 51, 87, 429, 487, 623, 754)
    not understood: "Qing dynasty": not a known way to write a date (lines 184, 229, 393, 473)
    not understood: "1800s": could be a decade or a century (lines 146, 342, 771)
    not understood: "1750, restored 1920": not a known way to write a date (line 67)
    not understood: "1760 or 1820": gives two separate dates (line 242)
    not understood: "1805-12": could be a month or a range of years (line 407)
    not understood: "1890-1870": doesn't run from earlier to later (line 177)
    whole collection: 4 of 4 peaks persist: 1660–1679 (95% of trials), 1760–1769 (86% of trials), 1870–1899 (100% of trials), 1920–1929 (99% of trials)
    digitized: 3 of 3 peaks persist: 1660–1679 (86% of trials), 1760–1779 (100% of trials), 1880–1899 (100% of trials)

The 811 dated records are in the histogram. A phrase that isn't understood is never guessed at. It's
*listed*, with its reason and its lines, and by itself it adds nothing to the histogram. The last
two lines name the peaks.

Open tmp/collection.svg in a browser. Its first panel is the whole collection, in bins of ten years.
- **The whole bar** is the number of objects to expect in the bin. Each object weighs one in all, so
  one from "1765-1774" gives half to each of two bins. The bar of the 1760s is 75.4 high.
- **The dark core** counts the objects that can't be in any other bin. The 1760s have 34.
- **The hatched band** covers the middle 90% of the trials. For the 1760s it runs from 68 to 84.
- **A bracket** marks a peak that persists. The one over the 1760s held in 86% of the trials.

The second panel shows the digitized objects in the same way. Its blue line is the whole collection,
scaled to the same total, so a bar below the line is a period that has been digitized less than
average. The third panel gives the share of each bin that's digitized. Below that are the phrases that
make each peak, examples of how dates were read, and the phrases that weren't understood.

## Using your own catalog

A catalog is UTF-8 CSV with a `date` column and, if you want the comparison, a `digitized` column of
yes or no. Besides `draw`, there is `table` for the picture's numbers as CSV, `peaks` for the
phrases that make each peak, and `read` to see how a phrase is understood.

    tmp/datehist table examples/collection.csv --bin 25 --from 1600 --to 1949
    tmp/datehist peaks examples/collection.csv
    tmp/datehist read "about 1820" "late 5th century BC" "1800s"

`draw --help` lists the options, which `table` and `peaks` share. `--out` refuses to overwrite the
catalog, even one that's given as `- < FILE`, or any conventions file. It can't protect an input
that comes through a pipe, as in `cat FILE | datehist`.

A listed phrase isn't a failure. The exit code is 1 for a mistake in a file, 2 for a bad option or a
file that can't be read, and 3 for lost output.

## Phrases and conventions

| Phrase | Unless you change it |
|-|-|
| 1820, [18]20, 3 May 1820, 1820-05-03, 44 BC, AD 79 | that year |
| 1820s, 17th century, 3rd millennium BC | 1820–1829, 1600–1699, 2999–2000 BC |
| early, mid, late 17th century | 1600–1632, 1633–1666, 1667–1699. Halves, thirds and quarters work too |
| about 1820, c. 450 BC, 1820? | 10, 25 and 5 years on each side, less likely with distance |
| before 1900, after 1900 | the 50 years on that side, less likely with distance |
| by 1900, 18th century or later | all those years, and 49 more on the open side, less likely with distance |
| before 25 December 1900, after May 1820 | as "by 1900" and "not before 1820", since some of the year is on that side |
| before the end or middle of the 18th century | as "by" that part, so 1718–1799 for the end |
| after the beginning or middle of the 18th century | as "not before" that part, so 1700–1781 for the beginning |
| 1820–25, 5th–4th century BC, 1820 or 1821 | evenly from the first to the last |
| n.d., undated, unknown, or nothing | undated |
| 12-13th century AD, C5 BC | listed, since the first number may be a year or a century |
| 1901-05-03 to 28, 1912-05-12/13 | listed, since the second number may be a year or a day |
| 1795(96), 48(7) BC | listed, since the round brackets may mark an alternative |
| 1800s, 1805-12, 1820/30, 480-70 BC | ambiguous, so listed until a convention says what they mean |

To change the conventions, print them and edit the file, which explains each one. You can add
phrases of your own there too, and they win over the usual reading.

    tmp/datehist conventions > tmp/ours.txt
    echo '"Victorian" = 1837-1901' >> tmp/ours.txt
    tmp/datehist draw examples/collection.csv --conventions tmp/ours.txt --out tmp/collection.svg

Save the file with LF or CR LF at the ends of its lines. No date goes past `latest_year`, which is
the current year unless the file gives it, so give it if a picture has to come out the same next
year.

A pair of BC years or decades, however they're joined, is ambiguous if the first has three or more
digits and no era of its own, the second has one or two, and putting those in place of the first's
last digits gives a smaller number than the first. So "480-70 BC", "332-30 BC", "480/79 BC" and
"480s-70s BC" are ambiguous, and "323-31 BC", "150-50 BC" and "480 BC-70 BC" are always read in
full. The convention `short_bc` lists an ambiguous pair (`unread`, the default), reads it as if the
smaller number had been written (`shortened`), or takes it as it stands (`full`). A phrase
of your own can make an exception, as in `"332-30 BC" = 332 BC-30 BC`. A definition whose date is
ambiguous under its file's `short_bc` stops the run.

## Falling back on the begin and end years

If your catalog also gives each object's years in two columns, name both:

    tmp/datehist draw export.csv --begin-column "Object Begin Date" --end-column "Object End Date"

A record whose phrase is undated or isn't understood is then spread evenly over every year from
begin to end, both included, and counts as dated. A phrase that is dated always wins. Each cell is a
whole number in digits, with a minus sign for BC. The record stays undated or listed if either cell
is blank, is 0, holds anything else, is too long ago or is after `latest_year`, or if begin is after
end.

The summary and the picture count the records that are dated this way. The summary also lists their
phrases that weren't understood, after the usual list:

    4 dated from the year columns
    dated from the year columns: "Edo period": not a known way to write a date (lines 3, 9)

Among the phrases that make a peak, such a record appears as `1615–1868 (year columns)`. No rival
changes its dating, so it's always "kept as usual".

## Peaks

A peak rises above a valley on each side by at least a tenth of the tallest bin (`--prominence`).
These words describe it:

| Word | Meaning |
|-|-|
| top | The top is the peak's one highest bin. |
| summit | The summit is the top and the bins next to it that are nearly as high. The label gives its years. |
| stands | A peak stands in a trial if its top still rises that far above both valleys. |
| holds | A peak holds in a trial if it stands, and the trial's highest bin between the valleys is on the summit. |
| persists | A peak persists, and is labeled, if it holds in 75% of the trials (`--persistence`, which can't go below 51). |

Where no narrow summit persists, broader ones are tried, so a vaguer peak gets a wider label. A bin
that's a year short, as AD 1–9 is, is scaled up to a whole bin for all this, so the missing year
zero makes no valley.

Peaks are judged only within the years shown, so `--from` and `--to` can zoom in on a quiet period,
but a peak at an edge may be missed. When some weight is earlier or later than the bins, the summary
ends by saying so, and the picture says it under its legend.

### Which phrases make a peak

`peaks` prints CSV with a row for every phrase that puts weight on a labeled peak's summit, under
the usual conventions. `series` is `whole` or `digitized`, `records` counts that series' records
with the phrase, and `weight` is what they put on the summit. The rows go by series, earliest peak,
greatest weight and then the phrase's code points. The picture lists the three heaviest phrases of
the whole collection's earliest 12 peaks, with their shares of each one's weight.

### Which peaks depend on the conventions

The trials never doubt the conventions, so a cataloger's habit of writing "c. 1750" or "before 1800"
can make a peak that persists. To doubt them, give `--rival FILE`, as many times as you like. A
rival is a conventions file that's laid over those in use. Its settings and phrases replace yours,
your other definitions are read again under its settings, and its `bins` has no effect. Here is a
wide one to start from:

    about = 50
    about_bc = 100
    doubtful = 25
    before = 100
    after = 100
    margins = even

Save it as tmp/wide.txt, and then:

    tmp/datehist draw examples/collection.csv --rival tmp/wide.txt --out tmp/collection.svg

Standing under this rival doesn't prove a peak real. It only widens margins, so a peak that comes
from writing "1750" for "about 1750", or from what was collected, stands under it too.

A rival changes the objects' dates, never which objects count. A dated record that it can't date is
"kept as usual", a record that only it dates is "left out", and the summary counts both. Each rival
gets its own trials, with the same number, seed and bins. They ask only whether each labeled peak
stands, by the usual run's top, valleys and rise. A valley outside the bins counts only the objects
within one bin's width of the edge.

A peak's rival percent is the percentage of trials in which it stands under its worst rival, rounded
down. Below `--persistence`, the peak depends on the conventions: the summary names it, and its
bracket is dashed. The percent is in `table`, in `peaks`, and in the peak's label, as in "100%,
rival 0%". It can be above the usual percent, since standing asks less than holding does. Rivals
never change a bar, core, band or `peak_percent`, or which peaks are labeled.

## Known limits

These five bugs still stand:
- A phrase of your own that has brackets in it isn't found inside more brackets. If you define
  "1820 (?)", then "[1820 (?)]" is still read in the usual way.
- A phrase of your own isn't always found in capitals. "İZNİK" doesn't match "İznik", and
  "WEISSENFELS" doesn't match "Weißenfels".
- Under `year_month = month`, "between 1805-12" is read as the single year 1805.
- Under that setting, "May 1805-12" and "3 May 1805-12" are read as 1805 too.
- A slope that `--from` or `--to` cuts off beside the change of era can be labeled as a peak, as
  AD 5–9 can with `--bin 5 --from 5`.

These can give a wrong date with no warning. A phrase of your own mends any one of them.
- One `short_bc` covers the whole catalog. Under `shortened`, "332-30 BC" ends in 330 BC, and under
  `full`, "480-70 BC" ends in 70 BC.
- "500-90 BC" and "1200-150 BC" are always read in full, even if they meant 490 BC and 1150 BC.
- "0323-06-10 to 30 BC" is a pair of BC years, 323–30 BC, though the 30 could be a day.
- "2-300 AD" starts in AD 2, and not in 200. The "C" of "C19th century" is taken for "circa".
- Under `hundreds = century`, "1890s-1900s" runs to 1999.
- "c. 1901-05" is a range of years, even under `year_month = month`.

These can make a whole run wrong or incomplete, also with no warning:
- Two stray quotes, such as ditto marks, make one record of all the lines from one to the other.
- Year cells that can't be used, such as a 0, get no mention. The record just stays undated or
  listed.
- If one column is called `Date` and another `date`, only `date` is read.
- A second `--conventions` replaces the first.
- If standard error can't be written, the list of phrases that were left out is lost, and the exit
  code is still 0.

These can give a misleading peak:
- The bin that has `latest_year` is judged as if all its years had passed, so a collection that's
  still growing can show a peak just before it.
- A broad, level peak is judged by one of its bins. So 50 records of "18th century" may get no
  label, while a single "1820" beside them does.
- That one bin decides the peak's rival percent too. A peak of "late 18th century" is said to depend
  on the conventions under `late = 75-100`, though every object stays within its years.

## What's proved, and what's tested

**What a phrase means is only tested,** apart from one rule for BC pairs. The proofs start from the
years that a phrase was read as, so a misread phrase gives a wrong bar and a wrong core with every
proof still true. Use `read` to see how any phrase is taken.

These are proved for every run that finishes, though a crash isn't ruled out:
- **No record goes missing.** Each CSV row of an accepted catalog is counted once, as dated, undated
  or listed, and is digitized just if it says so. The year columns date a record just when they're
  named, its phrase gives no date and its two cells are usable years.
- **Each dated record weighs exactly one,** counting the years that aren't shown, and no other
  record weighs anything. None of its weight is in a bin that has none of its years.
- **There is no year zero,** and no bin crosses the change of era. The bins follow `--bin`,
  `--from`, `--to` and the `bins` convention.
- **The core counts exactly the objects whose years all fit the bin.** A trial places as many
  objects as there are, and no bin gets more than might be there. The band leaves out at most a
  twentieth of the trials at each end, and never dips into the core.
- **A labeled peak rises by `--prominence` and holds in `--persistence` of the trials,** which is
  more than half. Each peak that's found at that prominence and persists is labeled, and its phrases
  add up to exactly the weight of its bins.
- **The digitized objects follow the same rules,** and their bar, core and band are never higher
  than the whole collection's.
- **A rival never changes which records are dated.** A peak's rival percent is the share of its
  worst rival's trials in which it stands. A rival that changes no dating makes no peak dependent.
- **An ambiguous BC pair is listed under `short_bc = unread`,** and is treated as its written-out
  form under `shortened`. Picking its two dates out of the phrase is only tested, and so is letting
  a phrase of your own win.
- **No file but `--out` is changed,** and it's written only after the system has said that it isn't
  one of the input files.

Those rules also rely on these things, which are only tested:
- The options and the conventions files are read rightly, and reach the proved code. A good catalog
  is accepted, with the right separator and line numbers.
- An object's weight is shared among its years evenly or with a taper, as the conventions say.
- The trials are fair. They follow the weights, date each object independently, and repeat with
  their seed in any order of the records. The band and every percent of trials rest on this.
- The summits and valleys are found, since the proofs would hold if none were.
- A rival's valleys outside the bins are trimmed as described, its counts of records kept and left
  out are right, and it changes nothing else in the output.
- The numbers are turned into text and SVG rightly. The tests read the tables back, and measure the
  picture's shapes against its own labels.

Each run also checks that the bins cover the timeline in order, that a dating's years run forward
and that a summit lies between its valleys. It would stop if one of those failed.

## Speed

These are for `draw` on four cores, with 1,000 trials except in the last row. Most of the time goes
on the trials, so vague dates take longer than exact ones.

| Catalog | Time | Memory |
|-|-|-|
| The sample's rows, repeated to a million records, with about 400 different phrases | 4 s | 25 MB |
| The same, with the wide rival above | 6 s | 25 MB |
| A million different ranges, up to 1,000 years long | 11 s | 330 MB |
| A million different phrases that aren't understood, dated by such ranges in the year columns | 10 s | 520 MB |
| 3,000 records of exact years and one range, in the most bins and trials allowed (5,000 and 10,000), with that rival | 3 s | 790 MB |
