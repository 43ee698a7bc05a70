# Histogram of Uncertain Dates

`datehist` draws a timeline histogram of objects with dates such as "about 1820", "late seventeenth
century" or "before 1900". It spreads each object over the years that it might belong to. The SVG
has a solid core for the objects that are certainly in each bin, a hatched band for the middle 90%
of 1,000 seeded trial datings, labels on the peaks that persist in those trials, and a comparison of
the digitized objects with the whole collection.

## Running it

    stet build -o tmp/datehist
    tmp/datehist draw examples/collection.csv --out tmp/collection.svg
    tmp/datehist table examples/collection.csv --bin 25 --from 1600 --to 1949
    tmp/datehist peaks examples/collection.csv
    tmp/datehist read "about 1820" "late 5th century BC" "1800s"

`draw` makes the picture, `table` gives its numbers as CSV, `peaks` lists the phrases that make each
peak, and `read` shows how a phrase is understood. `draw --help` lists the options, which `table`
and `peaks` share. The sample collection is made up.

A catalog is UTF-8 CSV with a `date` column and, if you want the comparison, a `digitized` column of
yes or no. Every phrase in it that can't be understood is listed on standard error, with its lines
and the reason, and its records are left out of the histogram unless the year columns date them. That
isn't a failure. The exit code is 1 for a mistake in a file, 2 for a bad option or a file that can't
be read, and 3 for lost output.

### Falling back on the begin and end years

If the catalog also gives each object's years in two columns, name both:

    tmp/datehist draw export.csv --begin-column "Object Begin Date" --end-column "Object End Date"

A record whose phrase is undated or isn't understood is then spread evenly over every year from
begin to end, both included, and counts as dated. A phrase that is dated always wins. Each cell is a
whole number in digits, with a minus sign for BC. The record stays undated or listed if either cell
is blank, is 0, holds anything else, is too long ago or is after `latest_year`, or if begin is after
end.

The summary and the picture count the records that are dated this way. The summary also lists their
phrases that weren't understood, after the usual list:

    4 dated from the year columns
    dated from the year columns: "Edo period": not a known way to write a date (lines 3, 9)

Among the phrases that make a peak, such a record appears as `1615–1868 (year columns)`. No rival
changes its dating, so it's always "kept as usual".

## Phrases and conventions

| Phrase | Unless you change it |
|-|-|
| 1820, [18]20, 3 May 1820, 1820-05-03, 44 BC, AD 79 | that year |
| 1820s, 17th century, 3rd millennium BC | 1820–1829, 1600–1699, 2999–2000 BC |
| early, mid, late 17th century | 1600–1632, 1633–1666, 1667–1699. Halves, thirds and quarters work too |
| about 1820, c. 450 BC, 1820? | 10, 25 and 5 years on each side, less likely with distance |
| before 1900, after 1900 | the 50 years on that side, less likely with distance |
| by 1900, 18th century or later | all those years, and 49 more on the open side, less likely with distance |
| before 25 December 1900, after May 1820 | as "by 1900" and "not before 1820", since some of the year is on that side |
| before the end or middle of the 18th century | as "by" that part, so 1718–1799 for the end |
| after the beginning or middle of the 18th century | as "not before" that part, so 1700–1781 for the beginning |
| 1820–25, 5th–4th century BC, 1820 or 1821 | evenly from the first to the last |
| n.d., undated, unknown, or nothing | undated |
| 12-13th century AD, C5 BC | listed, since the first number may be a year or a century |
| 1901-05-03 to 28, 1912-05-12/13 | listed, since the second number may be a year or a day |
| 1795(96), 48(7) BC | listed, since the round brackets may mark an alternative |
| 1800s, 1805-12, 1820/30, 480-70 BC | ambiguous, so listed until a convention says what they mean |

A pair of BC years or decades, however they're joined, is ambiguous if the first has three or more
digits and no era of its own, the second has one or two, and putting those in place of the first's
last digits gives a smaller number than the first. So "480-70 BC", "332-30 BC", "480/79 BC" and
"480s-70s BC" are ambiguous, and "323-31 BC", "150-50 BC" and "480 BC-70 BC" are always read in
full. The convention `short_bc` lists an ambiguous pair (`unread`, the default), reads it as if the
smaller number had been written (`shortened`), or takes it as it stands (`full`).

The limit is that one setting covers the whole catalog, and no phrase shows which was meant. With
`shortened`, "332-30 BC" ends in 330 BC, and with `full`, "480-70 BC" ends in 70 BC, with no
warning. Give each exception a phrase of your own, which wins, as in `"332-30 BC" = 332 BC-30 BC`. A
definition whose date is ambiguous under its file's `short_bc` stops the run.

To change the conventions, print them and edit the file, which explains each one. You can add
phrases of your own there too. Save it with LF or CR LF at the ends of its lines, since a bare CR
stops the run. `latest_year` is the current year unless the file gives it, so give it if a picture
has to come out the same next year.

    tmp/datehist conventions > tmp/ours.txt
    echo '"Victorian" = 1837-1901' >> tmp/ours.txt
    tmp/datehist draw examples/collection.csv --conventions tmp/ours.txt --out tmp/collection.svg

## Peaks

A peak stands above a valley on each side by a tenth of the tallest bin (`--prominence`), and its
summit is the run of bins that are nearly as high. It holds in a trial if it still stands that far
above both valleys, and the trial's highest bin between them is on the summit. It's labeled if it
holds in 75% of the trials (`--persistence`, which can't go below 51). Where no narrow summit
persists, broader ones are tried, so a vaguer peak gets a wider label. A bin that's a year short, as
AD 1–9 is, is scaled up to a whole bin for all this, so the missing year zero makes no valley.

Peaks are judged only within the years shown, so `--from` and `--to` can zoom in on a quiet period,
but a peak at an edge may be missed. When some weight is earlier or later than the bins, the summary
ends by saying so, and the picture says it under its legend.

### Which phrases make a peak

`peaks` prints CSV with a row for every phrase that puts weight on a labeled peak's summit, under
the usual conventions. `series` is `whole` or `digitized`, `records` counts that series' records
with the phrase, and `weight` is what they put on the summit. The rows go by series, earliest peak,
greatest weight and then the phrase's code points. The picture lists the three heaviest phrases of
the whole collection's earliest 12 peaks, with their shares of each one's weight.

    series,years,peak_percent,rival_percent,phrase,records,weight

### Which peaks depend on the conventions

The trials never doubt the conventions, so a cataloger's habit of writing "c. 1750" or "before 1800"
can make a peak that persists. To doubt them, give `--rival FILE`, as many times as you like. A
rival is a conventions file that's laid over those in use. Its settings and phrases replace yours,
your other definitions are read again under its settings, and its `bins` has no effect. Here is a
wide one to start from:

    about = 50
    about_bc = 100
    doubtful = 25
    before = 100
    after = 100
    margins = even

Save it as tmp/wide.txt, and then:

    tmp/datehist draw examples/collection.csv --rival tmp/wide.txt --out tmp/collection.svg

Standing under this rival doesn't prove a peak real. It only widens margins, so a peak that comes
from writing "1750" for "about 1750", or from what was collected, stands under it too.

A rival changes the objects' dates, never which objects count. A dated record that it can't date is
"kept as usual", a record that only it dates is "left out", and the summary counts both. Each rival
gets its own trials, with the same number, seed and bins. In one of those, a labeled peak stands if
its top bin is above both its valleys by the usual run's rise, wherever the highest bin is. A valley
outside the bins counts only the objects within one bin's width of the edge.

A peak's rival percent is the percentage of trials in which it stands under its worst rival, rounded
down. Below `--persistence`, the peak depends on the conventions: the summary names it, and its
bracket is dashed. The percent is in `table`, in `peaks`, and in the peak's label, as in "100%,
rival 0%". It can be above the usual percent, since standing asks less than holding does. Rivals
never change a bar, core, band or `peak_percent`, or which peaks are labeled.

## Known limits

These five bugs still stand:
- A phrase of your own that has brackets in it isn't found inside more brackets. If you define
  "1820 (?)", then "[1820 (?)]" is still read in the usual way.
- A phrase of your own isn't always found in capitals. "İZNİK" doesn't match "İznik", and
  "WEISSENFELS" doesn't match "Weißenfels".
- Under `year_month = month`, "between 1805-12" is read as the single year 1805.
- Under that setting, "May 1805-12" and "3 May 1805-12" are read as 1805 too.
- A slope that `--from` or `--to` cuts off beside the change of era can be labeled as a peak, as
  AD 5–9 can with `--bin 5 --from 5`.

These can give a wrong date with no warning. A phrase of your own mends any one of them.
- One `short_bc` covers the whole catalog. Under `shortened`, "332-30 BC" ends in 330 BC, and under
  `full`, "480-70 BC" ends in 70 BC.
- "500-90 BC" and "1200-150 BC" are always read in full, even if they meant 490 BC and 1150 BC.
- "0323-06-10 to 30 BC" is a pair of BC years, 323–30 BC, though the 30 could be a day.
- "2-300 AD" starts in AD 2, and not in 200. The "C" of "C19th century" is taken for "circa".
- Under `hundreds = century`, "1890s-1900s" runs to 1999.
- "c. 1901-05" is a range of years, even under `year_month = month`.

These can make a whole run wrong or incomplete, also with no warning:
- Two stray quotes, such as ditto marks, make one record of all the lines from one to the other.
- Year cells that can't be used, such as a 0, get no mention. The record just stays undated or listed.
- If one column is called `Date` and another `date`, only `date` is read.
- A second `--conventions` replaces the first.
- If standard error can't be written, the list of phrases that were left out is lost, and the exit
  code is still 0.

These can give a misleading peak:
- The bin that has `latest_year` is judged as if all its years had passed, so a collection that's
  still growing can show a peak just before it.
- A broad, level peak is judged by one of its bins. So 50 records of "18th century" may get no label,
  while a single "1820" beside them does.
- That one bin decides the peak's rival percent too. A peak of "late 18th century" is said to depend
  on the conventions under `late = 75-100`, though every object stays within its years.

## What's proved, and what's tested

**What a phrase means is only tested,** apart from one rule for BC pairs. The proofs start from the
years that a phrase was read as, so a misread phrase gives a wrong bar and a wrong core with every
proof still true. The known limits above include the phrases that are known to be misread, and `read`
shows how any phrase is taken.

The rules in the table also rely on three things that are only tested:
- That the options and the conventions files are read rightly, and reach the proved code.
- That the trials are fair: they follow the weights, date each object independently, and repeat with
  their seed in any order of the records. The band and every percent of trials rest on this.
- All that turns the numbers into text and SVG, including the warning about peaks at an edge.

The proofs cover runs that finish, and don't rule out a crash.

| Proved | Only tested |
|-|-|
| Each row of an accepted catalog becomes one record, with the phrase, the digitized answer and any begin and end years from the named columns. A row is as CSV has it, so lines between two quotes are one row. | Choosing the separator, the line numbers, and that a good catalog is accepted. |
| `short_bc = unread` lists every ambiguous BC pair, and no other pair for that reason. With `shortened`, the pair is treated just as its written-out form is. | Picking the two dates out of the phrase, and passing the answer on. Also `full`, and the curator's own phrases. |
| Two year cells give a dating if, and only if, both are years in digits, in order and no later than `latest_year`. It has exactly those years, and no margins. | |
| A record whose phrase is dated keeps that dating, whatever its year columns say. Any other record takes the columns' dating, if they give one. Unless the columns are named, they have no effect. | That the two options have to come together. |
| Each record is counted once: as dated, as undated, or in the list under its own phrase. A dated record counts as digitized exactly when its row says so. The count and the list of records dated from the year columns have the right records. | The reason that's given for a listed phrase. |
| Each dated record weighs exactly one, counting the years before and after those shown, and no other record weighs anything. A bar is the sum of its objects' shares. No share is negative, or in a bin that has none of the object's years. | How the weight is shared among the object's years, whether evenly or tapering. |
| The core counts exactly the objects whose years all fit the bin, and is never taller than its bar. | |
| No year has the number 0, and AD 1 follows 1 BC. No bin crosses the change of era. | |
| The bins have the width that was asked for, run from the bin of `--from` to the bin of `--to`, and start where the `bins` convention says. With no `--from` or `--to`, they leave no object out on that side. With no `--bin`, some width always fits. | Which width that is, and the exact point at which a `--bin` is too narrow. |
| A trial places as many objects as there are. Each bin gets at least as many as must be there, and no more than might be. | |
| At each end, the band leaves out as many trials as it can, up to a twentieth. It never dips into the core. | |
| A labeled peak stands above both its valleys by `--prominence`, with short bins scaled up. It holds in at least `--persistence` of the trials, which is more than half, and those trials are counted correctly. Each peak that's found at that prominence and persists is labeled. | Finding the summits and valleys (the proofs would hold if none were found), which broader summits are tried, and that labels don't overlap. |
| The rules for bars, cores, bands and peaks hold for the digitized objects too, from the same trials. Their bar, core and band are never higher than the whole collection's. | |
| A peak's phrases are exactly those that put weight on its summit, each with its own count of records and its own weight. Records that the year columns date go by their years instead. The weights add up to exactly that of the peak's bins. | The phrases' order, and their shares in the picture. |
| A rival never changes which records are dated. Each has the rival's dating if there is one, and else its usual one. A record that the year columns date always keeps its own. | Laying a rival's file over the conventions, and the counts of records kept and left out. |
| Each rival's percent for a peak is the share of its trials in which the peak stands, by the usual run's top, valleys and rise. Those trials have the usual number, seed and bins. | That a valley outside the bins counts only the objects within a bin's width of the edge. |
| A peak's rival percent is that of its worst rival, so adding a rival never raises it. The peak depends on the conventions exactly when that's below `--persistence`. Under a rival that changes no dating, it's at least `peak_percent`, so no peak is dependent. | That the first of equally bad rivals is the one named, and that rivals change nothing else in the output. |
| `--out` is written only after the system has said that it isn't the catalog, the conventions file or a rival. No other file is changed. An input that comes through a pipe, as in `cat FILE \| datehist`, isn't protected. | That a catalog given as `- < FILE` is recognized. |

For generated collections, the tests read the table back, and measure each bar, core, band and
bracket in the picture against its panel's own labels. The weights, the summits, the readings of BC
pairs and the verdicts of rivals that give exact years are also compared with slow, plain models,
and the year columns with the same years written as phrases. "Before" and "after" are tested on every
day and month of a year and on the parts of generated periods. Pairs of days, brackets between digits
and the line ends of a conventions file are tested in their many forms too. None of those is proved.

Checked on each run, which would stop if one failed: that the bins and the years outside them cover
the whole timeline in order, that a dating's years run forward, that the same phrase isn't counted
under two readings, and that a summit lies between its valleys.

A million records with 1,000 trials took about 2 seconds and 50 MB on four cores. Each rival adds
about as much time again, and no more memory. With the year columns, a million records that all have
different phrases and years took about 10 seconds and 550 MB.
