# Histogram of Uncertain Dates

`datehist` draws a timeline histogram of objects with dates such as "about 1820", "late seventeenth
century" or "before 1900". It spreads each object over the years that it might belong to. The SVG
has a solid core for the objects that are certainly in each bin, a hatched band for the middle 90%
of 1,000 seeded trial datings, labels on the peaks that persist in those trials, and a comparison of
the digitized objects with the whole collection.

## Running it

    stet build -o tmp/datehist
    tmp/datehist draw examples/collection.csv --out tmp/collection.svg
    tmp/datehist table examples/collection.csv --bin 25 --from 1600 --to 1949
    tmp/datehist read "about 1820" "late 5th century BC" "1800s"

`draw` makes the picture, `table` gives its numbers as CSV, and `read` shows how a phrase is
understood. `draw --help` lists the options. The sample collection is made up.

A catalog is UTF-8 CSV with a `date` column and, if you want the comparison, a `digitized` column of
yes or no. `draw` and `table` list every phrase that they can't understand on standard error, with
its lines and the reason, and leave it out of the histogram. That isn't a failure. The exit code is
1 for a mistake in a file, 2 for a bad option or a file that can't be read, and 3 for lost output.

## Phrases and conventions

| Phrase | Unless you change it |
|-|-|
| 1820, 3 May 1820, 1820-05-03, 44 BC, AD 79 | that year |
| 1820s, 17th century, 3rd millennium BC | 1820–1829, 1600–1699, 2999–2000 BC |
| early, mid, late 17th century | 1600–1632, 1633–1666, 1667–1699. Halves, thirds and quarters work too |
| about 1820, c. 450 BC, 1820? | 10, 25 and 5 years on each side, less likely with distance |
| before 1900, after 1900 | the 50 years on that side, less likely with distance |
| 1820–25, 5th–4th century BC, 1820 or 1821 | evenly from the first to the last |
| n.d., undated, unknown, or nothing | undated |
| 1800s, 1805-12, 1820/30 | ambiguous, so listed until a convention says what they mean |

To change the conventions, print them and edit the file, which explains each one. You can add
phrases of your own there too.

    tmp/datehist conventions > tmp/ours.txt
    echo '"Victorian" = 1837-1901' >> tmp/ours.txt
    tmp/datehist draw examples/collection.csv --conventions tmp/ours.txt --out tmp/collection.svg

## Peaks

A peak stands above a valley on each side by a tenth of the tallest bin (`--prominence`), and its
summit is the run of bins that are nearly as high. It holds in a trial if it still stands that far
above both valleys, and the trial's highest bin between them is on the summit. It's labeled if it
holds in 75% of the trials (`--persistence`, which can't go below 51). Where no narrow summit
persists, broader ones are tried, so a vaguer peak gets a wider label.

## What's proved, and what's tested

Proved:
- The weights, with those before and after the years shown, add up to exactly one for each dated
  object, and none is negative.
- No year has the number 0, and AD 1 follows 1 BC.
- Each record that's added is counted once, as dated, undated or not understood. One that isn't
  understood is kept with its line, and adds no weight.
- The core counts just the objects whose possible years are all in the bin, and is never taller
  than its bar.
- A trial places as many objects as there are, none in a bin that has none of its years, and never
  more digitized objects in a bin than objects.
- Each peak that's found holds in the required share of the trials, which is more than half, and
  the trials that it holds in are counted correctly.

Only tested: what each phrase means, reading the files, where bins start, the shape of the spread
(against a year-by-year model), that trials follow that shape and repeat with their seed, the band,
where summits and valleys are, that the digitized weight in a bin is within the whole, and all that
turns the numbers into text and SVG. That the bins are in order and cover every year is checked on
each run.

A million records with 1,000 trials took about 3 seconds and 42 MB on four cores.
