# Reviews

Since these reviews, bugs 1, 2 and 4 of the first and bugs 1 and 2 of the second have been fixed. The
others still stand.

## 2027-01-09, of db6d512

Tried on the built program: about 350 phrases, with and without conventions of one's own; odd, cut
and doubled catalogs; odd year cells; `--out` through links and pipes; and the program's table as its
own catalog. I ran 700 random catalogs through `draw`, `table` and `peaks` with a rival, checking the
totals, the XML, shuffled rows, and plain ranges against a separate model. I looked at two pictures.
A million different phrases and year pairs took 8 seconds, or 17 with `--bin 1`. All the bugs that I
found are in the reading of phrases, and each can give a wrong date with no warning.

### Bugs, worst first

1. **"Before" or "after" a day or a month leaves out the rest of that year.**

       datehist read "before 25 December 1900" "after 3 January 1820" "before the end of 1900"

   The first and last should have 1900 among their years and the second 1820, or they should be
   listed. An object made in June 1900 is before 25 December 1900. NOTES.md leaves out the year only
   for a bare "before 1900". The program gives 1850–1899, 1821–1870 and 1850–1899. "After May 1820",
   "after 1820-01-03" and "after early 1820" go the same way. With just the first phrase in a catalog,
   `table --bin 100` counts the object as certainly in 1800–1899, against rule 4. With `latest_year`
   at 2027, "after 3 January 2027" is listed as later than the latest year.

2. **"Before the end of" a period loses its last third, and "after the beginning of" its first.**

       datehist read "before the end of the 18th century" "after the beginning of the 18th century"

   The first should run up to 1799 and the second start at about 1700, or they should be listed. An
   object of 1790 fits the first, and one of 1710 the second. The program gives 1717–1766 and
   1733–1782, so neither can be in the years nearest to the limit that the cataloger wrote. "By the
   end of the 18th century" does run to 1799.

3. **A curator's phrase that has brackets in it isn't found inside brackets.** With these conventions,

       "1820 (?)" = 1800-1840
       "Edo period (late)" = 1780-1868

   "[1820 (?)]" should be 1800–1840, and "[Edo period (late)]" 1780–1868, since NOTES.md says that a
   curator's phrase wins, and is "found in brackets too". The program reads the first in the usual
   way, as 1815–1825, and lists the second.

4. **A bracket inside a year splits it in two.** "Dec. [1]795", where the cataloger has supplied a
   digit, should be 1795, since NOTES.md says that brackets are ignored. The program gives AD 795.
   "[1]795", "[18]20" and "1820-[18]25" should be read too, and are listed.

5. **"Between 1805-12" is one year under `year_month = month`.** It should be 1805–1812, or be listed
   as "between 1805" and "from 1805-12" are, since "between" needs two dates. The program gives 1805.

### For the owner to decide

These follow the rules as written, or no rule covers them, but each could hurt a user.

- **A shortened BC range that crosses a century is read in full.** "c. 500-90 BC", for 500–490 BC, is
  spread over 525–65 BC under every `short_bc`, and isn't listed. "1200-150 BC" isn't listed either.
  The rule for ambiguous pairs leaves both out.
- **One `short_bc` covers the whole catalog,** as README.md warns. Under `shortened`, "332-30 BC" ends
  in 330 BC, and under `full`, "480-70 BC" ends in 70 BC. The summary names neither.
- **A catalog that comes through a pipe can be overwritten,** as NOTES.md allows.
  `cat c.csv | datehist table - --out c.csv` replaces the catalog with the table, and exits with 0.
- **Two stray quotes swallow the records between them.** The lines `",1830` and `",1840`, with ditto
  marks for titles, are one record of 1840, and 1830 is neither counted nor listed. That's valid CSV,
  but it happens in tab-separated files too, where an export may not quote at all.
- **Year cells that can't be used get no mention.** With cells of -100 and 0, "n.d." is just counted
  as undated, and "Roman" is listed for its phrase alone. If an export writes 0 for the turn of the
  era, those objects are left out, and nothing says that the 0 was why.
- **A shortened first number or a "C" for century can be guessed at.** "2-300 AD", for 200–300, is
  AD 2–300, and "17-1800 AD" is AD 17–1800. "C19th century" is taken for "circa", and is 1790–1909,
  though "C19th" and "C5 BC" are listed.
- **Columns called `Date` and `date` don't count as having the same name.** The run goes on with
  `date`, and doesn't say that there was a choice.

## 2027-01-09, of 4b02d7a

A second look at the same code, so the bugs above still stand. I tried peaks (ties, level summits,
edges, the last bin and the ends of the timeline), conventions files, line endings and line numbers,
full disks, and ranges that start with a full date, and I looked at four odd pictures. These showed
nothing wrong: the summits of 1,500 random histograms against a separate model, 558 bands against
exact binomial ones, one core against four, 2 million random phrases for a crash, and odd characters
in the XML. Nearly 2,000 peaks, 100,000 definitions, 50,000 columns or an 11 MB phrase took under
6 seconds each.

### Bugs, worst first

1. **A range of days is read as a range of years.**

       datehist read "1901-05-03 to 28" "1901-05-03–28" "1912-05-12/13"

   These are 3 to 28 May 1901 and 12 or 13 May 1912, so each should be its one year, or be listed as
   "3-28 May 1901" is. NOTES.md says that a number up to 31 that may be a day isn't taken for a year.
   The program gives 1901–1928, 1901–1928 and 1912–1913, with no warning. Under `slash = range`,
   "2007-11-13/15", which is how ISO 8601 writes 13 to 15 November 2007, is spread over 2007–2015.

2. **A conventions file whose lines end in a bare CR is ignored, with no warning,** if it starts with
   a comment, as the printed one does.

       datehist conventions | sed 's/^about = 10/about = 50/' | tr '\n' '\r' > cr.txt
       datehist read -c cr.txt "about 1820"

   That should give 1770–1870, or stop the run, as a catalog with such lines does. The program gives
   1810–1830, and exits with 0. As a rival, such a file is named in the summary but changes nothing,
   so every peak stands under it.

3. **A slope that's cut off beside the change of era is labeled as a peak.** Take 22 records of "AD 2",
   25 of "AD 7" and 10 of "AD 12", with `table --bin 5 --from 5`. There should be no peak. NOTES.md
   says that the short bin AD 1–4 is judged as if it were whole, which makes it 27.5 and the highest,
   and that a slope that's cut off isn't a peak. The program labels AD 5–9, in 100% of trials. The same
   years in BC, with `--to 5BC`, go the same way.

4. **"May 1805-12" is one year under `year_month = month`,** and so is "3 May 1805-12". The 12 can't
   be the month, since that's May, so they should be 1805–1812 or be listed. The program gives 1805.

5. **A curator's phrase isn't always found in capitals.** With `"İznik" = 1500-1600` and
   `"Weißenfels" = 1700`, "İZNİK" and "WEISSENFELS" should have those years, since NOTES.md says that
   case is ignored. The program lists both. It also lets "Weißenfels" and "WEISSENFELS" be defined
   with different years.

### For the owner to decide

- **One arbitrary bin decides a level peak's rival percent.** 1,000 records of "late 18th century"
  make a peak at 1767–1799. Under a rival of `late = 75-100`, they're all still in those years, and
  the peak is taller, but it "depends on the conventions (0% of trials)". The mirror image, "early
  18th century" under `early = 0-25`, isn't dependent. The "top bin" is 1770, which wins only by
  rounding in a record's ninth decimal place. Even `centuries = strict`, which moves them by a year,
  gives 32%.
- **The bin that holds `latest_year` is judged as if all its years had passed.** With one object of
  1700, two of 1701 and so on up to 2027, `--bin 50` labels 1950–1999 as a peak in 100% of trials,
  though each later year has more. Only the bins at the change of era are scaled up.
- **A broad peak is judged by one narrow bin.** With 50 records of "18th century" and one of "1820",
  the only label is on the single object, at 100%. No trial can move the 50 out of their century.
- **`hundreds = century` applies even beside a decade.** "1890s-1900s" is 1890–1999, with no warning.
- **"c. 1901-05" is a range even under `year_month = month`,** while "1901-05?" is a month. Neither
  README.md nor NOTES.md says so.
- **A second `--conventions` silently replaces the first,** though `--rival` can be repeated.
- **A lost summary isn't "lost output".** With `2> /dev/full`, the run exits with 0, and for `table`
  and `peaks` that was the only list of the phrases that were left out.
- **An inch mark stops a tab-separated catalog.** An unquoted title of `12" plate` is refused, with
  its line, even though that column isn't used.
- **The picture has two rough edges.** With `latest_year = 500`, for antiquities, "How dates were
  read" shows only three phrases that are "not understood". A 68-character title in capitals runs off
  the right side.
