# Reviews

## 2027-01-09, of db6d512

Tried on the built program: about 350 phrases, with and without conventions of one's own; odd, cut
and doubled catalogs; odd year cells; `--out` through links and pipes; and the program's table as its
own catalog. I ran 700 random catalogs through `draw`, `table` and `peaks` with a rival, checking the
totals, the XML, shuffled rows, and plain ranges against a separate model. I looked at two pictures.
A million different phrases and year pairs took 8 seconds, or 17 with `--bin 1`. All the bugs that I
found are in the reading of phrases, and each can give a wrong date with no warning.

### Bugs, worst first

1. **"Before" or "after" a day or a month leaves out the rest of that year.**

       datehist read "before 25 December 1900" "after 3 January 1820" "before the end of 1900"

   The first and last should have 1900 among their years and the second 1820, or they should be
   listed. An object made in June 1900 is before 25 December 1900. NOTES.md leaves out the year only
   for a bare "before 1900". The program gives 1850–1899, 1821–1870 and 1850–1899. "After May 1820",
   "after 1820-01-03" and "after early 1820" go the same way. With just the first phrase in a catalog,
   `table --bin 100` counts the object as certainly in 1800–1899, against rule 4. With `latest_year`
   at 2027, "after 3 January 2027" is listed as later than the latest year.

2. **"Before the end of" a period loses its last third, and "after the beginning of" its first.**

       datehist read "before the end of the 18th century" "after the beginning of the 18th century"

   The first should run up to 1799 and the second start at about 1700, or they should be listed. An
   object of 1790 fits the first, and one of 1710 the second. The program gives 1717–1766 and
   1733–1782, so neither can be in the years nearest to the limit that the cataloger wrote. "By the
   end of the 18th century" does run to 1799.

3. **A curator's phrase that has brackets in it isn't found inside brackets.** With these conventions,

       "1820 (?)" = 1800-1840
       "Edo period (late)" = 1780-1868

   "[1820 (?)]" should be 1800–1840, and "[Edo period (late)]" 1780–1868, since NOTES.md says that a
   curator's phrase wins, and is "found in brackets too". The program reads the first in the usual
   way, as 1815–1825, and lists the second.

4. **A bracket inside a year splits it in two.** "Dec. [1]795", where the cataloger has supplied a
   digit, should be 1795, since NOTES.md says that brackets are ignored. The program gives AD 795.
   "[1]795", "[18]20" and "1820-[18]25" should be read too, and are listed.

5. **"Between 1805-12" is one year under `year_month = month`.** It should be 1805–1812, or be listed
   as "between 1805" and "from 1805-12" are, since "between" needs two dates. The program gives 1805.

### For the owner to decide

These follow the rules as written, or no rule covers them, but each could hurt a user.

- **A shortened BC range that crosses a century is read in full.** "c. 500-90 BC", for 500–490 BC, is
  spread over 525–65 BC under every `short_bc`, and isn't listed. "1200-150 BC" isn't listed either.
  The rule for ambiguous pairs leaves both out.
- **One `short_bc` covers the whole catalog,** as README.md warns. Under `shortened`, "332-30 BC" ends
  in 330 BC, and under `full`, "480-70 BC" ends in 70 BC. The summary names neither.
- **A catalog that comes through a pipe can be overwritten,** as NOTES.md allows.
  `cat c.csv | datehist table - --out c.csv` replaces the catalog with the table, and exits with 0.
- **Two stray quotes swallow the records between them.** The lines `",1830` and `",1840`, with ditto
  marks for titles, are one record of 1840, and 1830 is neither counted nor listed. That's valid CSV,
  but it happens in tab-separated files too, where an export may not quote at all.
- **Year cells that can't be used get no mention.** With cells of -100 and 0, "n.d." is just counted
  as undated, and "Roman" is listed for its phrase alone. If an export writes 0 for the turn of the
  era, those objects are left out, and nothing says that the 0 was why.
- **A shortened first number or a "C" for century can be guessed at.** "2-300 AD", for 200–300, is
  AD 2–300, and "17-1800 AD" is AD 17–1800. "C19th century" is taken for "circa", and is 1790–1909,
  though "C19th" and "C5 BC" are listed.
- **Columns called `Date` and `date` don't count as having the same name.** The run goes on with
  `date`, and doesn't say that there was a choice.
