# Notes

## Open questions
- Is an object dated "before 1900" or "about 1820" ever *certainly* in a bin? Here it is, if all the
  years that the conventions give it are in that bin.
- The spec doesn't say what it takes for a peak to persist. Here a trial has to have its high point
  in the same place, standing clear of the valleys on both sides. "Most" is more than half.

## Rules that must always hold
1. Every dated object counts as exactly one, however vague its date and whichever years are shown.
2. There is no year zero: AD 1 follows 1 BC, and nothing is dated to, or labeled, year 0.
3. A phrase that can't be understood is listed, and adds nothing to the histogram. No record goes
   missing: each is dated, undated or listed.
4. The solid core holds only objects that can't be in any other bin.
5. A trial gives each object one year that it might really belong to, and the same records,
   conventions and seed give the same picture.
6. A peak is labeled only if it persists in more than half of the trials.
7. The digitized objects are part of the collection, so no bin has more of them than of all objects.
