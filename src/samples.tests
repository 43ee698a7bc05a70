// The conventions that tests start from, and small collections for generated tests. Those lie
// around the change of era, so that they overlap.
import ./analysis { Analysis }
import ./axis { Axis }
import ./catalog { Catalog }
import ./collection { Collection, Group, Scope }
import ./conventions { Conventions, Start }
import ./dating { Dating }
import ./peaks { Peak }
import ./rivals { Judgment, Outcome }
import ./study { Settings, Study }

pub const usual = Conventions { latest_year: 2027 }

pub type Near = Int where -40 <= it <= 40
pub type Few = Int where 0 <= it <= 12

pub data Batch { first: Near, rise: Few, level: Few, fall: Few, digitized: Few, others: Few }

pub fn Batch.group(self) -> Group {
  Group {
    dating: Dating {
      first: @first,
      last: @first + @rise + @level + @fall,
      rise: @rise,
      fall: @fall,
    },
    objects: @digitized + @others,
    digitized: @digitized,
  }
}

pub data View { a: Near, b: Near, width: Few, start: Start }

pub fn View.axis(self) -> Axis { Axis(min(@a, @b), max(@a, @b), @width + 1, @start) }

pub fn View.settings(self) -> Settings {
  Settings {
    from: min(@a, @b),
    to: max(@a, @b),
    width: @width + 1,
    trials: 40,
    seed: 1,
    prominence: 10,
    persistence: 60,
  }
}

pub fn View.rules(self) -> Conventions { Conventions { ..usual, bins: @start } }

pub type Batches = List<Batch> where it.any(batch => batch.digitized + batch.others > 0)

pub fn collection_of(batches: Batches) -> Collection {
  var found = Collection()
  for number, batch in batches {
    group = batch.group()
    for at in 0..group.objects {
      found.add(2, "batch {number}", :dated(group.dating), at < group.digitized)
    }
  }

  found
}

pub fn catalog_of(batches: Batches) -> Catalog {
  Catalog { collection: collection_of(batches), has_digitized: true }
}

pub fn study_of(batches: Batches, view: View) -> Study {
  Study(catalog_of(batches), view.settings(), view.rules())
}

pub fn peaks_of(found: Study, scope: Scope) -> [Peak] {
  series = found.series(scope) else panic("the samples say what's digitized")
  series.peaks
}

// The rivals' outcomes are made up, so that a test can choose them.
pub fn analysis_of(batches: Batches, view: View, outcomes: List<Outcome> = []) -> Analysis {
  done = Analysis(catalog_of(batches), view.settings(), view.rules(), [])
  Analysis { ..done, judgment: Judgment { ..done.judgment, outcomes } }
}

// The digitized objects peak in AD 20-29, and the others in 29-20 BC. Some of each aren't shown.
pub const lopsided: Batches = [
  Batch { first: -28, rise: 0, level: 9, fall: 0, digitized: 0, others: 12 },
  Batch { first: -30, rise: 6, level: 0, fall: 6, digitized: 0, others: 12 },
  Batch { first: 19, rise: 5, level: 0, fall: 5, digitized: 4, others: 0 },
  Batch { first: -40, rise: 0, level: 5, fall: 0, digitized: 0, others: 1 },
  Batch { first: 38, rise: 0, level: 3, fall: 0, digitized: 1, others: 0 },
]

pub const decades = View { a: -38, b: 39, width: 9, start: :round }
