// All that a command has worked out about a catalog. Every output is made from this.
import ./catalog { Catalog }
import ./collection { Scope }
import ./conventions { Conventions }
import ./peaks { Hill }
import ./rivals { Judgment, Rival, Verdict }
import ./study { Series, Settings, Study }

pub data Analysis {
  catalog: Catalog,
  settings: Settings,
  rules: Conventions,
  study: Study,
  judgment: Judgment,
}

pub fn Analysis.new(
  take catalog: Catalog,
  settings: Settings,
  rules: Conventions,
  given: [Rival],
) -> Analysis {
  found = Study(catalog, settings, rules)
  judgment = rivals.judge(given, catalog.collection, found, settings)
  Analysis { catalog, settings, rules, study: found, judgment }
}

// A peak that persists, with all that the outputs say of it.
pub data LabeledPeak {
  hill: Hill,
  years: Text,  // those of its summit, as in "1820–1839"
  held: Int,    // the trials that it holds in
  percent: Int,
  verdict: Verdict?,  // none if there are no rivals
}

// The peaks run from the earliest to the latest.
pub data LabeledSeries { scope: Scope, series: read Series, peaks: List<LabeledPeak> }

// Returns the peak whose summit has this slot. Summits are in order and don't overlap.
pub fn LabeledSeries.peak_over(self, slot: Int) -> read LabeledPeak? {
  next = try @peaks.get(@peaks.partition_point(peak => peak.hill.last < slot))
  if next.hill.first <= slot { next } else { none }
}

// Returns the whole collection's series, and then the digitized objects' if the catalog has those.
pub fn Analysis.labeled_series(self) -> List<LabeledSeries> {
  var found = List<LabeledSeries>()
  for scope in Scope.all {
    series = @study.series(scope) else continue
    labeled = List.filled_by(series.peaks.size, at => {
      peak = series.peaks[at]
      LabeledPeak {
        hill: peak.hill,
        years: @study.axis.label(peak.hill.first, peak.hill.last),
        held: peak.held,
        percent: peak.percent(),
        verdict: @judgment.verdict(scope, at),
      }
    })

    found.push(LabeledSeries { scope, series, peaks: labeled })
  }

  found
}
