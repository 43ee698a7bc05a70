// Tries the labeled peaks under rival conventions. It only reads the study, and never changes it.
import ./axis { Axis }
import ./catalog { Catalog }
import ./collection { Collection, Scope, Usage }
import ./conventions { Conventions }
import ./peaks { Persistence }
import ./phrases { Reading }
import ./study { Series, Settings, Study }
import ./trials { Trial }

pub data Rival { name: Text, rules: Conventions }

// What came of one rival. Each list has the percentage of its trials in which each peak stands.
pub data Outcome {
  rival: Text,
  kept: Int,      // the dated records that it can't date
  left_out: Int,  // the records that only it dates
  whole: List<Int>,
  digitized: List<Int>,
}

fn Outcome.percents(self, scope: Scope) -> [Int] {
  match scope {
    :whole => @whole
    :digitized => @digitized
  }
}

// The outcomes are in the order in which the rivals were given.
pub data Judgment { outcomes: List<Outcome>, persistence: Persistence }

// How a peak does under its worst rival.
pub data Verdict { percent: Int, rival: Text, is_dependent: Bool }

pub fn judge(given: [Rival], records: Collection, found: Study, settings: Settings) -> Judgment {
  // Each rival's outcome is its own, whatever the others are.
  claim result.outcomes.size == given.size and result.persistence == settings.persistence
  claim every at, rival in given {
    if outcome_of(rival, records, found, settings) returns outcome {
      result.outcomes[at] == outcome
    }
  }

  Judgment {
    outcomes: given.map(rival => outcome_of(rival, records, found, settings)),
    persistence: settings.persistence,
  }
}

pub fn Judgment.has_rivals(self) -> Bool { not @outcomes.is_empty() }

// `at` is the peak's position in its series. With no rivals, there's no verdict.
pub fn Judgment.verdict(self, scope: Scope, at: Int) -> Verdict? {
  claim (result is none) == @outcomes.is_empty()
  claim if result is some(verdict) {
    verdict.is_dependent == (verdict.percent < @persistence)
      and (every outcome in @outcomes { verdict.percent <= outcome.percents(scope)[at] })
      and any outcome in @outcomes {
        outcome.rival == verdict.rival and outcome.percents(scope)[at] == verdict.percent
      }
  }

  worst = try @outcomes.min_by(outcome => outcome.percents(scope)[at])
  percent = worst.percents(scope)[at]
  Verdict { percent, rival: worst.rival, is_dependent: percent < @persistence }
}

spec fn are_percents_of(
  percents: [Int],
  series: Series,
  results: [Trial],
  scope: Scope,
  axis: Axis,
) -> Bool {
  not results.is_empty() and percents.size == series.peaks.size and every at, peak in series.peaks {
    percents[at]
      == 100 * peaks.times_standing(peak.hill, series.rise, results, scope, axis) / results.size
  }
}

fn outcome_of(rival: Rival, records: Collection, found: Study, settings: Settings) -> Outcome {
  // The trials have the usual number, seed and bins, and the peaks have the usual rise.
  claim if redate(records, rival.rules) returns redated
      and collection.grouped(redated.usages) returns groups
      and trials.run_trimmed(groups, found.axis, settings.trials, settings.seed) returns drawn {
    result.kept == redated.kept
      and result.left_out == redated.left_out
      and are_percents_of(result.whole, found.whole, drawn, :whole, found.axis)
      and if found.digitized is some(part) {
        are_percents_of(result.digitized, part, drawn, :digitized, found.axis)
      }
  }

  Redating { usages, kept, left_out } = redate(records, rival.rules)
  results =
    trials.run_trimmed(collection.grouped(usages), found.axis, settings.trials, settings.seed)
  whole = peaks.standing_percents(found.whole.peaks, found.whole.rise, results, :whole, found.axis)
  digitized: List<Int> = if found.digitized is some(part) {
    peaks.standing_percents(part.peaks, part.rise, results, :digitized, found.axis)
  } else {
    []
  }

  Outcome { rival: rival.name, kept, left_out, whole, digitized }
}

data Redating { usages: List<Usage>, kept: Int, left_out: Int }

// The usage has the same records, and a new dating just if both conventions date its phrase.
spec fn is_redated(after: Usage, before: Usage, rival_reading: Reading) -> Bool {
  after.records == before.records
    and after.digitized == before.digitized
    and after.reading
      == if before.reading is :dated(_) and rival_reading is :dated(_) {
        rival_reading
      } else {
        before.reading
      }
}

// A rival changes the objects' dates, and never which objects count.
fn redate(records: Collection, rules: Conventions) -> Redating {
  claim result.usages.size == records.usages.size
  claim every at, entry in records.usages.entry_list() {
    match entry.key {
      :phrase(phrase) => is_redated(result.usages[at], entry.value, phrases.read(phrase, rules))
      :year_columns(_) => result.usages[at] == entry.value
    }
  }

  claim every scope: Scope {
    collection.total_all_dated(result.usages, scope)
      == collection.count_all_dated(records.added, scope)
  }

  var usages = List<Usage>(), kept = 0, left_out = 0
  for source, usage in records.usages {
    var reading: Reading = usage.reading
    match source {
      // A rival reads only phrases, so these are among the dated records that it can't date.
      :year_columns(_) => kept += usage.records
      :phrase(phrase) => match (usage.reading, phrases.read(phrase, rules)) {
        (:dated(_), :dated(dating)) => reading = :dated(dating)
        (:dated(_), _) => kept += usage.records
        (_, :dated(_)) => left_out += usage.records
        else => {}
      }
    }

    usages.push(Usage { ..usage, reading })
  }

  Redating { usages, kept, left_out }
}

pub proof fn more_rivals_never_raise_a_percent(
  fewer: Judgment,
  more: Judgment,
  scope: Scope,
  at: Int,
) {
  require every outcome in fewer.outcomes { more.outcomes.has(outcome) }
  claim if fewer.verdict(scope, at) returns some(before) and more.verdict(scope, at) returns after {
    after is some(verdict) and verdict.percent <= before.percent
  }
}

// Wherever both conventions date a phrase, they agree.
spec fn changes_no_dating(rules: Conventions, records: Collection) -> Bool {
  every entry in records.usages.entry_list() {
    if entry.key is :phrase(phrase) {
      is_redated(entry.value, entry.value, phrases.read(phrase, rules))
    }
  }
}

spec fn is_no_worse(percents: [Int], series: Series, needed: Int) -> Bool {
  percents.size == series.peaks.size
    and every at, peak in series.peaks { percents[at] >= 100 * peak.held / peak.trials >= needed }
}

// Under a rival that changes no dating, no peak does worse than usual, and so none is dependent.
pub proof fn same_datings_make_no_peak_dependent(
  catalog: Catalog,
  settings: Settings,
  rules: Conventions,
  rival: Rival,
) {
  spec records = catalog.collection

  require changes_no_dating(rival.rules, records)

  claim if Study(catalog, settings, rules) returns found
      and outcome_of(rival, records, found, settings) returns outcome {
    is_no_worse(outcome.whole, found.whole, settings.persistence)
      and if found.digitized is some(part) {
        is_no_worse(outcome.digitized, part, settings.persistence)
      }
  }

  if Study(catalog, settings, rules) returns found
      and outcome_of(rival, records, found, settings) returns outcome {
    prove redate(records, rival.rules).usages == records.usages.values()
    groups = records.groups()
    full = trials.run(groups, found.axis, settings.trials, settings.seed)
    trimmed = trials.run_trimmed(groups, found.axis, settings.trials, settings.seed)
    trimmed_trials_are_no_worse(
      outcome.whole, found.whole, trimmed, full, :whole, found.axis, settings,
    )
    if found.digitized is some(part) {
      trimmed_trials_are_no_worse(
        outcome.digitized, part, trimmed, full, :digitized, found.axis, settings,
      )
    }
  }
}

proof fn trimmed_trials_are_no_worse(
  percents: [Int],
  series: Series,
  trimmed: [Trial],
  full: [Trial],
  scope: Scope,
  axis: Axis,
  settings: Settings,
) {
  require series.bars.size == axis.slot_count(),
    study.has_true_peaks(series, full, scope, axis, settings)
  require trimmed.size == full.size,
    every at, trial in trimmed { trials.is_trimmed_from(trial, full[at], axis) }
  require are_percents_of(percents, series, trimmed, scope, axis)
  claim is_no_worse(percents, series, settings.persistence)

  prove every at, peak in series.peaks {
    percents[at] >= 100 * peak.held / peak.trials >= settings.persistence
  } by {
    peaks.trimming_keeps_it_standing(peak.hill, series.rise, trimmed, full, scope, axis)
  }
}
