// Tries the labeled peaks under rival conventions. It only reads the study, and never changes it.
import ./collection { Collection, Scope, Usage }
import ./conventions { Conventions }
import ./peaks { Persistence }
import ./phrases { Reading }
import ./study { Settings, Study }
import ./trials

pub data Rival { name: Text, rules: Conventions }

// What came of one rival. Each list has the percentage of its trials in which each peak stands.
pub data Outcome {
  rival: Text,
  kept: Int,      // the dated records that it can't date
  left_out: Int,  // the records that only it dates
  whole: List<Int>,
  digitized: List<Int>,
}

fn Outcome.percents(self, scope: Scope) -> [Int] {
  match scope {
    :whole => @whole
    :digitized => @digitized
  }
}

// The outcomes are in the order in which the rivals were given.
pub data Judgment { outcomes: List<Outcome>, persistence: Persistence }

// How a peak does under its worst rival.
pub data Verdict { percent: Int, rival: Text, is_dependent: Bool }

pub fn judge(given: [Rival], records: Collection, found: Study, settings: Settings) -> Judgment {
  Judgment {
    outcomes: given.map(rival => outcome_of(rival, records, found, settings)),
    persistence: settings.persistence,
  }
}

pub fn Judgment.has_rivals(self) -> Bool { not @outcomes.is_empty() }

// `at` is the peak's position in its series. With no rivals, there's no verdict.
pub fn Judgment.verdict(self, scope: Scope, at: Int) -> Verdict? {
  worst = try @outcomes.min_by(outcome => outcome.percents(scope)[at])
  percent = worst.percents(scope)[at]
  Verdict { percent, rival: worst.rival, is_dependent: percent < @persistence }
}

fn outcome_of(rival: Rival, records: Collection, found: Study, settings: Settings) -> Outcome {
  Redating { usages, kept, left_out } = redate(records, rival.rules)
  results = trials.run_near(collection.grouped(usages), found.axis, settings.trials, settings.seed)
  whole = peaks.standing_percents(found.whole.peaks, found.whole.rise, results, :whole, found.axis)
  digitized: List<Int> = if found.digitized is some(part) {
    peaks.standing_percents(part.peaks, part.rise, results, :digitized, found.axis)
  } else {
    []
  }

  Outcome { rival: rival.name, kept, left_out, whole, digitized }
}

data Redating { usages: List<Usage>, kept: Int, left_out: Int }

// A rival changes the objects' dates, and never which objects count.
fn redate(records: Collection, rules: Conventions) -> Redating {
  var usages = List<Usage>(), kept = 0, left_out = 0
  for phrase, usage in records.usages {
    var reading: Reading = usage.reading
    match (usage.reading, phrases.read(phrase, rules)) {
      (:dated(_), :dated(dating)) => reading = :dated(dating)
      (:dated(_), _) => kept += usage.records
      (_, :dated(_)) => left_out += usage.records
      else => {}
    }

    usages.push(Usage { ..usage, reading })
  }

  Redating { usages, kept, left_out }
}
