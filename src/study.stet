// Everything that is worked out about a catalog, ready to be printed or drawn.
import ./axis { Axis, Width }
import ./catalog { Catalog }
import ./collection { Group, Scope }
import ./conventions { Conventions }
import ./dating { one }
import ./histogram { Histogram }
import ./peaks { Peak, Persistence, Prominence }
import ./trials { Band, Trial, TrialCount }
import ./years { Year }

// Years and a width that are left out are chosen to suit the records.
pub data Settings {
  from: Year?,
  to: Year?,
  width: Width?,
  trials: TrialCount,
  seed: Int,
  prominence: Prominence,
  persistence: Persistence,
}

// One slot of the axis. The weight is in billionths of an object, and the rest count objects.
pub data Bar { weight: Int, certain: Int, band: Band }

// `candidates` counts the histogram's peaks, of which `peaks` are those that persist.
pub data Series { objects: Int, bars: List<Bar>, peaks: List<Peak>, candidates: Int }

pub data Study { axis: Axis, whole: Series, digitized: Series? }

pub data NothingDated {}

pub fn Study.new(catalog: Catalog, settings: Settings, rules: Conventions) -> Study {
  groups = catalog.collection.groups()
  axis = axis_for(groups, settings, rules)
  results = trials.run(groups, axis, settings.trials, settings.seed)
  Study {
    axis,
    whole: series(groups, :whole, axis, results, settings),
    digitized: if catalog.has_digitized {
      series(groups, :digitized, axis, results, settings)
    } else {
      none
    },
  }
}

fn axis_for(groups: [Group], settings: Settings, rules: Conventions) -> Axis {
  earliest = groups.map(group => group.dating.first).min() else fail NothingDated {}
  latest = groups.map(group => group.dating.last).max() else fail NothingDated {}
  first = settings.from else min(earliest, settings.to else earliest)
  last = settings.to else max(latest, first)
  Axis(first, last, settings.width, rules.bins)
}

fn series(
  groups: [Group],
  scope: Scope,
  axis: Axis,
  results: [Trial],
  settings: Settings,
) -> Series {
  claim result.objects == groups.sum(group => group.count(scope))
  claim result.bars.sum(bar => bar.weight) == one * result.objects

  spread = Histogram(groups, scope, axis)
  rise = peaks.required_rise(spread.weights, settings.prominence)
  Series {
    objects: groups.sum(group => group.count(scope)),
    bars: List.filled_by(axis.slot_count(), slot => {
      Bar {
        weight: spread.weights[slot],
        certain: spread.certain[slot],
        band: trials.band(results, scope, slot),
      }
    }),
    peaks: peaks.find(spread.weights, rise, settings.persistence, results, scope),
    candidates: peaks.hills(spread.weights, rise).size,
  }
}
