// Everything that is worked out about a catalog, ready to be printed or drawn.
import ./axis { Axis, Width }
import ./catalog { Catalog }
import ./collection { Group, Scope, count_all_dated }
import ./conventions { Conventions }
import ./dating { one }
import ./histogram { Histogram, certain_in, possible_in, weight_in }
import ./peaks { Peak, Persistence, Prominence }
import ./trials { Band, Trial, TrialCount }
import ./years { Year }

// Years and a width that are left out are chosen to suit the records.
pub data Settings {
  from: Year?,
  to: Year?,
  width: Width?,
  trials: TrialCount,
  seed: Int,
  prominence: Prominence,
  persistence: Persistence,
}

// One slot of the axis. The weight is in billionths of an object, and the rest count objects.
pub data Bar { weight: Int, certain: Int, band: Band }

// `candidates` counts the histogram's peaks, of which `peaks` are those that persist. They have to
// stand `rise` billionths of an object above their valleys.
pub data Series { objects: Int, bars: List<Bar>, rise: Int, peaks: List<Peak>, candidates: Int }

pub data Study { axis: Axis, whole: Series, digitized: Series? }

// Whether any weight is earlier or later than the bins. The digitized objects' is part of this.
pub fn Study.has_weight_outside(self) -> Bool {
  @whole.bars[0].weight > 0 or @whole.bars[@axis.last_bin() + 1].weight > 0
}

// There's no digitized series unless the catalog says which objects those are.
pub fn Study.series(self, scope: Scope) -> read Series? {
  match scope {
    :whole => @whole
    :digitized => @digitized
  }
}

pub data NothingDated {}

// The bins are those that were asked for. Where no year was given, they leave no object out.
spec fn is_axis_for(axis: Axis, groups: [Group], settings: Settings, rules: Conventions) -> Bool {
  axis.follows(rules.bins)
    and (settings.width is none or settings.width == axis.width)
    and (if settings.from is some(year) {
      axis.starts_at(year)
    } else {
      every group in groups { axis.edges[1] <= group.dating.first }
    })
    and if settings.to is some(year) {
      axis.ends_at(year)
    } else {
      every group in groups { group.dating.last < axis.edges[axis.last_bin() + 1] }
    }
}

// Every dated object contributes exactly one, and each bar and its core come from the datings.
pub spec fn has_true_bars(series: Series, groups: [Group], scope: Scope, axis: Axis) -> Bool {
  series.objects == groups.sum(group => group.count(scope))
    and series.bars.sum(bar => bar.weight) == one * series.objects
    and series.bars.size == axis.slot_count()
    and every slot, bar in series.bars {
      bar.weight == weight_in(groups, scope, axis, slot)
        and bar.certain == certain_in(groups, scope, axis, slot)
    }
}

spec fn has_true_bands(series: Series, results: [Trial], scope: Scope) -> Bool {
  every slot, bar in series.bars { trials.is_band_of(bar.band, results, scope, slot) }
}

// The peaks are judged by the prominence and the persistence that were asked for.
pub spec fn has_true_peaks(
  series: Series,
  results: [Trial],
  scope: Scope,
  axis: Axis,
  settings: Settings,
) -> Bool {
  heights = peaks.heights_of(series.bars.map(bar => bar.weight), axis)
  rise = series.rise
  peaks.is_required_rise(rise, heights, settings.prominence)
    and peaks.all_persist(series.peaks, heights, rise, settings.persistence, results, scope, axis)
    and if peaks.hills(heights, rise) returns candidates {
      series.candidates == candidates.size
        and peaks.none_is_missed(
          series.peaks, candidates, rise, settings.persistence, results, scope, axis,
        )
    }
}

// Nothing is drawn below the objects that must be in a slot, or above those that might be.
spec fn is_possible(series: Series, groups: [Group], scope: Scope, axis: Axis) -> Bool {
  every slot, bar in series.bars {
    0 <= one * bar.certain <= bar.weight <= one * possible_in(groups, scope, axis, slot)
      and bar.certain <= bar.band.low <= bar.band.high <= possible_in(groups, scope, axis, slot)
  }
}

spec fn is_series_of(
  series: Series,
  groups: [Group],
  scope: Scope,
  axis: Axis,
  results: [Trial],
  settings: Settings,
) -> Bool {
  has_true_bars(series, groups, scope, axis)
    and has_true_bands(series, results, scope)
    and has_true_peaks(series, results, scope, axis, settings)
    and is_possible(series, groups, scope, axis)
}

spec fn is_within(part: Series, whole: Series) -> Bool {
  part.objects <= whole.objects
    and part.bars.size == whole.bars.size
    and every slot, bar in part.bars {
      bar.weight <= whole.bars[slot].weight
        and bar.certain <= whole.bars[slot].certain
        and bar.band.low <= whole.bars[slot].band.low
        and bar.band.high <= whole.bars[slot].band.high
    }
}

pub fn Study.new(catalog: Catalog, settings: Settings, rules: Conventions) -> Study {
  spec dated = catalog.collection.groups()
  claim (fails NothingDated) == dated.is_empty()
  claim if settings.width is none and not dated.is_empty() { succeeds }
  claim if succeeds { is_axis_for(result.axis, dated, settings, rules) }
  claim if succeeds { (result.digitized is not none) == catalog.has_digitized }

  // Both series come from the same trials, which are as many as were asked for, from that seed.
  claim if succeeds
      and trials.run(dated, result.axis, settings.trials, settings.seed) returns drawn {
    is_series_of(result.whole, dated, :whole, result.axis, drawn, settings)
      and if result.digitized is some(part) {
        is_series_of(part, dated, :digitized, result.axis, drawn, settings)
      }
  }

  claim if succeeds and result.digitized is some(part) { is_within(part, result.whole) }

  // Each dated record weighs exactly one, and no other record weighs anything.
  claim if succeeds {
    result.whole.bars.sum(bar => bar.weight)
      == one * count_all_dated(catalog.collection.added, :whole)
  }

  claim if succeeds and result.digitized is some(part) {
    part.bars.sum(bar => bar.weight) == one * count_all_dated(catalog.collection.added, :digitized)
  }

  groups = catalog.collection.groups()
  axis = axis_for(groups, settings, rules)
  results = trials.run(groups, axis, settings.trials, settings.seed)
  whole = series(groups, :whole, axis, results, settings)
  if not catalog.has_digitized { return Study { axis, whole, digitized: none } }

  digitized = series(groups, :digitized, axis, results, settings)
  prove every slot, bar in digitized.bars {
    bar.weight <= whole.bars[slot].weight
      and bar.certain <= whole.bars[slot].certain
      and bar.band.low <= whole.bars[slot].band.low
      and bar.band.high <= whole.bars[slot].band.high
  } by {
    histogram.digitized_is_within_whole(groups, axis, slot)
    trials.digitized_band_is_lower(bar.band, whole.bars[slot].band, results, slot)
  }

  Study { axis, whole, digitized }
}

fn axis_for(groups: [Group], settings: Settings, rules: Conventions) -> Axis {
  claim (fails NothingDated) == groups.is_empty()
  claim if settings.width is none and not groups.is_empty() { succeeds }
  claim if succeeds { is_axis_for(result, groups, settings, rules) }

  earliest = groups.map(group => group.dating.first).min() else fail NothingDated {}
  latest = groups.map(group => group.dating.last).max() else fail NothingDated {}
  first = settings.from else min(earliest, settings.to else earliest)
  last = settings.to else max(latest, first)
  Axis(first, last, settings.width, rules.bins)
}

fn series(
  groups: [Group],
  scope: Scope,
  axis: Axis,
  results: [Trial],
  settings: Settings,
) -> Series {
  proved require every trial in results { trials.is_trial_of(trial, groups, axis) }
  claim has_true_bars(result, groups, scope, axis)
  claim has_true_bands(result, results, scope)
  claim has_true_peaks(result, results, scope, axis, settings)
  claim is_possible(result, groups, scope, axis)

  spread = Histogram(groups, scope, axis)
  heights = peaks.heights_of(spread.weights, axis)
  rise = peaks.required_rise(heights, settings.prominence)
  bars = List.filled_by(axis.slot_count(), slot => {
    Bar {
      weight: spread.weights[slot],
      certain: spread.certain[slot],
      band: trials.band(results, scope, slot),
    }
  })

  prove every slot, bar in bars {
    bar.certain <= bar.band.low and bar.band.high <= possible_in(groups, scope, axis, slot)
  } by {
    trials.band_is_possible(bar.band, results, groups, scope, axis, slot)
  }

  Series {
    objects: groups.sum(group => group.count(scope)),
    bars,
    rise,
    peaks: peaks.find(heights, rise, settings.persistence, results, scope, axis),
    candidates: peaks.hills(heights, rise).size,
  }
}
