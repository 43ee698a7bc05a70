import ./study { Bar }
import ./trials { Band }

test "the bars, the core and the band are drawn to one scale" {
  empty = Bar { weight: 0, certain: 0, band: Band { low: 0, high: 0 } }
  first = Bar { weight: 5 * one / 2, certain: 1, band: Band { low: 2, high: 4 } }
  second = Bar { weight: one / 2, certain: 0, band: Band { low: 0, high: 1 } }
  series = Series {
    objects: 3,
    bars: [empty, first, second, empty],
    rise: 1,
    peaks: [],
    candidates: 0,
  }

  // With 44 for headroom, an object is 100 high.
  area = fitted(Axis(1820, 1839, 10, :round), 56.0, 500.0, bin => reach(series, bin))
  svg = draw(series, area).xml()
  expect svg.contains(
    `"spread" d="M73.00 500.00V250.00H567.00V500.00zM569.00 500.00V450.00H1063.00V500.00z"`
  )
  expect svg.contains(`"core" d="M73.00 500.00V400.00H567.00V500.00z"`)
  expect svg.contains(
    `"band" d="M72.00 100.00V100.00H568.00V400.00H1064.00V500.00H568.00V300.00H72.00z"`
  )
}

test "a sliver of weight outside the bins isn't written as 0.0" {
  bars = [one / 10 - 1, 8 * one / 10 + 1, one / 10].map(weight => Bar {
    weight,
    certain: 0,
    band: Band { low: 0, high: 1 },
  })

  expect outside_note(Series { objects: 1, bars, rise: 1, peaks: [], candidates: 0 })
    == " · under 0.1 earlier than shown · 0.1 later than shown"
}
