import ./study { Bar }
import ./trials { Band }

fn series_of(tenths: [Int]) -> Series {
  bars = tenths.map(count => Bar {
    weight: count * one / 10,
    certain: 0,
    band: Band { low: 0, high: 0 },
  })

  Series { objects: tenths.sum() / 10, bars, rise: 1, peaks: [], candidates: 0 }
}

test "each bin is compared with the collection as a whole" {
  compared = Comparison {
    whole: series_of([0, 80, 5, 0, 15]),
    digitized: series_of([0, 20, 5, 0, 15]),
  }

  expect compared.overall_percent() == 40.0
  expect compared.fair_share(1) == 3.2
  expect [1, 2, 3].map(bin => compared.percent(bin)) == [25.0, 100.0, 0.0]

  svg = compared.draw_percentages(Axis(1800, 1829, 10, :round), 0.0, 100.0).xml()
  expect svg.contains(`"percent" d="M73.00 100.00V75.00H401.67V100.00z"`)
  expect svg.contains(`"percent faint" d="M403.67 100.00V0.00H732.33V100.00z"`)
  expect svg.contains(`"fair" d="M72.00 60.00H1064.00"`)
}
