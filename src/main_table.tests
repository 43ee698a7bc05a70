// The bins that `table` prints, and the summary that comes with them.
import csv
import server/scenarios { CommandResult, run_command, write_file }
import ./main { edge_line, pottery_summary, with_tool }
import ./samples { View }
import ./years

const header = "years,first,last,weight,certain,low,high,peak_percent\n"

test "table prints the bins, and lists what wasn't understood" with scenarios {
  with_tool(() => {
    expect run_command("table pottery.csv --bin 10 --to 1835") == CommandResult {
      stdout: """
        years,first,last,weight,certain,low,high,peak_percent,digitized_weight,digitized_certain,digitized_low,digitized_high,digitized_peak_percent
        1810–1819,1810,1819,0.166666666,0,0,1,,0,0,0,0,
        1820–1829,1820,1829,1.333333334,1,1,2,,1,1,1,1,100
        1830–1839,1830,1839,0.333333333,0,0,1,,0,0,0,0,
        later,1840,,0.166666667,0,0,1,,0,0,0,0,

        """,
      stderr: "{pottery_summary}{edge_line}\n",
    }
  })
}

test "a phrase can't send control characters to the terminal" with scenarios {
  with_tool(() => {
    summary = run_command("table -", input: "date\n1820\n\"Ming\u{1b}[2J\nQing\"").stderr
    expect summary.lines().size == 3 and not summary.contains("\u{1b}")
  })
}

test "an ambiguous BC pair adds nothing to the histogram until short_bc is set" with scenarios {
  catalog = "id,date\n1,475 BC\n2,480-70 BC\n3,480-470 BC\n4,1820-04-31\n"
  with_tool(() => {
    listed = run_command("table - --bin 100", input: catalog)
    expect listed.exit_code == 0 and listed.stdout == header + "499–400 BC,-499,-400,2,2,2,2,100\n"
    expect listed.stderr.contains(
      `not understood: "480-70 BC": the second date could be shortened or in full (line 3)`
    )

    printed = run_command("conventions").stdout
    write_file("ours", printed.replace("\nshort_bc = unread\n", "\nshort_bc = shortened\n"))
    expect run_command("table - -c ours --bin 100", input: catalog).stdout
      == header + "499–400 BC,-499,-400,3,3,3,3,100\n"
  })
}

test "before a day of a year puts weight in that year, and before the year doesn't" with scenarios {
  catalog = "date\nbefore 25 December 1900\nbefore 1900\n1895\n1820\n"
  with_tool(() => {
    write_file("ours.txt", "before = 2\nmargins = even\n")
    done = run_command("table - --bin 100 -c ours.txt", input: catalog)
    expect done.exit_code == 0 and done.stdout == """
      years,first,last,weight,certain,low,high,peak_percent
      1800–1899,1800,1899,3.5,3,3,4,100
      1900–1999,1900,1999,0.5,0,0,1,

      """
  })
}

test "a year with supplied digits is counted in its own century" with scenarios {
  with_tool(() => {
    done = run_command("table - --bin 100", input: "date\nDec. [1]895\n[18]20\n")
    expect done.exit_code == 0 and done.stdout == header + "1800–1899,1800,1899,2,2,2,2,100\n"
  })
}

test "a range of days is listed, and adds nothing to the histogram" with scenarios {
  with_tool(() => {
    done = run_command("table - --bin 100", input: "date\n1820\n1901-05-03 to 28\n")
    expect done.exit_code == 0 and done.stdout == header + "1800–1899,1800,1899,1,1,1,1,100\n"
    expect done.stderr.contains(`"1901-05-03 to 28": the second number may not be a year (line 3)`)
  })
}

test "the column options choose the columns" with scenarios {
  catalog = "date,digitized,made,online\n1750,no,1820,yes"
  with_tool(() => {
    expect run_command("table -", input: catalog).stdout
      .ends_with("\n1750,1750,1750,1,1,1,1,100,0,0,0,0,\n")
    expect run_command(
      "table - --date-column made --digitized-column online",
      input: catalog,
    ).stdout.ends_with("\n1820,1820,1820,1,1,1,1,100,1,1,1,1,100\n")
  })
}

test "the table has no year zero" with scenarios {
  with_tool(() => {
    expect run_command("table - --from 1BC", input: "date\n2 BC - AD 2\n").stdout == """
      years,first,last,weight,certain,low,high,peak_percent
      earlier,,-2,0.25,0,0,1,
      1 BC,-1,-1,0.25,0,0,1,
      AD 1,1,1,0.25,0,0,1,
      AD 2,2,2,0.25,0,0,1,

      """
  })
}

test "the short bins at the change of era have just their own years, in both series"
    with scenarios {
  catalog = "Date;Digitised\n12 BC;yes\n3 BC;no\n3 BC;\n5 BC-AD 5;Y\nAD 7;0\n"
    + "AD 15;true\nAD 15;false\n".repeat(3)
  with_tool(() => {
    done = run_command("table - --bin 10", input: catalog)
    expect done.exit_code == 0 and done.stdout == """
      years,first,last,weight,certain,low,high,peak_percent,digitized_weight,digitized_certain,digitized_low,digitized_high,digitized_peak_percent
      19–10 BC,-19,-10,1,1,1,1,,1,1,1,1,
      9–1 BC,-9,-1,2.5,2,2,3,,0.5,0,0,1,
      AD 1–9,1,9,1.5,1,1,2,,0.5,0,0,1,
      AD 10–19,10,19,6,6,6,6,100,3,3,3,3,100

      """
  })
}

test "years that end before the records start are empty" with scenarios {
  with_tool(() => {
    expect run_command("table - --to 1700", input: "date\n1820").stdout
      .ends_with("percent\n1700,1700,1700,0,0,0,0,\nlater,1701,,1,1,1,1,\n")
  })
}

test "bins and centuries each follow their own convention" with scenarios {
  (bins, centuries, rows) = each(
    ("round", "round", "1700–1799: 1"),
    ("round", "strict", "1700–1799: 0.99, 1800–1899: 0.01"),
    ("strict", "round", "1601–1700: 0.01, 1701–1800: 0.99"),
    ("strict", "strict", "1701–1800: 1"),
  )
  with_tool(() => {
    write_file("ours", "bins = {bins}\ncenturies = {centuries}")
    printed = run_command("table - -c ours --bin 100", input: "date\n18th century").stdout
    cells = csv.rows(printed, ',')[1..]
    expect cells.map(row => "{row[0]}: {row[3]}").join(", ") == rows
  })
}

test "--from is rounded outward to a strict bin, and peaks are judged on those bins"
    with scenarios {
  catalog = "date\n1600\n" + "18th century\n".repeat(9) + "1800\n" + "1901\n".repeat(3)
  with_tool(() => {
    write_file("ours.txt", "bins = strict\ncenturies = strict\nlatest_year = 2025\n")
    done = run_command("table - -c ours.txt --bin 100 --from 1650 --prominence 31", input: catalog)
    expect done.exit_code == 0 and done.stdout == """
      years,first,last,weight,certain,low,high,peak_percent
      earlier,,1600,1,1,1,1,
      1601–1700,1601,1700,0,0,0,0,
      1701–1800,1701,1800,10,10,10,10,100
      1801–1900,1801,1900,0,0,0,0,
      1901–2000,1901,2000,3,3,3,3,

      """
    expect done.stderr.ends_with("\n{edge_line}\n")
  })
}

test "the order of the records doesn't change the trials, and the seed does" with scenarios {
  rows: List<Text> = List.filled_by(60, at => "about {1800 + at % 7},{at % 2}")
  forward = "date,digitized\n{rows.join("\n")}"
  backward = "date,digitized\n{rows.reversed().join("\n")}"
  with_tool(() => {
    first = run_command("table - --trials 5", input: forward)
    expect first.exit_code == 0
    expect run_command("table - --trials 5", input: backward) == first
    expect run_command("table - --trials 5 --seed 2", input: forward).stdout != first.stdout
  })
}

// Each phrase with its first and last year as they're written, or with zeros if it isn't dated.
pub table Sample | phrase: Str     | first: Int | last: Int {
  year           | "AD 5"          | 5          | 5
  same_year      | "5 CE"          | 5          | 5
  decade         | "20s BC"        | -29        | -20
  across         | "3 BC - AD 12"  | -3         | 12
  century        | "first century" | 1          | 99
  year_zero      | "AD 0"          | 0          | 0
  reign          | "Augustus"      | 0          | 0
  undated        | "n.d."          | 0          | 0
}

pub data Row { sample: Sample, is_digitized: Bool }

fn Sample.years(self) -> List<Int> {
  List.filled_by(@last - @first + 1, at => @first + at).filter(number => number != 0)
}

// Expects the cells for a weight and a core, for the years written from `first` to `last`.
fn expect_bin(cells: [Text], rows: [Row], first: Int, last: Int) {
  var weight = 0.0, certain = 0
  for row in rows {
    possible = row.sample.years()
    inside = possible.count(number => first <= number <= last)
    if inside == 0 { continue }
    weight += F64(inside) / F64(possible.size)
    if inside == possible.size { certain += 1 }
  }

  expect cells[0].to_float() is some(printed) and (printed - weight).abs() <= 1e-9 * F64(rows.size)
  expect cells[1].to_int() == certain
}

test "the table and the summary match a model that counts years" (others: List<Row>, view: View)
    with scenarios {
  rows = others + [Row { sample: :across, is_digitized: false }]
  catalog = rows.map(row => "{row.sample.phrase},{row.is_digitized}\n").join("")
  shown = "--from={years.number(min(view.a, view.b))} --to={years.number(max(view.a, view.b))}"
  with_tool(() => {
    write_file("ours", "bins = {view.start.name}")
    done = run_command(
      "table - -c ours {shown} --bin {view.width + 1} --trials 3",
      input: "date,digitized\n{catalog}",
    )
    expect done.exit_code == 0

    for cells in csv.rows(done.stdout, ',')[1..] {
      first = cells[1].to_int() else years.number(years.earliest)
      last = cells[2].to_int() else years.latest
      expect first != 0 and last != 0
      expect_bin(cells[3..], rows, first, last)
      expect_bin(cells[8..], rows.filter(row => row.is_digitized), first, last)
    }

    is_any_outside = rows.any(row => row.sample.years().any(number => {
      number < years.number(view.axis().edges[1])
        or number >= years.number(view.axis().edges[view.axis().last_bin() + 1])
    }))

    expect done.stderr.ends_with("\n{edge_line}\n") == is_any_outside

    dated = rows.count(row => row.sample.first != 0)
    undated = rows.count(row => row.sample == :undated)
    expect done.stderr.contains(
      ": {dated} dated, {undated} undated, {rows.size - dated - undated} not understood\n"
    )
    for sample in [Sample.year_zero, :reign] {
      lines =
        List.filled_by(rows.size, at => at + 2).filter(line => rows[line - 2].sample == sample)
      listed =
        done.stderr.lines().filter(line => line.starts_with("not understood: \"{sample.phrase}\""))
      expect listed.size == min(lines.size, 1)
      expect listed.all(entry => entry.ends_with(" {lines.map(line => "{line}").join(", ")})"))
    }
  })
}
