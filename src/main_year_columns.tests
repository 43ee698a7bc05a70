// The commands with --begin-column and --end-column.
import server/scenarios { CommandResult, run_command, write_file }
import ./main { with_tool }
import ./main_peaks { peaks_header }
import ./main_table { Row }
import ./samples

const by_years = "--begin-column begin --end-column end"

const prints = """
  date,begin,end,digitized
  1815,1700,1900,no
  Edo period,1820,1829,yes
  ,1825,1825,yes
  n.d., 1821 , 1824 ,no
  1820 (made),1820,1820,no
  Edo period,1830,1849,no
  """

test "both year columns have to be named, and be there" with scenarios {
  command = "{each("table", "draw", "peaks")} -"
  with_tool(() => {
    for option in ["--begin-column begin", "--end-column end"] {
      alone = run_command("{command} {option}", input: prints)
      expect alone.exit_code == 2 and alone.stdout == ""
      expect alone.stderr.contains("--begin-column and --end-column have to be given together")
    }

    expect run_command("{command} --begin-column begin --end-column finish", input: prints)
      == CommandResult {
        exit_code: 1,
        stderr: "datehist: -, line 1: no column is called \"finish\"\n",
      }
  })
}

test "the year columns date the records whose phrases don't" with scenarios {
  with_tool(() => {
    expect run_command("table - --bin 10 {by_years}", input: prints) == CommandResult {
      stdout: """
        years,first,last,weight,certain,low,high,peak_percent,digitized_weight,digitized_certain,digitized_low,digitized_high,digitized_peak_percent
        1810–1819,1810,1819,1,1,1,1,,0,0,0,0,
        1820–1829,1820,1829,4,4,4,4,100,2,2,2,2,100
        1830–1839,1830,1839,0.5,0,0,1,,0,0,0,0,
        1840–1849,1840,1849,0.5,0,0,1,,0,0,0,0,

        """,
      stderr: """
        6 records: 6 dated, 0 undated, 0 not understood
        5 dated from the year columns
        dated from the year columns: "Edo period": not a known way to write a date (lines 3, 7)
        dated from the year columns: "1820 (made)": not a known way to write a date (line 6)
        whole collection: 1 of 1 peak persists: 1820–1829 (100% of trials)
        digitized: 1 of 1 peak persists: 1820–1829 (100% of trials)

        """,
    }
  })
}

test "a record whose year cells can't be used stays as it is" with scenarios {
  catalog = """
    date,begin,end
    1825,soon,never
    Qing,1821,1822
    Qing,1820,
    Qing,,1829
    Qing,c. 1820,1829
    Qing,1820.5,1829
    Qing,1829,1820
    Qing,1820,2026
    n.d.,1820,9999
    n.d.,-99999999999999999999,1820
    """
  with_tool(() => {
    write_file("ours.txt", "latest_year = 2025\n")
    expect run_command("table - --bin 10 -c ours.txt {by_years}", input: catalog) == CommandResult {
      stdout: "years,first,last,weight,certain,low,high,peak_percent\n1820–1829,1820,1829,2,2,2,2,100\n",
      stderr: """
        10 records: 2 dated, 2 undated, 6 not understood
        1 dated from the year columns
        not understood: "Qing": not a known way to write a date (lines 4, 5, 6, 7, 8, 9)
        dated from the year columns: "Qing": not a known way to write a date (line 3)
        whole collection: 1 of 1 peak persists: 1820–1829 (100% of trials)

        """,
    }
  })
}

data YearRow { row: Row, begin: samples.Near, end: samples.Near }

// The model writes each usable pair of cells into the date column, and runs with no options.
test "the year columns give what the same years would as a phrase" (others: List<YearRow>)
    with scenarios {
  var given = "date,digitized,begin,end\nAD 5,no,1,2\n", rewritten = "date,digitized\nAD 5,no\n"
  var used = 0
  for YearRow { row, begin, end } in others {
    is_used = row.sample.first == 0 and begin != 0 and end != 0 and begin <= end <= 30
    ends = [begin, end].map(year => if year < 0 { "{-year} BC" } else { "AD {year}" })
    phrase: Text = if is_used { ends.join(" to ") } else { row.sample.phrase }
    given.add("{row.sample.phrase},{row.is_digitized},{begin},{end}\n")
    rewritten.add("{phrase},{row.is_digitized}\n")
    used += Int(is_used)
  }

  with_tool(() => {
    write_file("ours", "latest_year = 30")
    done = run_command("table - -c ours --trials 5 {by_years}", input: given)
    model = run_command("table - -c ours --trials 5", input: rewritten)
    expect done.exit_code == 0 and done.stdout == model.stdout
    expect done.stderr.lines()[1] == "{used} dated from the year columns"
    expect done.stderr.lines().filter(line => not line.contains("the year columns"))
      == model.stderr.lines()
  })
}

test "the year columns' count is given just with the options, even if it's 0" with scenarios {
  with_tool(() => {
    expect not run_command("table -", input: prints).stderr.contains("year columns")
    expect run_command("table - {by_years}", input: "date,begin,end\n1815,1700,1900\n,0,0").stderr
      .starts_with(
        "2 records: 1 dated, 1 undated, 0 not understood\n0 dated from the year columns\n"
      )
  })
}

test "an ambiguous BC pair is still listed, and only its year columns are used" with scenarios {
  with_tool(() => {
    done = run_command("peaks - --bin 100 {by_years}", input: "date,begin,end\n480-70 BC,-490,-460")
    expect done.stdout == peaks_header + "whole,499–400 BC,100,,490–460 BC (year columns),1,1\n"
    expect done.stderr.lines()[2]
      == `dated from the year columns: "480-70 BC": the second date could be shortened or in full (line 2)`
  })
}

test "peaks names the year columns' records by their years" with scenarios {
  catalog = """
    date,Object Begin Date,Object End Date
    1825,1825,1825
    1825,,
    Edo period,1820,1829
    Regency,1820,1829
    undated,1820,1829
    Edo period,1825,1825
    Edo period,1820,1839
    """
  ancient = """
    date,begin,end
    Classical,-450,-425
    Classical,-450,-425
    ,-480,-480
    Classical,-425,-450
    Roman,50,79
    """
  with_tool(() => {
    done = run_command(
      "peaks - --bin 10 --begin-column 'object begin date' --end-column 'object end date'",
      input: catalog,
    )
    expect done.exit_code == 0 and done.stderr.contains("Regency")
    expect done.stdout == peaks_header + """
      whole,1820–1829,100,,1820–1829 (year columns),3,3
      whole,1820–1829,100,,1825,2,2
      whole,1820–1829,100,,1825 (year columns),1,1
      whole,1820–1829,100,,1820–1839 (year columns),1,0.5

      """

    older = run_command("peaks - --bin 100 {by_years}", input: ancient)
    expect older.exit_code == 0 and older.stderr.contains("Classical")
    expect older.stdout == peaks_header + """
      whole,499–400 BC,100,,450–425 BC (year columns),2,2
      whole,499–400 BC,100,,480 BC (year columns),1,1
      whole,AD 1–99,100,,AD 50–79 (year columns),1,1

      """
  })
}

test "the picture counts the year columns' records, and lists only the phrases left out"
    with scenarios {
  catalog = "{prints}\nQing,,,no"
  with_tool(() => {
    drawn = run_command("draw - --bin 10 {by_years}", input: catalog)
    expect drawn.stderr == run_command("table - --bin 10 {by_years}", input: catalog).stderr
    expect drawn.stdout.contains(">7 records: 6 dated, 0 undated, 1 not understood. ")
    expect drawn.stdout.contains(">5 dated from the year columns<")
    expect drawn.stdout.contains("“1820 (year columns)”")
      and drawn.stdout.contains("“1820–1829 (year columns)”")
    expect drawn.stdout.contains("“Qing”")
    expect not drawn.stdout.contains("Edo") and not drawn.stdout.contains("(made)")

    plain = run_command("draw - --bin 10", input: catalog).stdout
    expect plain.contains("“Edo period”") and not plain.contains("year columns")
  })
}

test "a rival doesn't move a record that the year columns date" with scenarios {
  catalog = "date,begin,end\n" + "First kiln,1820,1829\n".repeat(3) + "1835,,\n"
  with_tool(() => {
    write_file("other.txt", `"First kiln" = 1830s`)
    done = run_command("table - --bin 10 --rival other.txt {by_years}", input: catalog)
    expect done.exit_code == 0 and done.stdout == """
      years,first,last,weight,certain,low,high,peak_percent,rival_percent
      1820–1829,1820,1829,3,3,3,3,100,100
      1830–1839,1830,1839,1,1,1,1,,

      """
    expect done.stderr.ends_with("\nrival other.txt: 3 kept as usual, 0 left out\n")
  })
}

test "a rival moves the phrases' records and not the year columns', in both series" with scenarios {
  catalog = """
    date,digitized,begin,end
    Kiln,yes,1700,1700
    Kiln,yes,1700,1700
    Kiln,yes,1700,1700
    Kiln,no,,
    Edo,no,,
    Edo,yes,1860,1869
    Edo,yes,1860,1869
    n.d.,no,1860,1869
    1865,no,,
    """
  with_tool(() => {
    write_file("ours.txt", "\"Kiln\" = 1825\n")
    write_file("moved.txt", "\"Kiln\" = 1845\n\"Edo\" = 1825\n")
    done = run_command("peaks - --bin 10 -c ours.txt --rival moved.txt {by_years}", input: catalog)
    expect done.exit_code == 0 and done.stdout == peaks_header + """
      whole,1820–1829,100,0,Kiln,4,4
      whole,1860–1869,100,100,1860–1869 (year columns),3,3
      whole,1860–1869,100,100,1865,1,1
      digitized,1820–1829,100,0,Kiln,3,3
      digitized,1860–1869,100,100,1860–1869 (year columns),2,2

      """
    expect done.stderr.lines().last_items(3) == [
      "rival moved.txt: 3 kept as usual, 1 left out",
      "whole collection: 1820–1829 depends on the conventions (0% of trials under moved.txt)",
      "digitized: 1820–1829 depends on the conventions (0% of trials under moved.txt)",
    ]
  })
}
