// The commands with --rival.
import csv
import server/scenarios { CommandResult, run_command, write_file }
import ./main { with_tool }
import ./main_peaks { peaks_header }

const narrow = "about = 4\nlatest_year = 2025\n"
const wide = "about = 200\nmargins = even\n"

const two_peaks = "date,digitized\n"
  + "1815,no\n".repeat(3)
  + "about 1825,no\n".repeat(8)
  + "1835,no\n".repeat(3)
  + "1845,yes\n".repeat(8)
  + "1840s,no\n".repeat(2)

test "table adds each peak's rival percent, and the summary names those that depend"
    with scenarios {
  with_tool(() => {
    write_file("ours.txt", narrow)
    write_file("wide.txt", wide)
    expect run_command("table - --bin 10 -c ours.txt --rival wide.txt", input: two_peaks)
      == CommandResult {
        stdout: """
          years,first,last,weight,certain,low,high,peak_percent,rival_percent,digitized_weight,digitized_certain,digitized_low,digitized_high,digitized_peak_percent,digitized_rival_percent
          1810–1819,1810,1819,3,3,3,3,,,0,0,0,0,,
          1820–1829,1820,1829,8,8,8,8,100,0,0,0,0,0,,
          1830–1839,1830,1839,3,3,3,3,,,0,0,0,0,,
          1840–1849,1840,1849,10,10,10,10,100,100,8,8,8,8,100,100

          """,
        stderr: """
          24 records: 24 dated, 0 undated, 0 not understood
          whole collection: 2 of 2 peaks persist: 1820–1829 (100% of trials), 1840–1849 (100% of trials)
          digitized: 1 of 1 peak persists: 1840–1849 (100% of trials)
          rival wide.txt: 0 kept as usual, 0 left out
          whole collection: 1820–1829 depends on the conventions (0% of trials under wide.txt)

          """,
      }
  })
}

test "draw takes rivals too, and has table's summary" with scenarios {
  with_tool(() => {
    write_file("ours.txt", narrow)
    write_file("wide.txt", wide)
    options = "- --bin 10 -c ours.txt --rival wide.txt"
    drawn = run_command("draw {options}", input: two_peaks)
    expect drawn.stderr == run_command("table {options}", input: two_peaks).stderr
    expect drawn.stdout.contains(">rival wide.txt: ") and drawn.stdout.contains(">100%, rival 0%<")
  })
}

test "each peak is judged by its own worst rival" with scenarios {
  catalog = "date\n"
    + "1815\n".repeat(3)
    + "First kiln\n".repeat(8)
    + "1835\n".repeat(3)
    + "Second kiln\n".repeat(10)
    + "1855\n"
    + "1865\n".repeat(10)
  with_tool(() => {
    write_file("ours.txt", narrow + "\"First kiln\" = about 1825\n\"Second kiln\" = 1840s\n")
    write_file("wide.txt", wide)
    write_file("moved.txt", `"second kiln" = 1860s`)
    done =
      run_command("peaks - --bin 10 -c ours.txt --rival wide.txt --rival moved.txt", input: catalog)
    expect done.exit_code == 0 and done.stdout == peaks_header + """
      whole,1820–1829,100,0,First kiln,8,8
      whole,1840–1849,100,0,Second kiln,10,10
      whole,1860–1869,100,100,1865,10,10

      """
    expect done.stderr.lines()[4..] == [
      "whole collection: 1820–1829 depends on the conventions (0% of trials under wide.txt)",
      "whole collection: 1840–1849 depends on the conventions (0% of trials under moved.txt)",
    ]
  })
}

test "a rival changes nothing in the table but its own columns" with scenarios {
  command = "table - --bin 10 --trials 50 {each("", "--from 1820 --to 1839")}"
  with_tool(() => {
    write_file("wide.txt", wide + "bins = strict")
    with_rival = csv.rows(run_command("{command} --rival wide.txt", input: two_peaks).stdout, ',')
    expect with_rival.map(row => row[..8] + row[9..14])
      == csv.rows(run_command(command, input: two_peaks).stdout, ',')
  })
}

test "a rival neither drops a record nor adds one" with scenarios {
  catalog = "date\n" + "1800s\n".repeat(3) + "1815\n" + "Regency\n".repeat(5)
  with_tool(() => {
    write_file("ours.txt", "hundreds = decade")
    write_file("other.txt", "hundreds = unread\n\"Regency\" = 1811-1819")
    done = run_command("table - --bin 10 -c ours.txt --rival other.txt", input: catalog)
    expect done.exit_code == 0 and done.stdout == """
      years,first,last,weight,certain,low,high,peak_percent,rival_percent
      1800–1809,1800,1809,3,3,3,3,100,100
      1810–1819,1810,1819,1,1,1,1,,

      """
    expect done.stderr.ends_with("\nrival other.txt: 3 kept as usual, 5 left out\n")
  })
}

test "a rival keeps the usual bins, and what it sends far outside them fills no valley"
    with scenarios {
  catalog = "date\n" + "1825\n".repeat(10) + "before 1826\n".repeat(20)
  with_tool(() => {
    write_file("ours.txt", "before = 5")
    write_file("far.txt", "before = 1500\nmargins = even\nbins = strict")
    done = run_command("table - --bin 10 -c ours.txt --rival far.txt", input: catalog)
    expect done.exit_code == 0 and done.stdout == """
      years,first,last,weight,certain,low,high,peak_percent,rival_percent
      1820–1829,1820,1829,30,30,30,30,100,100

      """
  })
}

test "a rival's trials have the usual number and seed" with scenarios {
  // Under the rival, the peak stands when the kiln falls in the 1820s, as it does in 88 of the 100
  // trials in the test of --persistence.
  catalog = "date,digitized\n1825,yes\nkiln,yes"
  with_tool(() => {
    write_file("ours", `"kiln" = 1826`)
    write_file("rival", `"kiln" = 1820-1831`)
    command = "table - --bin 10 -c ours --rival rival --trials 100 --persistence"
    expect run_command("{command} 88", input: catalog).stderr.ends_with("0 left out\n")
    expect run_command("{command} 89", input: catalog).stderr
      .ends_with("digitized: 1820–1829 depends on the conventions (88% of trials under rival)\n")

    reseeded = run_command("{command} 100 --seed 2", input: catalog).stderr
    expect reseeded.ends_with("% of trials under rival)\n") and not reseeded.contains("(88%")
  })
}

// This is the one that README.md gives.
const readme_rival = """
  about = 50
  about_bc = 100
  doubtful = 25
  before = 100
  after = 100
  margins = even
  """

test "the wide rival finds the peaks that rounding makes, and spares one of firm dates"
    with scenarios {
  even: List<Text> = List.filled_by(3000, at => {
    year = 1600 + at / 10
    if at % 10 < 4 {
      "c. {(year + 25) / 50 * 50}"
    } else if at % 10 < 6 {
      "before {year / 100 * 100 + 100}"
    } else {
      "{year}"
    }
  })

  catalog = "date\n{even.join("\n")}\n" + "1823\n".repeat(300)
  with_tool(() => {
    write_file("wide.txt", readme_rival)
    done = run_command("peaks - --bin 10 --trials 50 --rival wide.txt", input: catalog)
    var rows = csv.rows(done.stdout, ',')[1..].map(row => "{row[1]} {row[3]}")
    rows.dedup()
    expect rows == [
      "1600–1609 0", "1640–1659 0", "1690–1699 0", "1740–1759 0", "1790–1799 0", "1820–1829 100",
      "1840–1859 0", "1890–1899 0",
    ]
  })
}

test "a bad rival stops the run as a bad conventions file does" with scenarios {
  command = "{each("table", "draw", "peaks")} pottery.csv"
  with_tool(() => {
    write_file("wide.txt", wide)
    write_file("bad.txt", "\nabout = lots")
    for name in ["bad.txt", "missing.txt"] {
      expect run_command("{command} --rival wide.txt --rival {name}")
        == run_command("{command} -c {name}")
    }

    write_file("ours.txt", "short_bc = full\n\"Ptolemaic\" = 332-30 BC")
    write_file("other.txt", "short_bc = unread")
    expect run_command("{command} -c ours.txt --rival other.txt") == CommandResult {
      exit_code: 1,
      stderr: "datehist: other.txt: the inherited \"ptolemaic\" = 332-30 BC: "
        + "the second date could be shortened or in full\n",
    }
  })
}
