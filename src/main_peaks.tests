// Which peaks the commands label, and the phrases that `peaks` gives for them.
import server/scenarios { run_command }
import ./main { edge_line, with_tool }

test "a peak is labeled only if it persists" with scenarios {
  vague = "date\n" + "1600-1899\n".repeat(300)
  with_tool(() => {
    faint = run_command(
      "draw - --bin 10 --trials 200",
      input: vague + "1655\n".repeat(3) + "1855\n".repeat(12),
    ).stdout
    expect faint.contains("1 of 2 peaks persists") and faint.count(`class="peak"`) == 1
    expect faint.contains(">1850–1859</text>") and not faint.contains(">1650–1659</text>")

    firm = run_command("draw - --bin 10 --trials 200", input: vague + "1755\n".repeat(40)).stdout
    expect firm.count(`class="peak"`) == 1
    expect firm.contains(">1750–1759</text>") and firm.contains(">100% of trials</text>")
  })
}

test "--persistence is the least share of the trials that gets a label" with scenarios {
  // The peak holds when the vague object falls in the 1820s, which has 10 of its 12 years. With
  // the usual seed, that's in 88 trials of the 100.
  catalog = "date,digitized\n1825,yes\n1820-1831,yes"
  command = "{each("table", "draw")} - --bin 10 --trials 100"
  with_tool(() => {
    for persistence in [51, 75, 88, 89, 95, 100] {
      done = run_command("{command} --persistence {persistence}", input: catalog)
      is_labeled = persistence <= 88
      said = if is_labeled {
        "1 of 1 peak persists: 1820–1829 (88% of trials)"
      } else {
        "0 of 1 peak persists"
      }

      expect done.stderr.ends_with("whole collection: {said}\ndigitized: {said}\n")
      expect done.stdout.count(",88") + done.stdout.count("Peak at 1820–1829, in 88% of trials")
        == if is_labeled { 2 } else { 0 }
    }
  })
}

test "--prominence is the least rise that makes a peak" with scenarios {
  catalog = "date\n" + "1805\n".repeat(10) + "1825\n".repeat(3)
  with_tool(() => {
    expect run_command("table - --bin 10 --prominence 30", input: catalog).stderr
      .ends_with("2 of 2 peaks persist: 1800–1809 (100% of trials), 1820–1829 (100% of trials)\n")
    expect run_command("table - --bin 10 --prominence 31", input: catalog).stderr
      .ends_with("1 of 1 peak persists: 1800–1809 (100% of trials)\n")
  })
}

test "a peak as tall as the tallest bin has a prominence of 100" with scenarios {
  // The bin weighs 1.333333333, which isn't a whole number of hundreds of billionths.
  catalog = "date\n1825\n1829-1831\n"
  with_tool(() => {
    expect run_command("table - --bin 10 --prominence 100", input: catalog).stderr
      .ends_with("whole collection: 0 of 1 peak persists\n")
  })
}

test "the missing year zero doesn't split a peak in two" with scenarios {
  (phrase, width, label) = each(
    ("49 BC-AD 49", 2, "49 BC–AD 49"),
    ("49 BC-AD 49", 5, "49 BC–AD 49"),
    ("about AD 1", 2, "1 BC–AD 1"),
  )
  catalog = "date\n" + "{phrase}\n".repeat(5000)
  with_tool(() => {
    summary = run_command("table - --bin {width} --trials 100", input: catalog).stderr
    expect summary.contains("whole collection: 1 of 1 peak persists: {label} (")
  })
}

test "the edge warning is given just when some weight isn't shown" with scenarios {
  catalog = "id,date\n1,1815\n2,1821\n3,1825\n4,1845\n5,1865\n"
  (shown, is_cut) = each(
    ("", false),
    ("--to 1829", true),
    ("--from 1820", true),
    ("--from 1700 --to 1900", false),
    ("--from 1819 --to 1860", false),  // These are rounded outward to whole bins.
  )
  with_tool(() => {
    printed = run_command("table - --bin 10 {shown}", input: catalog)
    drawn = run_command("draw - --bin 10 {shown}", input: catalog)
    expect printed.exit_code == 0 and drawn.exit_code == 0 and drawn.stderr == printed.stderr
    expect printed.stderr.ends_with("\n{edge_line}\n") == is_cut
    expect drawn.stdout.contains(">{edge_line}</text>") == is_cut
    if shown == "--to 1829" {
      expect printed.stdout == """
        years,first,last,weight,certain,low,high,peak_percent
        1810–1819,1810,1819,1,1,1,1,
        1820–1829,1820,1829,2,2,2,2,
        later,1830,,2,2,2,2,

        """
    }

    expect not printed.stdout.contains("edge")
  })
}

pub const peaks_header = "series,years,peak_percent,rival_percent,phrase,records,weight\n"

test "peaks lists the phrases that make each peak, with table's summary" with scenarios {
  catalog = """
    date,digitized
    19th century,no
    "May 3, 1821",no
    1820s,no
    1820-1839,yes
    1820-1839,no
    1825,yes
    1825,yes
    1825,yes
     1825 ,no
    1835,no
    Victorian,yes
    """
  with_tool(() => {
    done = run_command("peaks - --bin 10", input: catalog)
    expect done.exit_code == 0 and done.stdout == peaks_header + """
      whole,1820–1829,100,,1825,4,4
      whole,1820–1829,100,,1820-1839,2,1
      whole,1820–1829,100,,1820s,1,1
      whole,1820–1829,100,,"May 3, 1821",1,1
      whole,1820–1829,100,,19th century,1,0.1
      digitized,1820–1829,100,,1825,3,3
      digitized,1820–1829,100,,1820-1839,1,0.5

      """
    expect done.stderr.contains("Victorian")
    expect done.stderr == run_command("table - --bin 10", input: catalog).stderr
  })
}

test "with no labeled peak, peaks prints just its header" with scenarios {
  with_tool(() => {
    done = run_command("peaks - --bin 10", input: "date\n1815-1844")
    expect done.exit_code == 0 and done.stdout == peaks_header
  })
}

test "peaks fails as table does" with scenarios {
  rest = each("missing.csv", "pottery.csv --date-column made", "pottery.csv -o nowhere/bins.csv")
  with_tool(() => {
    expect run_command("peaks {rest}") == run_command("table {rest}")
  })
}
