// These tests run the real main on a simulated machine, as those in main_*.tests do. Here are the
// commands that need no catalog, the conventions file, --out and the exit codes.
import server/scenarios { CommandResult, read_file, run_command, write_file }

const pottery = """
  title,date,digitized
  Jug,1820s,yes
  Cup,1815-1844,no
  Pot,Ming,yes
  Fan,n.d.,no
  Urn,Ming,no
  """

pub const edge_line =
  "Peaks are judged only within the years shown, so one at an edge may be missed."

pub const pottery_summary = """
  5 records: 2 dated, 1 undated, 2 not understood
  not understood: "Ming": not a known way to write a date (lines 4, 6)
  whole collection: 0 of 1 peak persists
  digitized: 1 of 1 peak persists: 1820–1829 (100% of trials)

  """

pub fn with_tool(scene: fn()) {
  scenarios.run(main, autostart: false, files: [("pottery.csv", pottery)], scene)
}

test "read shows what each phrase stands for" with scenarios {
  with_tool(() => {
    expect run_command("read 'about 1820' n.d. Ming") == CommandResult {
      stdout: """
        about 1820  1810–1830, likeliest 1820
        n.d.        undated
        Ming        not understood: not a known way to write a date

        """,
    }

    expect run_command("read").exit_code == 2
  })
}

test "read takes one of each form of phrase, in one run" with scenarios {
  expected = """
    about 1820                1810–1830, likeliest 1820
    late seventeenth century  1667–1699
    3rd millennium BC         2999–2000 BC
    about AD 5                6 BC–AD 15, likeliest AD 5
    18th century or later     1700–1848, likeliest 1700–1799
    mid to late 1820s         1823–1829
    1820s-30s                 1820–1839
    between 1820 and 1830?    1815–1835, likeliest 1820–1830
    after 2000                2001–2025, likeliest 2001
    n.d.                      undated
    1820 or 1850              not understood: gives two separate dates
    AD 0                      not understood: there is no year zero
    1800s                     not understood: could be a decade or a century
    1805-12                   not understood: could be a month or a range of years
    2026                      not understood: later than the latest year

    """
  quoted = expected.lines().map(line => "'{line.cut_text("  ").0}'").join(" ")
  with_tool(() => {
    write_file("ours.txt", "latest_year = 2025\n")
    expect run_command("read -c ours.txt {quoted}") == CommandResult { stdout: expected }
  })
}

test "the curator prints the conventions, edits them and passes them back" with scenarios {
  with_tool(() => {
    write_file("ours", run_command("conventions").stdout.replace("about = 10", "about = 3"))
    expect run_command("read -c ours c.1820")
      == CommandResult { stdout: "c.1820  1817–1823, likeliest 1820\n" }

    write_file("ours", "about = lots")
    expect run_command("read -c ours c.1820") == CommandResult {
      exit_code: 1,
      stderr: "datehist: ours, line 1: expected a number of years\n",
    }

    expect run_command("read -c theirs c.1820")
      == CommandResult { exit_code: 2, stderr: "datehist: theirs: no such file or folder\n" }
  })
}

test "conventions prints the curator's settings and phrases among the usual ones" with scenarios {
  with_tool(() => {
    write_file(
      "ours.txt",
      "# Ours\r\n\"Victorian\" = 1837-1901\r\nAbout=5\r\nlate = 75 - 100\r\nlatest_year = 2025\r\n",
    )
    expect run_command("conventions -c ours.txt") == CommandResult {
      stdout: """
        # Years on each side of "about 1820".
        about = 5

        # Years on each side of "about 450 BC".
        about_bc = 25

        # Years on each side of "1820?" or "probably 1820".
        doubtful = 5

        # Years that "before 1900" reaches back.
        before = 50

        # Years that "after 1900" reaches forward.
        after = 50

        # Whether those years get less likely with distance: tapered or even.
        margins = tapered

        # The early part of a century or a decade, in percent of its length.
        early = 0-33

        # The middle part.
        mid = 33-67

        # The late part.
        late = 75-100

        # The 18th century is 1700-1799 (round) or 1701-1800 (strict).
        centuries = round

        # A ten-year bin is 1820-1829 (round) or 1821-1830 (strict).
        bins = round

        # What "1800s" means: century, decade or unread.
        hundreds = unread

        # What "1805-12" means: range, month or unread.
        year_month = unread

        # What "480-70 BC" means: shortened (to 470 BC), full (to 70 BC) or unread.
        short_bc = unread

        # What "1820/30" means: alternative or range.
        slash = alternative

        # Nothing was made after this year.
        latest_year = 2025

        # Phrases of your own go in quotes, and stand for a date or for undated, as in:
        # "Victorian" = 1837-1901
        # "not recorded" = undated
        "victorian" = 1837-1901

        """,
    }
  })
}

test "dates stop at the current year, unless the conventions give another" with scenarios {
  with_tool(() => {
    now = time.date(Clock.now()).year
    expect run_command("read 'after 2020'").stdout == "after 2020  2021–{now}, likeliest 2021\n"
    write_file("ours", "latest_year = 2022")
    expect run_command("read -c ours 'after 2020'").stdout
      == "after 2020  2021–2022, likeliest 2021\n"
  })
}

test "a conventions file's lines may end in CR LF" with scenarios {
  with_tool(() => {
    write_file("ours.txt", "# Ours\r\nbefore = 2\r\nmargins = even\r\n")
    expect run_command("read -c ours.txt 'before 1900'")
      == CommandResult { stdout: "before 1900  1898–1899\n" }
  })
}

test "a bare CR in a conventions file or a rival stops the run, as in a catalog" with scenarios {
  command = each("read c.1820 -c", "peaks pottery.csv --rival")
  (file, line) = each(("# Ours\rabout = 50\r", 1), ("margins = even\n# Wider\rabout = 50\n", 2))
  with_tool(() => {
    write_file("ours.txt", file)
    expect run_command("{command} ours.txt") == CommandResult {
      exit_code: 1,
      stderr: "datehist: ours.txt, line {line}: a CR isn't followed by an LF\n",
    }
  })
}

test "a setting that's hidden behind a rare line end in a rival stops the run" with scenarios {
  with_tool(() => {
    write_file("wide.txt", "# Wider\u{2028}about = 50\n")
    expect run_command("table - --rival wide.txt", input: "date\nabout 1820\n") == CommandResult {
      exit_code: 1,
      stderr: "datehist: wide.txt, line 1: a line ends in something other than LF or CR LF\n",
    }
  })
}

test "--out saves, but never over an input" with scenarios {
  command = each("table", "draw", "peaks")
  with_tool(() => {
    expect run_command("{command} pottery.csv -o saved").stdout == ""
    expect read_file("saved") == run_command("{command} pottery.csv").stdout
    expect run_command("{command} pottery.csv -o ./pottery.csv")
      == CommandResult { exit_code: 2, stderr: "datehist: --out would overwrite pottery.csv\n" }
    expect read_file("pottery.csv") == pottery

    write_file("ours", "about = 3")
    expect run_command("{command} - -c ours -o ./ours", input: pottery)
      == CommandResult { exit_code: 2, stderr: "datehist: --out would overwrite ours\n" }
    expect read_file("ours") == "about = 3"
  })
}

test "--out never overwrites a rival" with scenarios {
  command = "{each("table", "draw", "peaks")} pottery.csv --rival first.txt --rival wide.txt"
  name = each("first.txt", "wide.txt")
  wide = "about = 200\nmargins = even\n"
  with_tool(() => {
    write_file("first.txt", wide)
    write_file("wide.txt", wide)
    expect run_command("{command} --out ./{name}")
      == CommandResult { exit_code: 2, stderr: "datehist: --out would overwrite {name}\n" }
    expect read_file(name) == wide
  })
}

test "a picture that can't be saved isn't printed instead" with scenarios {
  with_tool(() => {
    done = run_command("draw - --out nowhere/c.svg", input: "date\nabout 1820\n")
    expect done.exit_code == 3 and done.stdout == "" and done.stderr.contains("nowhere")
  })
}

test "each kind of failure has its exit code" with scenarios {
  with_tool(() => {
    write_file("latin1.csv", concat(["date\n", [0xe9]]))
    expect run_command("table latin1.csv").exit_code == 1
    expect run_command("table pottery.csv --date-column made").exit_code == 1
    expect run_command("table missing.csv").exit_code == 2
    expect run_command("table pottery.csv --persistence 50").exit_code == 2
    expect run_command("table pottery.csv --from 0").exit_code == 2
    expect run_command("table pottery.csv --from 1900 --to 1800").exit_code == 2
    expect run_command("table pottery.csv --from 9000BC --bin 1").exit_code == 2
    expect run_command("table pottery.csv -o nowhere/bins.csv").exit_code == 3
    expect run_command("table -", input: "date\nMing") == CommandResult {
      exit_code: 1,
      stderr: """
        1 record: 0 dated, 0 undated, 1 not understood
        not understood: "Ming": not a known way to write a date (line 2)
        datehist: no record has a date that was understood

        """,
    }
  })
}
