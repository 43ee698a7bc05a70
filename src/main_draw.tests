// What `draw` says in the picture. picture.tests measures its shapes.
import server/scenarios { run_command, write_file }
import ./main { edge_line, pottery_summary, with_tool }

test "draw makes an SVG whose text is escaped" with scenarios {
  with_tool(() => {
    drawn = run_command("draw pottery.csv --bin 10 --to 1835 --title 'Pots & <pans>'")
    expect drawn.exit_code == 0 and drawn.stderr == "{pottery_summary}{edge_line}\n"
    expect drawn.stdout.starts_with("<svg ") and drawn.stdout.ends_with("</svg>\n")
    expect drawn.stdout.contains(">Pots &amp; &lt;pans&gt;<")
    expect drawn.stdout.contains("1820–1829: 1.3 expected, 1 certain, 1 to 2 in the trials")
    expect drawn.stdout.contains("2 dated objects · 0.2 later than shown")
  })
}

test "the picture says how it was made" with scenarios {
  with_tool(() => {
    usual = run_command("draw pottery.csv").stdout
    expect usual.contains("1,000 trial datings from seed 1.") and usual.contains("at least 75% of")

    write_file("ours", "about = 3")
    ours =
      run_command("draw pottery.csv -c ours --trials 1234 --seed 98765 --persistence 95").stdout
    expect ours.contains("1,234 trial datings from seed 98765.")
      and ours.contains("at least 95% of")
    expect ours.contains("1817–1823, likeliest 1820")
  })
}

test "the digitized objects are compared, if the catalog says which they are" with scenarios {
  with_tool(() => {
    expect run_command("draw pottery.csv").stdout.contains("whole collection, 50.0%")
    expect not run_command("draw -", input: "date\n1820").stdout.contains("Digitized")

    nothing_digitized = run_command("draw -", input: "date,digitized\n1820,no").stdout
    expect nothing_digitized.contains("0 dated objects · no peaks")
    expect not nothing_digitized.contains("NaN")
  })
}

test "the picture lists the commonest unread phrases, and the summary lists them all"
    with scenarios {
  odd: List<Text> = List.filled_by(14, at => "reign {at + 10}")
  with_tool(() => {
    drawn = run_command("draw -", input: "date\n1820\n{odd.join("\n")}\nreign 23")
    expect drawn.stdout.contains("“reign 23”") and drawn.stdout.contains("2 records · not a known")
    expect drawn.stdout.count("“reign ") == 12 and drawn.stdout.contains("and 2 more phrases")
    expect drawn.stdout.contains("1810–1830, likeliest 1820")
    for phrase in odd { expect drawn.stderr.contains("\"{phrase}\"") }
  })
}

test "the order of the records doesn't change the picture, even where they tie" with scenarios {
  // The first three have the same possible years, with different weights, and the rest are unread.
  rows: List<Text> = ["1810-1830", "about 1820", "1815-1825?", "Ming", "Qing"]
  forward = "date\n" + "{rows.join("\n")}\n".repeat(20)
  backward = "date\n" + "{rows.reversed().join("\n")}\n".repeat(20)
  with_tool(() => {
    first = run_command("draw - --trials 5", input: forward)
    expect first.exit_code == 0
    expect run_command("draw - --trials 5", input: backward).stdout == first.stdout
  })
}
