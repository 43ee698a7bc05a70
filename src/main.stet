// The command line. This is the only module that reads or writes anything.
import cli
import io
import system
import time
import unicode
import ./analysis { Analysis }
import ./axis
import ./catalog { Catalog }
import ./conventions { Conventions }
import ./conventions_file
import ./peaks
import ./phrases
import ./picture
import ./report
import ./rivals { Rival }
import ./study
import ./trials
import ./years

// Draws a timeline histogram of objects that are only roughly dated.
data Arguments {
  conventions: cli.File?,  // the curator's conventions, in place of the usual ones
  command: Command,
}

type Command =
  | draw(catalog: cli.FileOrDash, Options)   // draw a catalog's histogram as SVG
  | table(catalog: cli.FileOrDash, Options)  // print a catalog's bins as CSV
  | peaks(catalog: cli.FileOrDash, Options)  // print the phrases that make each peak, as CSV
  | read(phrases: Phrases)                   // show which years each phrase stands for
  | conventions                              // print the conventions, as a file to edit

data Options {
  out: cli.File?,  // save to this file, instead of printing
  title: Text = "Objects by date",  // the picture's title
  date_column: Text = "date",  // the column that has the date phrases
  digitized_column: Text?,  // the column that says yes or no, if it isn't called digitized
  begin_column: Text?,  // the column that has the first year, for a phrase that gives no date
  end_column: Text?,  // the column that has the last year, for such a phrase
  from: WrittenYear?,  // the first year to show, such as 1500 or 500BC
  to: WrittenYear?,  // the last year to show
  bin: axis.Width?,  // the years in each bin
  trials: trials.TrialCount = 1000,  // how many trial datings to run
  seed: Int = 1,  // the same seed gives the same trials
  prominence: peaks.Prominence = 10,  // a peak's least rise, in percent of the tallest bin
  persistence: peaks.Persistence = 75,  // the percentage of trials that a peak has to hold in
  rivals: List<cli.File>,  // other conventions to try the peaks under, laid over those in use
}
  where (begin_column is none) == (end_column is none),
    "--begin-column and --end-column have to be given together"

type WrittenYear = Text
  where years.from_text(it) is not none,
    "has to be a year, such as 1500 or 500BC. There is no year 0"

type Phrases = List<Text> where it.size > 0

Arguments is cli.Cli { conventions as "-c --conventions", command as "COMMAND" }

Options is cli.Cli {
  out as "-o --out",
  date_column as "--date-column NAME",
  digitized_column as "--digitized-column NAME",
  begin_column as "--begin-column NAME",
  end_column as "--end-column NAME",
  from as "--from YEAR",
  to as "--to YEAR",
  bin as "--bin YEARS",
  rivals as "--rival FILE"
}

// What a command makes of a catalog.
type Output = picture | bin_table | peak_table

type Failure = bad_contents(Text) | bad_option(Text) | read_failed(Text) | write_failed(Text)

fn main() -> u8 {
  arguments = cli.read<Arguments>("datehist") catch e { return cli.report(e) }
  run(arguments) catch failure {
    return match failure {
      :bad_contents(message) => report_error(1, message)
      :bad_option(message) | :read_failed(message) => report_error(2, message)
      :write_failed(message) => report_error(3, message)
    }
  }

  0
}

// This leads to the file that standard input is redirected from, if there is one.
fn standard_input() -> Path { "/dev/stdin" }

// Every command that saves has a catalog, whether it's named or comes by standard input.
spec fn Command.catalog(self) -> Path? {
  if self is :draw(file, _) | :table(file, _) | :peaks(file, _) {
    file.path() else standard_input()
  } else {
    none
  }
}

spec fn Command.rivals(self) -> [cli.File] {
  if self is :draw(_, options) | :table(_, options) | :peaks(_, options) {
    options.rivals
  } else {
    []
  }
}

fn run(arguments: Arguments) {
  // Nothing is saved over the catalog, the conventions or a rival, and files are changed in no
  // other way.
  claim before io.save_or_print(out, _) {
    if out is some(target) {
      arguments.command.catalog() is some(source)
        and io.is_same_file(source, target) returned false
        and (every rival in arguments.command.rivals() {
          io.is_same_file(rival.path(), target) returned false
        })
        and if arguments.conventions is some(file) {
          io.is_same_file(file.path(), target) returned false
        }
    }
  }

  claim never uses files except [files.read, io.save_or_print]

  rules_file = arguments.conventions
  rules = load_conventions(rules_file)
  match arguments.command {
    :draw(file, options) => make(:picture, file, options, rules, rules_file)
    :table(file, options) => make(:bin_table, file, options, rules, rules_file)
    :peaks(file, options) => make(:peak_table, file, options, rules, rules_file)
    :read(given) => save(none, readings_text(given, rules))
    :conventions => save(none, conventions_file.write(rules))
  }
}

// Every command that takes a catalog runs through here. The summary goes to standard error in two
// parts, so that the unread phrases are listed even if the analysis fails.
fn make(
  output: Output,
  file: cli.FileOrDash,
  options: Options,
  rules: Conventions,
  rules_file: cli.File?,
) {
  refuse_overwriting(options, file, rules_file)
  given = options.rivals.map(rival => Rival { name: rival.text(), rules: laid_over(rules, rival) })
  settings = options.settings()
  records = load_catalog(file, options, rules)
  print_summary(report.reading_summary(records))

  done = analyze(records, settings, rules, given)
  print_summary(report.peak_summary(done))

  text = match output {
    :picture => picture.draw(options.title, done)
    :bin_table => report.table(done)
    :peak_table => report.peak_table(done)
  }

  save(options.out, text)
}

fn refuse_overwriting(options: Options, catalog_file: cli.FileOrDash, rules_file: cli.File?) {
  target = options.out else return
  if catalog_file.file() is some(file) {
    refuse_same(file.path(), file.text(), target)
  } else {
    refuse_same(standard_input(), "the catalog on standard input", target)
  }

  if rules_file is some(file) { refuse_same(file.path(), file.text(), target) }
  for rival in options.rivals { refuse_same(rival.path(), rival.text(), target) }
}

fn refuse_same(input: Path, name: Str, target: cli.File) {
  is_same = io.is_same_file(input, target.path()) catch e { fail Failure.read_failed(e.unquoted()) }
  if is_same { fail Failure.bad_option("--out would overwrite {name}") }
}

fn analyze(
  take records: Catalog,
  settings: study.Settings,
  rules: Conventions,
  given: [Rival],
) -> Analysis {
  Analysis(records, settings, rules, given) catch e {
    fail match e {
      study.NothingDated(_) => Failure.bad_contents("no record has a date that was understood")
      axis.TooManyBins(bins) => Failure.bad_option(
        "that takes {bins.needed} bins, and the most is {axis.max_bins}: widen --bin, or set --from and --to"
      )
    }
  }
}

fn Options.settings(self) -> study.Settings {
  from = if @from is some(written) { years.from_text(written) } else { none }
  to = if @to is some(written) { years.from_text(written) } else { none }
  if from is some(first) and to is some(last) and first > last {
    fail Failure.bad_option("--from is later than --to")
  }

  study.Settings {
    from,
    to,
    width: @bin,
    trials: @trials,
    seed: @seed,
    prominence: @prominence,
    persistence: @persistence,
  }
}

fn Options.columns(self) -> catalog.ColumnNames {
  catalog.ColumnNames {
    date: @date_column,
    digitized: @digitized_column,
    years: if @begin_column is some(begin) and @end_column is some(end) {
      catalog.Ends { begin, end }
    } else {
      none
    },
  }
}

fn load_catalog(file: cli.FileOrDash, options: Options, rules: Conventions) -> Catalog {
  bytes = io.reader_or_stdin(file.path()).read_all() catch e {
    fail Failure.read_failed(e.unquoted())
  }

  text = bytes.utf8() else fail Failure.bad_contents("{file.text()}: the catalog isn't UTF-8")
  catalog.read(text, options.columns(), rules) catch e {
    fail Failure.bad_contents("{file.text()}, line {e.line}: {e.message}")
  }
}

fn load_conventions(file: cli.File?) -> Conventions {
  defaults = Conventions { latest_year: this_year() }
  if file is some(named) { laid_over(defaults, named) } else { defaults }
}

fn laid_over(base: Conventions, named: cli.File) -> Conventions {
  text = io.read_text(named.path()) catch e { fail Failure.read_failed(e.unquoted()) }
  conventions_file.read(text, base) catch e {
    place = if e.line is some(line) { ", line {line}" } else { "" }
    fail Failure.bad_contents("{named.text()}{place}: {e.message}")
  }
}

fn this_year() -> years.Year {
  years.from_number(time.date(Clock.now()).year) else panic("the clock is set to year zero")
}

fn readings_text(given: [Text], rules: Conventions) -> Text {
  rows: List<List<Text>> = given.map(phrase => [phrase, phrases.read(phrase, rules).describe()])

  unicode.format_table(rows, [:left, :left])
}

fn print_summary(lines: [Text]) {
  for line in lines { io.print_error(line) }
}

fn save(out: cli.File?, text: Str) {
  io.save_or_print(out?.path(), add => add(text)) catch e {
    fail Failure.write_failed(e.unquoted())
  }
}

fn report_error(exit_code: u8, message: Str) -> u8 {
  io.report(exit_code, "datehist: {system.unquoted_line(message)}")
}
