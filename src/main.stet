// The command line. This is the only module that reads or writes anything.
import cli
import io
import system
import time
import unicode
import ./conventions { Conventions }
import ./conventions_file
import ./phrases
import ./years

// Draws a timeline histogram of objects that are only roughly dated.
data Arguments {
  conventions: cli.File?,  // the curator's conventions, in place of the usual ones
  command: Command,
}

type Command =
  | read(phrases: Phrases)  // show which years each phrase stands for
  | conventions             // print the conventions, as a file to edit

type Phrases = List<Text> where it.size > 0

Arguments is cli.Cli { conventions as "-c --conventions", command as "COMMAND" }

type Failure = bad_contents(Text) | read_failed(Text) | write_failed(Text)

fn main() -> u8 {
  arguments = cli.read<Arguments>("datehist") catch e { return cli.report(e) }
  run(arguments) catch failure {
    return match failure {
      :bad_contents(message) => report_error(1, message)
      :read_failed(message) => report_error(2, message)
      :write_failed(message) => report_error(3, message)
    }
  }

  0
}

fn run(arguments: Arguments) {
  rules = load_conventions(arguments.conventions)
  match arguments.command {
    :read(given) => print(readings_text(given, rules))
    :conventions => print(conventions_file.write(rules))
  }
}

fn load_conventions(file: cli.File?) -> Conventions {
  defaults = Conventions { latest_year: this_year() }
  named = file else return defaults
  text = io.read_text(named.path()) catch e { fail Failure.read_failed(e.unquoted()) }
  conventions_file.read(text, defaults) catch e {
    fail Failure.bad_contents("{named.text()}, line {e.line}: {e.message}")
  }
}

fn this_year() -> years.Year {
  years.from_number(time.date(Clock.now()).year) else panic("the clock is set to year zero")
}

fn readings_text(given: [Text], rules: Conventions) -> Text {
  rows: List<List<Text>> = given.map(phrase => [phrase, phrases.read(phrase, rules).describe()])

  unicode.format_table(rows, [:left, :left])
}

fn print(text: Str) {
  io.with_stdout(add => add(text)) catch e { fail Failure.write_failed(e.unquoted()) }
}

fn report_error(exit_code: u8, message: Str) -> u8 {
  io.report(exit_code, "datehist: {system.unquoted_line(message)}")
}
