// The command line. This is the only module that reads or writes anything.
import cli
import io
import system
import time
import unicode
import ./conventions { Conventions }
import ./phrases
import ./years

// Draws a timeline histogram of objects that are only roughly dated.
data Arguments { command: Command }

type Command =
  | read(phrases: Phrases)  // show which years each phrase stands for

type Phrases = List<Text> where it.size > 0

Arguments is cli.Cli { command as "COMMAND" }

type Failure = write_failed(Text)

fn main() -> u8 {
  arguments = cli.read<Arguments>("datehist") catch e { return cli.report(e) }
  run(arguments) catch failure {
    return match failure {
      :write_failed(message) => report_error(3, message)
    }
  }

  0
}

fn run(arguments: Arguments) {
  rules = Conventions { latest_year: this_year() }
  match arguments.command {
    :read(given) => write(none, readings_text(given, rules))
  }
}

fn this_year() -> years.Year {
  years.from_number(time.date(Clock.now()).year) else panic("the clock is set to year zero")
}

fn readings_text(given: [Text], rules: Conventions) -> Text {
  rows: List<List<Text>> = given.map(phrase => [phrase, phrases.read(phrase, rules).describe()])

  unicode.format_table(rows, [:left, :left])
}

fn write(out: Path?, text: Str) {
  io.save_or_print(out, add => add(text)) catch e { fail Failure.write_failed(e.unquoted()) }
}

fn report_error(exit_code: u8, message: Str) -> u8 {
  io.report(exit_code, "datehist: {system.unquoted_line(message)}")
}
