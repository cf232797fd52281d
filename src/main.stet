// The command that drives the library: it reads a book as JSON, and prints its revision.
import cli
import io
import json
import system
import ./book { Book }
import ./depreciation
import ./refusal { Refusal }
import ./report

// Reworks the depreciation in a book of assets.
data Options {
  book: cli.FileOrDash,      // a JSON file, or - for standard input
  format: Format = :yearly,  // a report by year or by month, or JSON
}

type Format = yearly | monthly | json

Options is cli.Cli { book as "BOOK", format as "--format" }

// Reading is strict, since a misspelled field that was skipped would change the figures.
fn read_book(file: cli.FileOrDash) -> Book {
  input = io.reader_or_stdin(file.path())
  json.decode_strict<Book>(input.read_all())
}

fn report_error(exit_code: u8, message: Str) -> u8 {
  io.report(exit_code, "depreciation: {system.unquoted_line(message)}")
}

fn main() -> u8 {
  options = cli.read<Options>("depreciation") catch e { return cli.report(e) }
  revision = depreciation.revise(read_book(options.book)) catch e {
    return match e {
      Refusal(refusal) => report_error(1, "{refusal}")
      json.Error(error) => report_error(1, "{error}")
      io.Error(error) => report_error(2, "{error}")
    }
  }

  output = match options.format {
    :yearly => report.text(revision, :yearly)
    :monthly => report.text(revision, :monthly)
    :json => json.pretty(json.encode(revision)) + "\n"
  }

  io.with_stdout(add => add(output)) catch e {
    return report_error(3, "the output is incomplete: {e}")
  }

  0
}
