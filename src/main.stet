// The command that drives the library: it reads a book as JSON, and prints its revision or closes
// it.
import cli
import io
import json
import system
import time { YearMonth }
import ./book { Book }
import ./closing
import ./depreciation
import ./refusal { Refusal }
import ./report

// Reworks the depreciation in a book of assets.
data Options {
  book: cli.FileOrDash,      // a JSON file, or - for standard input
  close: YearMonth?,         // print the journal from the open month through this one
  format: Format = :yearly,  // a report by year or by month, JSON, or the next book
} where format is not :book or close is not none, "--format book needs --close"

type Format = yearly | monthly | json | book

Options is cli.Cli {
  book as "BOOK", close as "--close MONTH", format as "--format"
}

// Reading is strict, since a misspelled field that was skipped would change the figures.
fn read_book(file: cli.FileOrDash) -> Book {
  input = io.reader_or_stdin(file.path())
  json.decode_strict<Book>(input.read_all())
}

fn revise(book: Book, format: Format) -> Text {
  revision = depreciation.revise(book)
  match format {
    :yearly => report.text(revision, :yearly)
    :monthly => report.text(revision, :monthly)
    :json => json.pretty(json.encode(revision)) + "\n"
    :book => panic("Options allows this only with --close")
  }
}

fn close(book: Book, through: YearMonth, format: Format) -> Text {
  closed = closing.close(book, through)
  match format {
    :yearly | :monthly => report.journal_text(closed.journal)
    :json => json.pretty(json.encode(closed.journal)) + "\n"
    :book => json.pretty(json.encode(closed.next_book)) + "\n"
  }
}

fn run(options: Options) -> Text {
  book = read_book(options.book)
  through = options.close else return revise(book, options.format)
  close(book, through, options.format)
}

fn report_error(exit_code: u8, message: Str) -> u8 {
  io.report(exit_code, "depreciation: {system.unquoted_line(message)}")
}

fn main() -> u8 {
  options = cli.read<Options>("depreciation") catch e { return cli.report(e) }
  output = run(options) catch e {
    return match e {
      Refusal(refusal) => report_error(1, "{refusal}")
      json.Error(error) => report_error(1, "{error}")
      io.Error(error) => report_error(2, "{error}")
    }
  }

  io.with_stdout(add => add(output)) catch e {
    return report_error(3, "the output is incomplete: {e}")
  }

  0
}
