// latecomers FILE
// latecomers FILE --balances [--minimum YEN] [--on DATE]
// latecomers FILE --household NAME [--on DATE]
//
// Prints nothing on standard output unless the whole history is accepted.
import cabling { Name, Network, Yen }
import cli
import io
import system
import time { Date }
import ./history { History, read_history }
import ./reports { NoReport }
import ./statement { statement }

// Works out the joining fees and refunds in a shared network's history.
data Options {
  file: cli.FileOrDash,  // the history, in JSON, or - for standard input
  balances: Bool,        // print who owes what, and propose a payout
  minimum: Yen?,         // with --balances, don't pay a connected household that's owed less
  household: Name?,      // print the entries that changed this household's balance
  on: Date?,             // report as of the end of this day
}
  where balances or minimum is none, "--minimum needs --balances",
    balances or household is not none or on is none, "--on needs --balances or --household",
    not balances or household is none, "--balances and --household can't be used together"

Options is cli.Cli {
  file as "FILE", minimum as "--minimum YEN", household as "--household NAME", on as "--on DATE"
}

// A payout is only ever proposed from the closing books of the whole history that was read.
claim before Network.proposed_payout(books, _) {
  any read_history(_) returned whole {
    any History.replay(replayed, _) returned closing {
      identical(replayed, whole) and identical(closing, books)
    }
  }
}

fn main() -> u8 {
  options = cli.read<Options>("latecomers") catch e { return cli.report(e) }
  source = io.reader_or_stdin(options.file.path()).read_all() catch e {
    return print_error(2, "{e}")
  }

  text = render(read_history(source), options) catch e {
    return print_error(if e is NoReport(_) { 2 } else { 1 }, "{e}")
  }

  io.write_stdout(text) catch e { return print_error(3, "the output is incomplete: {e}") }
  0
}

fn render(history: History, options: Options) -> Text {
  if options.balances {
    return reports.balances(history, options.on, options.minimum else 0)
  }

  if options.household is some(name) { return reports.notice(history, options.on, name) }
  statement(history)
}

// Returns the exit code, for `main` to return.
fn print_error(exit_code: u8, message: Str) -> u8 {
  io.report(exit_code, "latecomers: {system.unquoted_line(message)}")
}
