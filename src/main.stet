// latecomers FILE
//
// Prints nothing on standard output unless the whole history is accepted.
import cli
import io
import system
import ./history { read_history }
import ./statement { statement }

// Works out the joining fees and refunds in a shared network's history.
data Options {
  file: cli.FileOrDash,  // the history, in JSON, or - for standard input
}

Options is cli.Cli { file as "FILE" }

fn main() -> u8 {
  options = cli.read<Options>("latecomers") catch e { return cli.report(e) }
  source = io.reader_or_stdin(options.file.path()).read_all() catch e { return report(2, "{e}") }
  text = statement(read_history(source)) catch e { return report(1, "{e}") }
  io.write_stdout(text) catch e { return report(3, "the output is incomplete: {e}") }
  0
}

fn report(exit_code: u8, message: Str) -> u8 {
  io.report(exit_code, "latecomers: {system.unquoted_line(message)}")
}
