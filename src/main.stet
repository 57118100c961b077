// closures FILE
//
// Proposes dates for the pending street work in FILE, and compares them with the old module's.
import cli
import io
import system
import ./input

// Proposes dates for street work, so that the closures can coexist.
data Options {
  file: cli.FileOrDash,  // the streets, issued permits and requests, in JSON
}

Options is cli.Cli { file as "FILE" }

data Failure { exit_code: u8, message: Text }

fn run(options: Options) {
  source = io.reader_or_stdin(options.file.path()).read_all() catch e {
    fail Failure { exit_code: 2, message: "{e}" }
  }

  docket = input.read_docket(source) catch e { fail Failure { exit_code: 2, message: e.message } }
  Console.print("{docket.issued.size} issued, {docket.requests.size} pending")
}

fn main() -> u8 {
  options = cli.read<Options>("closures") catch e { return cli.report(e) }
  run(options) catch failure {
    return io.report(failure.exit_code, "closures: {system.unquoted_line(failure.message)}")
  }

  0
}
