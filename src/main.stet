// closures [--rounds N] FILE
//
// Proposes dates for the pending street work in FILE, and compares them with the old module's.
import cli
import glue
import io
import system
import tasks
import ./cut_offs { CutOff, Unreachable }
import ./detours { Meter }
import ./input
import ./office
import ./permits { Docket }
import ./planner
import ./report
import ./warnings { warnings }

// Proposes dates for street work, so that the closures can coexist.
data Options {
  file: cli.FileOrDash,                   // the streets, issued permits and requests, in JSON
  rounds: Size = planner.default_rounds,  // how many rearrangements to try
}

Options is cli.Cli { file as "FILE", rounds as "--rounds N" }

data Failure { exit_code: u8, message: Text }

data Output { report: Text, warnings: List<Text> }

fn compare_versions(docket: Docket, rounds: Size) -> Output {
  old_dates = office.old_dates(docket)
  schedule = planner.plan(docket, old_dates, rounds)
  var meter = Meter(docket.town)
  Output {
    report: report.report(schedule, old_dates, edit meter),
    warnings: warnings(schedule, edit meter),
  }
}

fn run(options: Options) {
  // The warnings follow the report, and only if it was written.
  claim before Log.line(_) { io.write_stdout returned _ }

  source = io.reader_or_stdin(options.file.path()).read_all() catch e {
    fail Failure { exit_code: 2, message: "{e}" }
  }

  docket = input.read_docket(source) catch e { fail Failure { exit_code: 2, message: e.message } }

  // If Python's process dies, or its answer has the wrong type, the call panics.
  output = tasks.isolated(() => compare_versions(docket, options.rounds)) catch e {
    fail match e {
      Unreachable(fault) => Failure { exit_code: 1, message: fault.message(docket.town) }
      CutOff(cut) => Failure { exit_code: 1, message: cut.message(docket.town) }
      planner.FailedCheck(_) => Failure {
        exit_code: 3,
        message: "the dates that were found break a rule, so they aren't shown",
      }
      glue.LibraryError(error) => Failure {
        exit_code: 3,
        message: "the old Python module failed: {error.message}",
      }
      tasks.StopReport(_) => Failure {
        exit_code: 3,
        message: "the work stopped unexpectedly, so no dates are shown",
      }
    }
  }

  io.write_stdout(output.report) catch e {
    fail Failure { exit_code: 3, message: "the output is incomplete: {e}" }
  }

  for warning in output.warnings {
    Log.line("closures: warning: {system.unquoted_line(warning)}")
  }
}

// All that's ever printed is the report on what `plan` gave for the docket that was read.
claim before io.write_stdout(text) {
  any input.read_docket(_) returned docket {
    any planner.plan(planned, _, _) returned schedule {
      planned == docket and any report.report(reported, _, _) returned written {
        reported == schedule and written.bytes == text
      }
    }
  }
}

// Both versions work on the docket that was read, and the report compares with the old one's dates.
claim before planner.plan(planned, _, _) {
  any input.read_docket(_) returned docket { planned == docket }
}

claim before report.report(schedule, compared, _) {
  any office.old_dates(docket) returned dates { docket == schedule.docket and dates == compared }
}

// Python only ever measures the town that was read.
claim before office.StreetMap.load(town) {
  any input.read_docket(_) returned docket { town == docket.town }
}

claim never uses Stdout except [io.write_stdout, cli.read, cli.report]

fn main() -> u8 {
  claim run called or cli.read failed _
  claim if run called { (result == 0) == (io.write_stdout returned _) }
  claim not run called
    or result != 1
    or planner.plan failed Unreachable { .. }
    or planner.plan failed CutOff { .. }
  claim if planner.plan failed Unreachable { .. } { result == 1 or result == 3 }
  claim if planner.plan failed CutOff { .. } { result == 1 or result == 3 }
  claim if planner.plan failed planner.FailedCheck {} { result == 3 }

  options = cli.read<Options>("closures") catch e { return cli.report(e) }
  run(options) catch failure {
    return io.report(failure.exit_code, "closures: {system.unquoted_line(failure.message)}")
  }

  0
}
