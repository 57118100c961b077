// Runs the real main on a simulated machine. The tests in command/ use these helpers, and have a
// file for each subject.
import server/scenarios { CommandResult, run_command }
import ./input_file { InputFile }
import ./samples { millbrook_json }

pub fn with_tool(scene: fn()) {
  scenarios.run(main, autostart: false, files: [("millbrook.json", millbrook_json)], scene)
}

// Runs the command once, with this file as its standard input.
pub fn run_on_file(file: InputFile, options: Str = "") -> CommandResult {
  var outcome = CommandResult {}
  with_tool(() => outcome = run_command("{options} -", input: file.text()))
  outcome
}

pub fn run_on(docket: Docket, options: Str = "") -> CommandResult {
  run_on_file(InputFile(docket), options)
}

pub fn failure(exit_code: u8, message: Str) -> CommandResult {
  CommandResult { exit_code, stderr: "closures: {message}\n" }
}
