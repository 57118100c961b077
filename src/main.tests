// These tests run the real main on a simulated machine.
import server/scenarios { CommandResult, run_command }

const millbrook: [u8] = embed "../examples/millbrook.json"

fn with_tool(scene: fn()) {
  scenarios.run(main, autostart: false, files: [("millbrook.json", millbrook)], scene)
}

test "the example is read from a file or from standard input" with scenarios {
  with_tool(() => {
    expected = CommandResult { stdout: "1 issued, 6 pending\n" }
    expect run_command("millbrook.json") == expected
    expect run_command("-", input: millbrook) == expected
  })
}

fn failure(exit_code: u8, message: Str) -> CommandResult {
  CommandResult { exit_code, stderr: "closures: {message}\n" }
}

test "input that can't be used exits with 2" with scenarios {
  with_tool(() => {
    expect run_command("x") == failure(2, `"x": no such file or folder`)
    expect run_command("-", input: millbrook.replace(`"junction": "Mill"`, `"junction": "Mil"`))
      == failure(2, `no junction is named "Mil"`)
    expect run_command("").exit_code == 2
  })
}
