// The example that README.md begins with has to run as it's shown.
import server/scenarios { CommandResult, run_command }
import ../main { with_tool }

const readme: Str = embed "../../README.md"
const input: Str = embed "../../examples/two_bridges.json"
const report: Str = embed "../../examples/two_bridges.txt"

test "README.md shows the whole input of its example, and all that's printed for it"
    with scenarios {
  expect readme.contains("```json\n{input}```") and readme.contains("```text\n{report}```")
  with_tool(() => {
    expect run_command("-", input: input) == CommandResult { stdout: report }
  })
}
