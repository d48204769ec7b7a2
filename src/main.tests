// These tests run the real main on a simulated machine.
import server/scenarios { CommandResult, run_command }

const harbor: Str = embed "../examples/harbor.json"

fn with_tool(scene: fn()) {
  scenarios.run(main, autostart: false, files: [("harbor.json", harbor)], scene)
}

test "the problem comes from a file or from standard input" with scenarios {
  with_tool(() => {
    expect run_command("harbor.json") == CommandResult { stdout: "2 depots, 2 scenarios\n" }
    expect run_command("-", input: harbor) == run_command("harbor.json")
  })
}

test "input that can't be used exits with 2" with scenarios {
  with_tool(() => {
    expect run_command("x")
      == CommandResult { exit_code: 2, stderr: "relief: \"x\": no such file or folder\n" }
    expect run_command("-", input: harbor.replace("Surge", "Gale")) == CommandResult {
      exit_code: 2,
      stderr: "relief: more than one scenario is named \"Gale\"\n",
    }
  })
}
