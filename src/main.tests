// These tests run the real main on a simulated machine.
import server/scenarios { CommandResult, run_command }

const header = "received,written,person,record,kind,first,last,name\n"

fn with_tool(scene: fn()) {
  scenarios.run(main, autostart: false, files: [("empty.csv", header)], scene)
}

test "input that can't be read ends the command with 2" with scenarios {
  with_tool(() => {
    expect run_command("empty.csv") == CommandResult { stdout: "0 notices\n" }
    expect run_command("x")
      == CommandResult { exit_code: 2, stderr: "joiners: \"x\": no such file or folder\n" }
    expect run_command("-", input: "{header}2026-01-01,2026-01-01,p,H,hold,,,")
      == CommandResult { exit_code: 2, stderr: "joiners: line 2: it needs a first day\n" }
  })
}
