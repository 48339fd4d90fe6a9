// Runs the real main on a simulated machine, for the tests in end_to_end/.
import server/scenarios { CommandResult, run_command }
import ./samples { header }

pub const contractor = header + """
  2026-01-02,2026-01-02,jo,C1,engagement,2026-01-05,2026-03-31,Jo Smith
  2026-03-02,2026-03-02,jo,E1,engagement,2026-03-16,2026-08-31,Jo Smith
  """

pub fn with_tool(scene: fn()) {
  scenarios.run(main, autostart: false, files: [("contractor.csv", contractor)], scene)
}

// Runs the command on the rows, with a retention of 10 days and a waiting period of 5.
pub fn expect_output(command: Str, rows: Str, output: Str, exit_code: u8 = 0) {
  with_tool(() => {
    expect run_command("{command} - --retention-days 10 --waiting-days 5", input: header + rows)
      == CommandResult { exit_code, stdout: "{output}\n" }
  })
}
