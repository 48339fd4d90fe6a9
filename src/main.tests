// These tests run the real main on a simulated machine.
import server/scenarios { CommandResult, run_command }

const header = "received,written,person,record,kind,first,last,name\n"

const contractor = header + """
  2026-01-02,2026-01-02,jo,C1,engagement,2026-01-05,2026-03-31,Jo Smith
  2026-03-02,2026-03-02,jo,E1,engagement,2026-03-16,2026-08-31,Jo Smith
  """

fn with_tool(scene: fn()) {
  scenarios.run(main, autostart: false, files: [("contractor.csv", contractor)], scene)
}

test "decide lists what happens to each account" with scenarios {
  with_tool(() => {
    expect run_command("decide contractor.csv") == CommandResult {
      stdout: """
        DAY         PERSON  USERNAME  ACCOUNT
        2026-01-05  jo      jsmith    active (new)
        2026-09-01  jo      jsmith    retained
        2026-11-30  jo      jsmith    deleted

        """,
    }

    expect run_command("decide - --retention-days 1", input: contractor).stdout
      .ends_with("2026-09-02  jo      jsmith    deleted\n")
  })
}

test "input that can't be read ends the command with 2" with scenarios {
  with_tool(() => {
    expect run_command("decide x")
      == CommandResult { exit_code: 2, stderr: "joiners: \"x\": no such file or folder\n" }
    expect run_command("decide -", input: "{header}2026-01-01,2026-01-01,p,H,hold,,,")
      == CommandResult { exit_code: 2, stderr: "joiners: line 2: it needs a first day\n" }
    expect run_command("decide contractor.csv --waiting-days -1").exit_code == 2
  })
}
