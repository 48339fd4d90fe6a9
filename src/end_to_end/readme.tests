// The example in README.md. If its output changes here, change it there too.
import server/scenarios { CommandResult, run_command }
import ../main { with_tool }

const example = """
  received,written,person,record,kind,first,last,name
  2026-01-02,2026-01-02,jo,C1,engagement,2026-01-05,2026-03-31,Jo Smith
  2026-03-09,2026-03-02,jo,E1,engagement,2026-03-16,,Jo Smith
  2026-01-02,2026-01-02,di,E1,engagement,2026-01-05,2026-02-27,Di Khan
  2026-02-16,2026-02-16,di,S1,suspension,2026-02-16,2026-03-13,
  """

test "the example goes through compare and plan as shown" with scenarios {
  with_tool(() => {
    expect run_command("compare -", input: example) == CommandResult {
      exit_code: 1,
      stdout: """
        PERSON  FROM        TO          OLD              NEW             DIFFERENCE  WHY
        di      2026-03-14  2026-05-28  dkhan active     dkhan retained  left open   old: S1 ended
        di      2026-05-29  onward      dkhan active     no account      left open   old: S1 ended
        jo      2026-04-01  2026-06-29  jsmith retained  jsmith active   locked out  old: C1 ended
        jo      2026-06-30  onward      no account       jsmith active   locked out  old: retention ran out

        Treated differently: 2 of 2 people
        1  locked out
        1  left open

        """,
    }

    expect run_command("plan - --changeover 2026-05-01", input: example) == CommandResult {
      stdout: """
        ACTION    PERSON  BEFORE           AFTER           NOTE
        close     di      dkhan active     dkhan retained
        activate  jo      jsmith retained  jsmith active

        Accounts to change: 2

        """,
    }
  })
}
