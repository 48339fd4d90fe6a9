// --changeover, in `decide`, then `compare`, and then `plan`.
import server/scenarios { CommandResult, run_command }
import ../main { expect_output, with_tool }
import ../samples { header }

// By March, the old module has the first five of these people wrong.
const eight_people = """
  2026-01-01,2026-01-01,ann,C1,engagement,2026-01-01,2026-01-10,Jo Smith
  2026-01-05,2026-01-05,ann,E1,engagement,2026-01-05,,Jo Smith
  2026-02-01,2026-02-01,bob,E1,engagement,2026-02-01,,Jo Smith
  2026-01-01,2026-01-01,cy,C1,engagement,2026-01-01,2026-02-24,Cy Wu
  2026-02-10,2026-02-10,cy,E1,engagement,2026-02-10,,Cy Wu
  2026-01-01,2026-01-01,di,E1,engagement,2026-01-01,2026-01-20,Di Khan
  2026-01-15,2026-01-15,di,S1,suspension,2026-01-15,2026-01-25,
  2026-01-01,2026-01-01,ed,E1,engagement,2026-01-01,,Ed Berg
  2026-02-01,2026-02-01,ed,S1,suspension,2026-02-01,2026-02-10,
  2026-02-05,2026-02-05,ed,S2,suspension,2026-02-05,2026-03-04,
  2026-01-01,2026-01-01,flo,E1,engagement,2026-01-01,2026-02-18,Flo Patel
  2026-01-01,2026-01-01,gus,E1,engagement,2026-01-01,2026-02-23,Gus Quinn
  2026-02-20,2026-02-20,abe,E1,engagement,2026-03-01,,Abe Varga
  """

const two_due_back = """
  2026-01-01,2026-01-01,ann,E1,engagement,2026-01-01,2026-01-10,Jo Smith
  2026-01-05,2026-01-05,ann,E2,engagement,2026-03-20,,Jo Smith
  2026-02-01,2026-02-01,bob,E1,engagement,2026-02-01,2026-02-24,Jo Smith
  2026-02-20,2026-02-20,bob,E2,engagement,2026-04-01,,Jo Smith
  """

test "plan needs a changeover, and a changeover needs a date" with scenarios {
  command = each(
    "plan contractor.csv",
    "plan contractor.csv --changeover",
    "plan contractor.csv --changeover 2026-02-30",
    "decide contractor.csv --changeover soon",
    "compare contractor.csv --changeover 10000-01-01",
  )
  with_tool(() => {
    refused = run_command(command)
    expect refused.exit_code == 2 and refused.stdout == ""
    expect refused.stderr.contains("--changeover")
  })
}

test "a changeover before the first notice changes no answer" with scenarios {
  command = each("decide contractor.csv", "compare contractor.csv --each-day", "compare")
  date = each("0000-01-01", "0000-01-02", "2000-01-01")
  with_tool(() => {
    expect run_command("{command} --changeover {date}") == run_command(command)
  })
}

test "decide lists only the changes from the changeover on" with scenarios {
  expect_output("decide --changeover 2026-03-01", eight_people, """
    DAY         PERSON  USERNAME  ACCOUNT
    2026-03-01  ann     jsmith2   active (new)
    2026-03-01  cy      cwu       active
    2026-03-01  di      dkhan     retained
    2026-03-01  ed      eberg     suspended
    2026-03-01  flo     fpatel    deleted
    2026-03-01  abe     avarga    active (new)
    2026-03-05  ed      eberg     active
    2026-03-06  gus     gquinn    deleted
    2026-03-11  di      dkhan     deleted
    """)
}

test "a name that the old module deleted waits, and is held, like any other" with scenarios {
  expect_output(
    "decide --changeover 2026-03-01",
    """
      2026-01-01,2026-01-01,ann,E1,engagement,2026-01-01,2026-01-10,Jo Smith
      2026-01-01,2026-01-01,bob,E1,engagement,2026-01-01,2026-02-15,Jo Smith
      2026-02-10,2026-02-10,ann,H1,hold,2026-02-10,2026-03-09,
      2026-03-03,2026-03-03,cat,E1,engagement,2026-03-03,,Jo Smith
      2026-03-04,2026-03-04,dan,E1,engagement,2026-03-04,,Jo Smith
      2026-03-10,2026-03-10,eve,E1,engagement,2026-03-10,,Jo Smith
      """,
    """
      DAY         PERSON  USERNAME  ACCOUNT
      2026-03-03  cat     jsmith3   active (new)
      2026-03-04  dan     jsmith2   active (new)
      2026-03-10  eve     jsmith    active (new)
      """,
  )
}

test "a changeover opens nothing for somebody who is only due back" with scenarios {
  expect_output("decide --changeover 2026-03-01", two_due_back, """
    DAY         PERSON  USERNAME  ACCOUNT
    2026-03-20  ann     jsmith2   active (new)
    2026-04-01  bob     jsmith    active
    """)
}

test "a username from the old module comes back after the changeover" with scenarios {
  expect_output(
    "decide --changeover 2026-03-01",
    """
      2026-01-01,2026-01-01,ann,E1,engagement,2026-01-01,2026-01-10,Jo Smith
      2026-01-23,2026-01-23,ann,E2,engagement,2026-01-23,2026-01-31,Jo Smith
      2026-02-25,2026-02-25,ann,E3,engagement,2026-03-09,,Jo Smith
      """,
    """
      DAY         PERSON  USERNAME  ACCOUNT
      2026-03-09  ann     jsmith2   active (new)
      """,
  )
}

test "compare sets the old module against a changeover, and lists no earlier day" with scenarios {
  expect_output(
    "compare --changeover 2026-03-01",
    eight_people,
    """
      PERSON  FROM        TO          OLD           NEW              DIFFERENCE         WHY
      ann     2026-03-01  onward      no account    jsmith2 active   locked out         old: retention ran out
      cy      2026-03-01  2026-03-06  cwu retained  cwu active       locked out         old: C1 ended
      cy      2026-03-07  onward      no account    cwu active       locked out         old: retention ran out
      di      2026-03-01  2026-03-10  dkhan active  dkhan retained   left open          old: S1 ended
      di      2026-03-11  onward      dkhan active  no account       left open          old: S1 ended
      ed      2026-03-01  2026-03-04  eberg active  eberg suspended  suspension missed  old: S1 ended

      Treated differently: 4 of 8 people
      2  locked out
      1  suspension missed
      1  left open
      """,
    exit_code: 1,
  )
}

test "compare's other options work with a changeover" with scenarios {
  command = "compare contractor.csv --changeover 2026-05-01"
  with_tool(() => {
    expect run_command("{command} --until 2026-04-30")
      == CommandResult { stdout: "No differences for 1 person.\n" }
    expect run_command("{command} --until 2026-05-01 --each-day").stdout.lines()[1..]
      == ["2026-05-01,jo,jsmith retained,jsmith active,locked out,old: C1 ended"]
  })
}

test "plan lists what to change, by action and then by person" with scenarios {
  expect_output("plan --changeover 2026-03-01", eight_people, """
    ACTION    PERSON  BEFORE           AFTER            NOTE
    close     di      dkhan active     dkhan retained
    suspend   ed      eberg active     eberg suspended
    activate  cy      cwu retained     cwu active
    open      abe     no account       avarga active
    open      ann     no account       jsmith2 active   formerly jsmith
    delete    flo     fpatel retained  no account

    Accounts to change: 6
    """)
}

test "a name goes back to whoever had it last, before anybody takes a proposal" with scenarios {
  expect_output(
    "plan --changeover 2026-04-01",
    """
      2026-01-01,2026-01-01,cat,E1,engagement,2026-04-01,,Jo Smith
      2026-01-01,2026-01-01,ann,C1,engagement,2026-01-01,2026-01-10,Jo Smith
      2026-01-05,2026-01-05,ann,E1,engagement,2026-01-05,,Jo Smith
      2026-02-01,2026-02-01,bob,C1,engagement,2026-02-01,2026-02-10,Jo Smith
      2026-02-05,2026-02-05,bob,E1,engagement,2026-02-05,,Jo Smith
      2026-03-25,2026-03-25,bob,S1,suspension,2026-03-25,,
      """,
    """
      ACTION  PERSON  BEFORE      AFTER             NOTE
      open    ann     no account  jsmith3 active    formerly jsmith
      open    bob     no account  jsmith suspended
      open    cat     no account  jsmith2 active

      Accounts to change: 3
      """,
  )
}

test "a last username comes back only if it's free for that person" with scenarios {
  expect_output(
    "plan --changeover 2026-03-01",
    """
      2026-01-01,2026-01-01,al,E1,engagement,2026-01-01,2026-01-05,Al Wu
      2026-01-02,2026-01-02,amy,C1,engagement,2026-01-02,2026-02-15,Amy Wu
      2026-01-05,2026-01-05,amy,E1,engagement,2026-01-05,,Amy Wu
      2026-01-01,2026-01-01,ann,C1,engagement,2026-01-01,2026-01-10,Jo Smith
      2026-01-05,2026-01-05,ann,E1,engagement,2026-01-05,,Jo Smith
      2026-02-01,2026-02-01,bob,E1,engagement,2026-02-01,2026-02-05,Jo Smith
      2026-02-25,2026-02-25,bob,H1,hold,2026-02-25,,
      """,
    """
      ACTION  PERSON  BEFORE      AFTER           NOTE
      open    amy     no account  awu2 active
      open    ann     no account  jsmith2 active  formerly jsmith

      Accounts to change: 2
      """,
  )
}

test "a plan with no rows says so" with scenarios {
  (date, rows) =
    each(("2026-03-01", two_due_back), ("2026-03-01", ""), ("0000-01-01", eight_people))
  expect_output("plan --changeover {date}", rows, "Nothing to change.")
}

test "a changeover may be on the last day of the calendar" with scenarios {
  expect_output("plan --changeover 9999-12-31", eight_people, """
    ACTION  PERSON  BEFORE        AFTER           NOTE
    close   di      dkhan active  dkhan retained
    open    ann     no account    jsmith2 active  formerly jsmith
    open    cy      no account    cwu active

    Accounts to change: 3
    """)
}
