// The usernames of people who come back after deletion.
import server/scenarios { CommandResult, run_command }
import ../main { expect_output, with_tool }
import ../samples { header }

const second_smith_returns = """
  2026-01-01,2026-01-01,ann,E1,engagement,2026-01-01,2026-01-10,Jo Smith
  2026-01-02,2026-01-02,bob,E1,engagement,2026-01-02,2026-01-31,Jan Smith
  2026-02-12,2026-02-12,bob,E2,engagement,2026-02-13,,Jan Smith
  """

test "a returner gets their own username, and not a former colleague's" with scenarios {
  expect_output("decide", second_smith_returns, """
    DAY         PERSON  USERNAME  ACCOUNT
    2026-01-01  ann     jsmith    active (new)
    2026-01-02  bob     jsmith2   active (new)
    2026-01-11  ann     jsmith    retained
    2026-01-21  ann     jsmith    deleted
    2026-02-01  bob     jsmith2   retained
    2026-02-11  bob     jsmith2   deleted
    2026-02-13  bob     jsmith2   active (new)
    """)
}

test "compare lists a returner's username like any other difference" with scenarios {
  expect_output(
    "compare",
    second_smith_returns,
    """
      PERSON  FROM        TO      OLD            NEW             DIFFERENCE      WHY
      bob     2026-02-13  onward  jsmith active  jsmith2 active  other username

      Treated differently: 1 of 2 people
      1  other username
      """,
    exit_code: 1,
  )
}

test "a username comes back after any time, under any name, and suspended" with scenarios {
  input = header + """
    2026-01-01,2026-01-01,ann,E1,engagement,2026-01-01,2026-01-31,Jo Smith
    2027-06-01,2027-06-01,ann,E2,engagement,2027-06-07,2027-06-30,Jo Patel
    2027-06-01,2027-06-01,ann,S1,suspension,2027-06-07,2027-06-08,
    2028-01-03,2028-01-03,ann,E3,engagement,2028-01-03,,Jo Berg
    """
  with_tool(() => {
    expect run_command("decide -", input: input) == CommandResult {
      stdout: """
        DAY         PERSON  USERNAME  ACCOUNT
        2026-01-01  ann     jsmith    active (new)
        2026-02-01  ann     jsmith    retained
        2026-05-02  ann     jsmith    deleted
        2027-06-07  ann     jsmith    suspended (new)
        2027-06-09  ann     jsmith    active
        2027-07-01  ann     jsmith    retained
        2027-09-29  ann     jsmith    deleted
        2028-01-03  ann     jsmith    active (new)

        """,
    }
  })
}

test "a returner is named before a newcomer, and the lines keep their order" with scenarios {
  expect_output(
    "decide",
    """
      2025-12-20,2025-12-20,cy,E1,engagement,2026-03-02,,Jay Smith
      2026-01-01,2026-01-01,ann,E1,engagement,2026-01-01,2026-01-10,Jo Smith
      2026-03-02,2026-03-02,ann,E2,engagement,2026-03-02,,Jo Smith
      """,
    """
      DAY         PERSON  USERNAME  ACCOUNT
      2026-01-01  ann     jsmith    active (new)
      2026-01-11  ann     jsmith    retained
      2026-01-21  ann     jsmith    deleted
      2026-03-02  cy      jsmith2   active (new)
      2026-03-02  ann     jsmith    active (new)
      """,
  )
}

test "a returner whose name is taken chooses before a newcomer" with scenarios {
  expect_output(
    "decide",
    """
      2025-12-20,2025-12-20,cy,E1,engagement,2026-03-02,,Jay Smith
      2026-01-01,2026-01-01,ann,E1,engagement,2026-01-01,2026-01-10,Jo Smith
      2026-02-01,2026-02-01,bob,E1,engagement,2026-02-01,,Jan Smith
      2026-03-02,2026-03-02,ann,E2,engagement,2026-03-02,,Jo Smith
      """,
    """
      DAY         PERSON  USERNAME  ACCOUNT
      2026-01-01  ann     jsmith    active (new)
      2026-01-11  ann     jsmith    retained
      2026-01-21  ann     jsmith    deleted
      2026-02-01  bob     jsmith    active (new)
      2026-03-02  cy      jsmith3   active (new)
      2026-03-02  ann     jsmith2   active (new)
      """,
  )
}

test "a name that two returners want goes to whoever had it last" with scenarios {
  expect_output(
    "decide",
    """
      2026-01-01,2026-01-01,ann,E1,engagement,2026-01-01,2026-01-10,Jo Smith
      2026-02-01,2026-02-01,bob,E1,engagement,2026-02-01,2026-02-05,Jan Smith
      2026-03-02,2026-03-02,ann,E2,engagement,2026-03-02,,Jo Smith
      2026-03-02,2026-03-02,bob,E2,engagement,2026-03-02,,Jan Smith
      """,
    """
      DAY         PERSON  USERNAME  ACCOUNT
      2026-01-01  ann     jsmith    active (new)
      2026-01-11  ann     jsmith    retained
      2026-01-21  ann     jsmith    deleted
      2026-02-01  bob     jsmith    active (new)
      2026-02-06  bob     jsmith    retained
      2026-02-16  bob     jsmith    deleted
      2026-03-02  ann     jsmith2   active (new)
      2026-03-02  bob     jsmith    active (new)
      """,
  )
}
