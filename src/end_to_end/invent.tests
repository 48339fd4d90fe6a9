// The invented careers, as the commands use them.
import server/scenarios { CommandResult, run_command }
import ../careers
import ../main { with_tool }
import ../notice_file

test "with no file, compare invents careers" with scenarios {
  with_tool(() => {
    expect run_command("compare").stdout.contains("Treated differently: 10 of 15 people")
  })
}

test "invent prints careers that compare can read" with scenarios {
  with_tool(() => {
    expect run_command("compare -", input: run_command("invent").stdout) == run_command("compare")
    expect run_command("invent --seed 7").stdout == notice_file.format(careers.invent(14, 7))
    expect run_command("compare -", input: run_command("invent --careers 2 --seed 7").stdout)
      == CommandResult { stdout: "No differences for 2 people.\n" }
  })
}
