// joiners: decides what happens to staff accounts, and compares that with an older Go module.
import cli
import io
import system
import time
import ./accounts { Days, Policy }
import ./careers
import ./changeover { Changeover }
import ./comparison
import ./notice_file
import ./notices { Notice }
import ./plan
import ./replay
import ./report

const default_seed = 1

// Decides the life cycles of staff accounts from dated engagements.
data Options {
  retention_days: Days = 90,  // keep a closed account for N days
  waiting_days: Days = 180,   // reserve its username for N days after it's deleted
  command: Command,
}

type Command =
  | compare(Compare)  // list the days on which the old module and the new rules differ
  | decide(file: cli.FileOrDash, Decide)  // list what the new rules do to each account
  | plan(file: cli.FileOrDash, Plan)  // list the accounts to change on the day of a changeover
  | invent(Invent)  // print the notices of invented careers

data Compare {
  file: cli.FileOrDash?,  // notices as CSV, or - for standard input. With none, it invents careers
  changeover_day: time.Date?,  // take over the old module's accounts on this day
  until: time.Date?,  // leave out the days after this one
  each_day: Bool,  // print CSV with a row for each day, instead of a line for each run of days
}

data Decide {
  changeover_day: time.Date?,  // take over the old module's accounts on this day
}

data Plan {
  changeover_day: time.Date,  // take over the old module's accounts on this day
}

data Invent {
  careers: Size = careers.Story.all.size,  // how many careers to invent
  seed: Int = default_seed,                // another seed gives other dates and names
}

Options is cli.Cli { command as "COMMAND" }

Compare is cli.Cli {
  file as "FILE", changeover_day as "--changeover DATE", until as "--until DATE"
}

Decide is cli.Cli { changeover_day as "--changeover DATE" }
Plan is cli.Cli { changeover_day as "--changeover DATE" }
Invent is cli.Cli

data NotUtf8 {}

NotUtf8 is Shown {
  fn text(self) -> Text { "the notices aren't UTF-8" }
}

fn read_notices(file: cli.FileOrDash) -> List<Notice> {
  bytes = io.reader_or_stdin(file.path()).read_all()
  contents = notice_file.parse(bytes.utf8() else fail NotUtf8 {})
  for warning in contents.warnings { io.print_error("joiners: warning: {warning}") }
  contents.arrivals
}

// As with diff, the exit code is 1 if there are differences.
fn run_compare(options: Compare, policy: Policy) -> u8 {
  arrivals = match options.file {
    some(file) => read_notices(file)
    none => careers.invent(careers.Story.all.size, default_seed)
  }

  var compared = comparison.compare(arrivals, policy, options.changeover_day?.day_number())
  if options.until is some(date) { compared.cut_off(date.day_number()) }

  if options.each_day {
    io.with_stdout(add => report.write_each_day(compared, add))
  } else {
    io.write_stdout(report.difference_table(compared))
  }

  if compared.differences.is_empty() { 0 } else { 1 }
}

fn run(options: Options) -> u8 {
  policy = Policy { retention_days: options.retention_days, waiting_days: options.waiting_days }
  match options.command {
    :compare(compare) => run_compare(compare, policy)
    :decide(file, decide) => {
      arrivals = read_notices(file)
      changeover_day = decide.changeover_day?.day_number()
      changeover = changeover_day.map(day => Changeover(arrivals, policy, day))
      decisions = replay.decide(arrivals, policy, changeover)
      io.write_stdout(report.decision_table(decisions, changeover_day))
      0
    }
    :plan(file, Plan { changeover_day }) => {
      arrivals = read_notices(file)
      changeover = Changeover(arrivals, policy, changeover_day.day_number())
      io.write_stdout(report.plan_table(plan.draw_up(arrivals, policy, changeover)))
      0
    }
    :invent(invent) => {
      io.write_stdout(notice_file.format(careers.invent(invent.careers, invent.seed)))
      0
    }
  }
}

fn main() -> u8 {
  options = cli.read<Options>("joiners") catch e { return cli.report(e) }
  run(options) catch e { io.report(2, "joiners: {system.unquoted_line("{e}")}") }
}
