// joiners: decides what happens to staff accounts, and compares that with an older Go module.
import cli
import io
import system
import ./accounts { Days, Policy }
import ./notice_file
import ./notices { Notice }
import ./replay
import ./report

// Decides the life cycles of staff accounts from dated engagements.
data Options {
  retention_days: Days = 90,  // keep a closed account for N days
  waiting_days: Days = 180,   // reserve its username for N days after it's deleted
  command: Command,
}

type Command =
  | decide(file: cli.FileOrDash)  // list what the new rules do to each account

Options is cli.Cli { command as "COMMAND" }

data NotUtf8 {}

NotUtf8 is Shown {
  fn text(self) -> Text { "the notices aren't UTF-8" }
}

fn read_notices(file: cli.FileOrDash) -> List<Notice> {
  bytes = io.reader_or_stdin(file.path()).read_all()
  notice_file.parse(bytes.utf8() else fail NotUtf8 {})
}

fn run(options: Options) -> u8 {
  policy = Policy { retention_days: options.retention_days, waiting_days: options.waiting_days }
  match options.command {
    :decide(file) => {
      io.write_stdout(report.decision_table(replay.decide(read_notices(file), policy)))
      0
    }
  }
}

fn main() -> u8 {
  options = cli.read<Options>("joiners") catch e { return cli.report(e) }
  run(options) catch e { io.report(2, "joiners: {system.unquoted_line("{e}")}") }
}
