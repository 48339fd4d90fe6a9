// joiners: decides what happens to staff accounts, and compares that with an older Go module.
import cli
import io
import system
import ./notice_file

// Decides the life cycles of staff accounts from dated engagements.
data Options { file: cli.FileOrDash }

Options is cli.Cli { file as "FILE" }

fn run(options: Options) {
  bytes = io.reader_or_stdin(options.file.path()).read_all()
  text = bytes.utf8() else fail NotUtf8 {}
  io.write_stdout("{notice_file.parse(text).size.with_noun("notice", "notices")}\n")
}

data NotUtf8 {}

NotUtf8 is Shown {
  fn text(self) -> Text { "the notices aren't UTF-8" }
}

fn main() -> u8 {
  options = cli.read<Options>("joiners") catch e { return cli.report(e) }
  run(options) catch e {
    return io.report(2, "joiners: {system.unquoted_line("{e}")}")
  }

  0
}
