// The command line. Each command reads the school's folder, asks the rules, and returns its text.
import cli
import io
import system
import ./report
import ./school

// Tracks a trainee controller's skills, and chooses the next simulator exercise.
data Options {
  school: cli.File?,  // the folder that has catalog.json, if it isn't this one
  command: Command,
}

type Command =
  | check  // look for mistakes in the catalog

Options is cli.Cli { school as "--school FOLDER", command as "COMMAND" }

fn run(folder: Path, command: Command) -> Text {
  match command {
    :check => report.catalog_check(school.read_catalog(folder))
  }
}

fn stop(exit_code: u8, message: Str) -> u8 {
  io.report(exit_code, "trainee: {system.unquoted_line(message)}")
}

fn main() -> u8 {
  options = cli.read<Options>("trainee", reject_repeats: true) catch e { return cli.report(e) }
  output = run(options.school?.path() else ".", options.command) catch e {
    return match e {
      school.UnreadableFile(file) => stop(2, file.message)
      io.Error(reason) => stop(2, reason.unquoted())
    }
  }

  io.write_stdout(output) catch e { return stop(3, "the output was lost: {e}") }
  0
}
