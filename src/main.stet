// The command line.
import cli
import io
import ./problems { Problem }
import ./rules { Rules }

// Runs a mosque's lights, ventilation and announcements around its prayer timetable.
type Miqat =
  | preview(rules: cli.File)  // check the rules

Miqat is cli.Cli

fn run(command: Miqat) {
  match command {
    :preview(file) => _ = Rules.parse(io.read(file.path())) catch Problem(problem) {
      fail Problem("{file.text()}: {problem.message}")
    }
  }
}

fn main() -> u8 {
  command = cli.read<Miqat>("miqat") catch e { return cli.report(e) }
  run(command) catch e { return io.report(1, "miqat: {e}") }
  0
}
