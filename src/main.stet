// The command line.
import cli
import io
import ./mosque { Mosque }

// Runs a mosque's lights, ventilation and announcements around its prayer timetable.
type Miqat =
  | preview(rules: cli.File, timetable: cli.File)  // check the two files

Miqat is cli.Cli

fn run(command: Miqat) {
  match command {
    :preview(rules, timetable) => _ = Mosque.load(rules.path(), timetable.path())
  }
}

fn main() -> u8 {
  command = cli.read<Miqat>("miqat") catch e { return cli.report(e) }
  run(command) catch e { return io.report(1, "miqat: {e}") }
  0
}
