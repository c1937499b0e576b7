// The command line.
import cli
import io
import time { Date }
import ./daemon
import ./day_ahead
import ./mosque { Mosque }

// Runs a mosque's lights, ventilation and announcements around its prayer timetable.
type Miqat =
  // run the daemon
  | serve(rules: cli.File, timetable: cli.File, Serve)
  // check the files, and print a day's plan
  | preview(rules: cli.File, timetable: cli.File, Preview)

data Serve {
  state: cli.File,  // the folder for the daemon's own files
}

data Preview {
  date: Date?,  // the day to print, if it isn't today
}

Miqat is cli.Cli
Serve is cli.Cli { state as "--state FOLDER" }

fn preview(mosque: Mosque, date: Date?) {
  io.write_stdout(day_ahead.whole_day(mosque, date else mosque.date_at(Clock.now()), Set()))
}

fn run(command: Miqat) {
  match command {
    :serve(rules, timetable, options) => daemon.serve(daemon.Places {
      rules: rules.path(),
      timetable: timetable.path(),
      state: options.state.path(),
    })
    :preview(rules, timetable, options) =>
      preview(Mosque.load(rules.path(), timetable.path()), options.date)
  }
}

fn main() -> u8 {
  command = cli.read<Miqat>("miqat") catch e { return cli.report(e) }
  run(command) catch e { return io.report(1, "miqat: {e}") }
  0
}
