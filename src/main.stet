// The command line, for the daemon and for the staff who talk to it.
import cli
import io
import settings
import time { Date }
import ./announcer
import ./clock_time { ClockTime }
import ./commands
import ./control
import ./daemon
import ./day_ahead
import ./entries
import ./mosque { Mosque }
import ./requests { Request }
import ./switches
import ./timetable { Timetable }

// No announcement or switch can get round the rules that are proved of these functions.
claim never uses commands.Commands.announce except [announcer.Announcer.follow_plan]
claim never uses commands.Commands.announce_by_hand except [announcer.Announcer.play_by_hand]
claim never uses commands.Commands.switch except [switches.Switches.follow_plan]

claim never uses Exec.spawn except [
  commands.Commands.announce,
  commands.Commands.announce_by_hand,
  commands.Commands.switch,
]

claim never uses announcer.Announcer.follow_plan except [daemon.Daemon.follow_plan]
claim never uses announcer.Announcer.play_by_hand except [daemon.Daemon.answer]
claim never uses announcer.Announcer.finish except [daemon.Daemon.collect_finished]
claim never uses switches.Switches.follow_plan except [daemon.Daemon.follow_plan]

// Nothing else can overwrite or remove what has been saved.
claim never uses entries.Entries.save except [daemon.Daemon.apply, daemon.Daemon.keep_saved]
claim never uses announcer.save except [announcer.Announcer.follow_plan]
claim never uses Timetable.save except [daemon.Daemon.replace_timetable, daemon.Daemon.keep_saved]

claim never uses daemon.Daemon.replace_timetable except [
  daemon.Daemon.reload,
  daemon.Daemon.reload_unasked,
]

claim never uses files except [
  files.read,
  Exec.spawn,
  io.make_folders,
  io.lock,
  control.Control.listen,
  entries.Entries.save,
  announcer.save,
  Timetable.save,
]

// Runs a mosque's lights, ventilation and announcements around its prayer timetable.
type Miqat =
  // run the daemon
  | serve(rules: cli.File, timetable: cli.File, Serve)
  // check the files, and print a day's plan from them alone
  | preview(rules: cli.File, timetable: cli.File, OnDate)
  // print the daemon's plan for the next 24 hours, or for a date
  | day(OnDate)
  // give a congregation a later time, as HH:MM
  | delay(gathering: Text, time: ClockTime, OnDate)
  // add a funeral prayer, at HH:MM or after a prayer
  | funeral(NewFuneral)
  // cancel a funeral prayer, such as funeral-1
  | cancel(funeral: Text, OnDate)
  // confirm Ramadan's first day of fasting, as YYYY-MM-DD
  | ramadan(date: Date)
  // confirm the day of Eid, which ends Ramadan
  | shawwal(date: Date)
  // play one of the rules' announcements now
  | announce(announcement: Text)
  // have the daemon read its timetable again
  | reload

data Serve {
  state: cli.File,  // the folder for the daemon's own files
}

data OnDate {
  date: Date?,  // the date, as YYYY-MM-DD, if it isn't today
}

data NewFuneral {
  time: ClockTime?,
  after: Text?,  // the prayer that it follows, in place of a time
  date: Date?,   // the date, as YYYY-MM-DD, if it isn't today
} where (time is none) != (after is none), "give either a time or --after"

Miqat is cli.Cli
NewFuneral is cli.Cli { time as "TIME", after as "--after PRAYER" }
Serve is cli.Cli { state as "--state FOLDER" }

fn preview(mosque: Mosque, date: Date?) {
  io.write_stdout(day_ahead.whole_day(mosque, date else mosque.date_at(Clock.now()), Set()))
}

fn socket() -> Path { settings.path("MIQAT_SOCKET") else "/run/miqat/socket" }

fn ask(request: Request) { io.write_stdout(control.ask(socket(), request)) }

fn run(command: Miqat) {
  match command {
    :serve(rules, timetable, options) => daemon.serve(daemon.Places {
      rules: rules.path(),
      timetable: timetable.path(),
      state: options.state.path(),
      socket: socket(),
    })
    :preview(rules, timetable, on) => preview(Mosque.load(rules.path(), timetable.path()), on.date)
    :day(on) => ask(:day(requests.Day { date: on.date }))
    :delay(gathering, time, on) => ask(:delay(requests.Delay { gathering, time, date: on.date }))
    :funeral(NewFuneral { time, after, date }) =>
      ask(:funeral(requests.Funeral { time, after, date }))
    :cancel(funeral, on) => ask(:cancel(requests.Cancel { funeral, date: on.date }))
    :ramadan(date) => ask(:ramadan(requests.MonthStart { date }))
    :shawwal(date) => ask(:shawwal(requests.MonthStart { date }))
    :announce(announcement) => ask(:announce(requests.Announce { announcement }))
    :reload => ask(:reload)
  }
}

fn main() -> u8 {
  command = cli.read<Miqat>("miqat") catch e { return cli.report(e) }
  run(command) catch e { return io.report(1, "miqat: {e}") }
  0
}
