// The event loop, which owns all of the daemon's state.
import io
import serving
import sockets { SignalQueue }
import system
import tasks
import time { Date }
import ./announcer { Announcer }
import ./changes { Change }
import ./commands { Commands }
import ./control { Call, Control }
import ./day_ahead { Progress }
import ./delays
import ./entries { Entries }
import ./fallback { Attempt, Fallback }
import ./funerals
import ./month_starts
import ./mosque { Mosque }
import ./new_timetable
import ./requests { Reply }
import ./state_folder { StateFolder }
import ./switches { Switches }
import ./timetable { Timetable }

pub data Places { rules: Path, timetable: Path, state: Path, socket: Path }

type Daemon {
  timetable_file: Path,
  state: StateFolder,
  mosque: Mosque,
  commands: Commands,
  switches: Switches,
  announcer: Announcer,
  fallback: Fallback = Fallback(),
  // When the plan was last printed, or none if it has changed since.
  printed_on: Date? = none,
}
  // No entries come into force without having been saved.
  claim every method {
    identical(@mosque.entries, old @mosque.entries)
      or any Entries.save(saved) returned _ { identical(saved, @mosque.entries) }
  }
  // No timetable replaces another without having been checked and saved.
  claim every method {
    identical(@mosque.timetable, old @mosque.timetable)
      or any new_timetable.check(_, checked) returned _ { identical(checked, @mosque.timetable) }
  }
  claim every method {
    identical(@mosque.timetable, old @mosque.timetable)
      or any Timetable.save(saved) returned _ { identical(saved, @mosque.timetable) }
  }

// Runs until SIGTERM or SIGINT. It leaves the equipment as it is, since people may be praying.
pub fn serve(places: Places) {
  // It begins on the timetable that was last in force, so the file has to pass as in a reload.
  claim before Daemon.run(started) {
    last Timetable.load_saved returned loaded
      and if loaded is some(previous) { identical(started.mosque.timetable, previous) }
  }

  (approved, local) = mosque.read_rules(places.rules)
  state = StateFolder.open(places.state)
  in_force = Timetable.load_saved(state.timetable.file, approved, local)
    else mosque.read_timetable(places.timetable, approved, local)
  output = commands.Output.open()
  var daemon = Daemon {
    timetable_file: places.timetable,
    commands: Commands.new(local, output),
    mosque: Mosque {
      rules: approved,
      zone: local,
      timetable: in_force,
      entries: Entries.load(state.entries.file, local),
    },
    switches: Switches.new(),
    announcer: Announcer.load(state.announced),
    state,
  }

  // From here on, log lines that nobody reads are dropped, and don't hold up the building.
  _serving = serving.begin()
  var staff = Control.listen(places.socket)
  sockets.receive_signals([:term, :int, :hup], signals => {
    tasks.cancel_when(() => daemon.run(edit staff, signals), () => output.copy_to_log())
  })
}

fn Daemon.run(edit self, edit staff: Control, signals: SignalQueue) {
  claim before Daemon.follow_plan(_, at) { last Clock.now returned moment and moment == at }

  // Nobody is told that a request was accepted, except by the answer to their own call.
  claim before Control.reply(_, connection, reply) {
    reply is :refused(_)
      or (last Daemon.answer(_, call) returned answer
        and call.connection == connection
        and answer == reply)
  }

  @reload_unasked(:start)
  @keep_saved(entries_too: false)  // They can wait until the first commands have been sent.
  while not tasks.is_canceled() {
    woke = Clock.now()
    @retry_timetable(woke)
    now = Clock.now()
    @follow_plan(now)
    @keep_saved()
    if @printed_on != @mosque.date_at(now) { @print_day_ahead(now) }

    pause = min(time_to_next_minute(woke), @switches.time_to_retry())
    (_, signal) = tasks.race(
      () => tasks.cancel_when_with(edit staff, () => @commands.wait(), (edit each) => each.wait()),
      () => signals.next(max(pause, 1ms)),
    )
    @collect_finished()
    match signal {
      none => {}
      some(:hup) => @reload() catch e { Log.line("keeping the old timetable: {e}") }
      some(_) => break
    }

    while staff.next_call() is some(call) { staff.reply(call.connection, @answer(call)) }
  }

  // The disk may have recovered since the loop last tried.
  @keep_saved()
  @commands.stop_all()
}

// Everything is planned in whole minutes. This counts from the moment that was last acted on, so
// that slow work doesn't skip one, and is at most a minute even if the clock was just set back.
fn time_to_next_minute(acted_on: Moment) -> Duration {
  min(acted_on.round_down(1m) + 1m - Clock.now(), 1m)
}

fn Daemon.follow_plan(edit self, now: Moment) {
  // Both are asked each time, and go by the timetable and the entries that are in force.
  claim Switches.follow_plan called and Announcer.follow_plan called
  claim before Switches.follow_plan(_, _, used, at) { identical(used, old @mosque) and at == now }
  claim before Announcer.follow_plan(_, _, used) { identical(used, old @mosque) }

  @switches.follow_plan(edit @commands, @mosque, now)
  @announcer.follow_plan(edit @commands, @mosque)
}

fn Daemon.collect_finished(edit self) {
  // An announcement counts as playing until its own command has ended.
  claim before Announcer.finish(_, _) {
    last Commands.next_finished returned some(ended) and ended.device is :loudspeaker
  }

  while @commands.next_finished() is some(finished) {
    match finished.device {
      :equipment(name) => @switches.finish(name, finished.failure)
      :loudspeaker => @announcer.finish(finished.failure)
    }
  }
}

fn Daemon.answer(edit self, call: Call) -> Reply {
  // A change is accepted only once the entries that are in force with it are on the disk.
  claim if result is :ok(_) and call.request is not (:day(_) | :announce(_) | :reload) {
    last Entries.save(saved) returned _ and identical(saved, @mosque.entries)
  }

  claim if result is :ok(_) and call.request is :reload {
    last Timetable.save(saved) returned _ and identical(saved, @mosque.timetable)
  }

  claim if result is :refused(_) or call.request is :announce(_) { identical(@mosque, old @mosque) }

  // Only an accepted `announce` plays anything by hand, and it plays the one that it names, once.
  claim Commands.announce_by_hand.calls.size
    == if result is :ok(_) and call.request is :announce(_) { 1 } else { 0 }
  claim before Announcer.play_by_hand(_, _, used, name) {
    identical(used, old @mosque) and call.request is :announce(asked) and name == asked.announcement
  }

  text = @carry_out(call) catch e { return :refused("{e}") }
  :ok(text)
}

fn Daemon.carry_out(edit self, call: Call) -> Text {
  now = Clock.now()
  match call.request {
    :day(day) => if day.date is some(date) {
      day_ahead.whole_day(@mosque, date, @announcer.made)
    } else {
      @day_ahead(now)
    }
    :delay(delay) => @apply(delays.delay(@mosque, delay, now), call)
    :funeral(funeral) => @apply(funerals.add(@mosque, funeral, now), call)
    :cancel(cancel) => @apply(funerals.cancel(@mosque, cancel, now), call)
    :ramadan(start) => @apply(month_starts.confirm_ramadan(@mosque, start.date, now), call)
    :shawwal(start) => @apply(month_starts.confirm_shawwal(@mosque, start.date, now), call)
    :announce(asked) => {
      @follow_plan(now)  // A planned one may have fallen due since the loop looked, and goes first.
      @announcer.play_by_hand(edit @commands, @mosque, asked.announcement)
      summary = "playing {asked.announcement}"
      log_request(summary, call)
      "{summary}\n"
    }
    :reload => {
      @reload()
      @report("the timetable was read again", call)
    }
  }
}

// The timetable that was last read from the file is in force, and was allowed to replace the old.
spec fn took_up_the_file(before: Mosque, after: Mosque) -> Bool {
  last mosque.read_timetable returned found
    and identical(after, Mosque { ..before, timetable: found })
    and last Clock.now returned now
    and new_timetable.may_replace(before, after, now)
}

// Staff asked for this, so a refusal is passed on to them.
fn Daemon.reload(edit self) {
  claim if fails { identical(@mosque, old @mosque) }
  claim if succeeds { took_up_the_file(old @mosque, @mosque) }

  began = Clock.now()
  @replace_timetable() catch e {
    @fallback.note(:asked, began, refusal: "{e}")
    fail e
  }

  @fallback.note(:asked, began, refusal: none)
}

// Nobody is waiting for an answer, so a refusal is shown as the warning.
fn Daemon.reload_unasked(edit self, attempt: Attempt) {
  claim identical(@mosque, old @mosque) or took_up_the_file(old @mosque, @mosque)

  began = Clock.now()
  refusal: Text? = {
    // At a start, a file that hasn't changed is already in force, so a full disk is no reason to
    // warn.
    is_in_force = attempt is :start and io.read_text(@timetable_file) == @mosque.timetable.text
    if not is_in_force { @replace_timetable() }
    none
  } catch e {
    "{e}"
  }

  @fallback.note(attempt, began, refusal)
}

fn Daemon.retry_timetable(edit self, now: Moment) {
  claim if old @fallback.warning is none { identical(self, old self) }

  if @fallback.is_retry_due(now) { @reload_unasked(:retry) }
}

fn Daemon.replace_timetable(edit self) {
  // What's saved over a timetable that the disk refused is the one in force.
  claim before Timetable.save(saved) {
    Timetable.save never called or identical(saved, old @mosque.timetable)
  }

  proposed = mosque.read_timetable(@timetable_file, @mosque.rules, @mosque.zone)
  new_timetable.check(@mosque, proposed, Clock.now())
  @state.timetable.replace(proposed, in_force: @mosque.timetable)
  @mosque.timetable = proposed
  @printed_on = none
}

fn Daemon.keep_saved(edit self, entries_too: Bool = true) {
  claim before Timetable.save(saved) { identical(saved, old @mosque.timetable) }
  claim before Entries.save(saved) { identical(saved, old @mosque.entries) }
  claim identical(@mosque, old @mosque)

  @state.timetable.keep_current(@mosque.timetable)
  if entries_too { @state.entries.keep_current(@mosque.entries) }
}

fn Daemon.apply(edit self, take change: Change, call: Call) -> Text {
  claim if succeeds {
    identical(@mosque, Mosque { ..old @mosque, entries: (old change).entries })
  }

  // What's saved over a change that the disk refused is what's in force.
  claim before Entries.save(saved) {
    Entries.save never called or identical(saved, old @mosque.entries)
  }

  @state.entries.replace(change.entries, in_force: @mosque.entries)
  @mosque.entries = change.entries
  @printed_on = none
  @report(change.summary, call)
}

// Logs a change, and returns the new plan. The loop's next round acts on it, and prints it.
fn Daemon.report(self, summary: Str, call: Call) -> Text {
  log_request(summary, call)
  "{summary}\n\n{@day_ahead(Clock.now())}"
}

fn log_request(summary: Str, call: Call) {
  who: LogLine = if call.user is some(user) { "user {user}" } else { "an unknown user" }
  for line in summary.lines() { Log.line("{who}: {system.unquoted_line(line)}") }
}

fn Daemon.day_ahead(self, now: Moment) -> Text {
  progress = Progress { now, made: @announcer.made, running: @switches.running() }
  var warnings = ""
  if @fallback.warning is some(reason) {
    warnings.add("Warning: running on the previous timetable: {reason}\n")
  }

  for name in @switches.failing {
    warnings.add("Warning: the command for {name} is failing.\n")
  }

  warnings + day_ahead.next_24_hours(@mosque, progress)
}

fn Daemon.print_day_ahead(edit self, now: Moment) {
  @printed_on = @mosque.date_at(now)

  // The building still has to run if nobody is reading the output.
  tasks.limit_waits(1s, () => io.write_stdout(@day_ahead(now))) catch e {
    Log.line("couldn't print the day ahead: {e}")
  }
}
