// The event loop, which owns all of the daemon's state.
import io
import serving
import sockets { SignalQueue }
import system
import tasks
import time { Date }
import zone { Zone }
import ./announcer { Announcer }
import ./changes { Change }
import ./commands { Commands }
import ./control { Call, Control }
import ./day_ahead { Progress }
import ./delays
import ./entries { Entries }
import ./funerals
import ./month_starts
import ./mosque { Mosque }
import ./new_timetable
import ./problems { Problem }
import ./requests { Reply }
import ./switches { Switches }
import ./timetable { Timetable }

pub data Places { rules: Path, timetable: Path, state: Path, socket: Path }

fn Places.entries(self) -> Path { "{@state}/entries.json" }
fn Places.saved_timetable(self) -> Path { "{@state}/timetable.json" }

data Refusal { reason: Text, minute: Moment }

type Daemon {
  places: Places,
  mosque: Mosque,
  commands: Commands,
  switches: Switches,
  announcer: Announcer,
  // When the plan was last printed, or none if it has changed since.
  printed_on: Date? = none,
  // Why the timetable's file was last refused, if it hasn't been accepted since the start.
  refusal: Refusal? = none,
  // Whether the state folder is known to have what's in force. That isn't known at a start, since
  // the last daemon may have left a file that was never synced, or that has no clock times.
  is_timetable_saved: Bool = false,
  are_entries_saved: Bool = false,
}
  // No entries come into force without having been saved.
  claim every method {
    identical(@mosque.entries, old @mosque.entries)
      or any Entries.save(saved) returned _ { identical(saved, @mosque.entries) }
  }
  // No timetable replaces another without having been checked and saved.
  claim every method {
    identical(@mosque.timetable, old @mosque.timetable)
      or any new_timetable.check(_, checked) returned _ { identical(checked, @mosque.timetable) }
  }
  claim every method {
    identical(@mosque.timetable, old @mosque.timetable)
      or any Timetable.save(saved) returned _ { identical(saved, @mosque.timetable) }
  }

// Runs until SIGTERM or SIGINT. It leaves the equipment as it is, since people may be praying.
pub fn serve(places: Places) {
  // It begins on the timetable that was last in force, so the file has to pass as in a reload.
  claim before Daemon.run(started) {
    last Timetable.load_saved returned loaded
      and if loaded is some(previous) { identical(started.mosque.timetable, previous) }
  }

  (approved, local) = mosque.read_rules(places.rules)
  io.make_folders(places.state)
  _lock = io.lock("{places.state}/lock", 0s) catch io.Error { reason: :busy, .. } {
    fail Problem("another daemon is using {places.state.display()}")
  }

  in_force = Timetable.load_saved(places.saved_timetable(), approved, local)
    else mosque.read_timetable(places.timetable, approved, local)
  output = commands.Output.open()
  var daemon = Daemon {
    places,
    commands: Commands.new(local, output),
    mosque: Mosque {
      rules: approved,
      zone: local,
      timetable: in_force,
      entries: load_entries(places.entries(), local),
    },
    switches: Switches.new(),
    announcer: Announcer.load("{places.state}/announced.json"),
  }

  // From here on, log lines that nobody reads are dropped, and don't hold up the building.
  _serving = serving.begin()
  var staff = Control.listen(places.socket)
  sockets.receive_signals([:term, :int, :hup], signals => {
    tasks.cancel_when(() => daemon.run(edit staff, signals), () => output.copy_to_log())
  })
}

// The time zone may have been corrected since they were saved.
fn load_entries(file: Path, local: Zone) -> Entries {
  saved = Entries.load(file, local)
  saved.in_zone(local) catch problem { fail problem.in_file(file) }
}

fn Daemon.run(edit self, edit staff: Control, signals: SignalQueue) {
  claim before Daemon.follow_plan(_, at) { last Clock.now returned moment and moment == at }

  // Nobody is told that a request was accepted, except by the answer to their own call.
  claim before Control.reply(_, connection, reply) {
    reply is :refused(_)
      or (last Daemon.answer(_, call) returned answer
        and call.connection == connection
        and answer == reply)
  }

  @reload_at_start(Clock.now())
  while not tasks.is_canceled() {
    woke = Clock.now()
    @retry_timetable(woke)
    now = Clock.now()
    @follow_plan(now)
    @keep_timetable_saved()
    @keep_entries_saved()
    if @printed_on != @mosque.date_at(now) { @print_day_ahead(now) }

    pause = min(time_to_next_minute(woke), @switches.time_to_retry())
    (_, signal) = tasks.race(
      () => tasks.cancel_when_with(edit staff, () => @commands.wait(), (edit each) => each.wait()),
      () => signals.next(max(pause, 1ms)),
    )
    @collect_finished()
    match signal {
      none => {}
      some(:hup) => @reload() catch e { Log.line("keeping the old timetable: {e}") }
      some(_) => break
    }

    while staff.next_call() is some(call) { staff.reply(call.connection, @answer(call)) }
  }

  // The disk may have recovered since the loop last tried.
  @keep_timetable_saved()
  @keep_entries_saved()
  @commands.stop_all()
}

// Everything is planned in whole minutes. This counts from the moment that was last acted on, so
// that slow work doesn't skip one, and is at most a minute even if the clock was just set back.
fn time_to_next_minute(acted_on: Moment) -> Duration {
  min(acted_on.round_down(1m) + 1m - Clock.now(), 1m)
}

fn Daemon.follow_plan(edit self, now: Moment) {
  // Both are asked each time, and go by the timetable and the entries that are in force.
  claim Switches.follow_plan called and Announcer.follow_plan called
  claim before Switches.follow_plan(_, _, used, at) { identical(used, old @mosque) and at == now }
  claim before Announcer.follow_plan(_, _, used) { identical(used, old @mosque) }

  @switches.follow_plan(edit @commands, @mosque, now)
  @announcer.follow_plan(edit @commands, @mosque)
}

fn Daemon.collect_finished(edit self) {
  // An announcement counts as playing until its own command has ended.
  claim before Announcer.finish(_, _) {
    last Commands.next_finished returned some(ended) and ended.device is :loudspeaker
  }

  while @commands.next_finished() is some(finished) {
    match finished.device {
      :equipment(name) => @switches.finish(name, finished.failure)
      :loudspeaker => @announcer.finish(finished.failure)
    }
  }
}

fn Daemon.answer(edit self, call: Call) -> Reply {
  // A change is accepted only once the entries that are in force with it are on the disk.
  claim if result is :ok(_) and call.request is not (:day(_) | :announce(_) | :reload) {
    last Entries.save(saved) returned _ and identical(saved, @mosque.entries)
  }

  claim if result is :ok(_) and call.request is :reload {
    last Timetable.save(saved) returned _ and identical(saved, @mosque.timetable)
  }

  claim if result is :refused(_) or call.request is :announce(_) { identical(@mosque, old @mosque) }

  // Only an accepted `announce` plays anything by hand, and it plays the one that it names, once.
  claim Commands.announce_by_hand.calls.size
    == if result is :ok(_) and call.request is :announce(_) { 1 } else { 0 }
  claim before Announcer.play_by_hand(_, _, used, name) {
    identical(used, old @mosque) and call.request is :announce(asked) and name == asked.announcement
  }

  text = @carry_out(call) catch e { return :refused("{e}") }
  :ok(text)
}

fn Daemon.carry_out(edit self, call: Call) -> Text {
  now = Clock.now()
  match call.request {
    :day(day) => if day.date is some(date) {
      day_ahead.whole_day(@mosque, date, @announcer.made)
    } else {
      @day_ahead(now)
    }
    :delay(delay) => @apply(delays.delay(@mosque, delay, now), call)
    :funeral(funeral) => @apply(funerals.add(@mosque, funeral, now), call)
    :cancel(cancel) => @apply(funerals.cancel(@mosque, cancel, now), call)
    :ramadan(start) => @apply(month_starts.confirm_ramadan(@mosque, start.date, now), call)
    :shawwal(start) => @apply(month_starts.confirm_shawwal(@mosque, start.date, now), call)
    :announce(asked) => {
      @follow_plan(now)  // A planned one may have fallen due since the loop looked, and goes first.
      @announcer.play_by_hand(edit @commands, @mosque, asked.announcement)
      summary = "playing {asked.announcement}"
      log_request(summary, call)
      "{summary}\n"
    }
    :reload => {
      @reload()
      @report("the timetable was read again", call)
    }
  }
}

fn Daemon.reload(edit self) {
  claim if fails { identical(@mosque, old @mosque) }
  claim if succeeds {
    last mosque.read_timetable returned found
      and identical(@mosque, Mosque { ..old @mosque, timetable: found })
  }

  claim if succeeds {
    last Clock.now returned now and new_timetable.may_replace(old @mosque, @mosque, now)
  }

  began = Clock.now()
  @replace_timetable() catch e {
    if @refusal is not none { @note_refusal("{e}", began) }
    fail e
  }
}

fn Daemon.replace_timetable(edit self) {
  proposed = mosque.read_timetable(@places.timetable, @mosque.rules, @mosque.zone)
  new_timetable.check(@mosque, proposed, Clock.now())
  proposed.save(@places.saved_timetable()) catch e {
    @is_timetable_saved = false  // A save can fail after it has replaced the file.
    @keep_timetable_saved()
    fail Problem("the new timetable couldn't be saved, so it isn't in force: {e}")
  }

  @mosque.timetable = proposed
  @is_timetable_saved = true
  @refusal = none
  @printed_on = none
}

fn Daemon.reload_at_start(edit self, now: Moment) {
  {
    // A file that hasn't changed is already in force, so a full disk is no reason to warn.
    if io.read_text(@places.timetable) != @mosque.timetable.text { @reload() }
  } catch e {
    @note_refusal("{e}", now)
  }

  @keep_timetable_saved()
}

// A file that was refused at the start is tried once in each minute, until it passes.
fn Daemon.retry_timetable(edit self, now: Moment) {
  claim if old @refusal is none { identical(self, old self) }

  refusal = @refusal else return
  if refusal.minute == now.round_down(1m) { return }
  @reload() catch _ { return }  // It has noted the reason.
  Log.line("the timetable was read again, and is now in force")
}

fn Daemon.note_refusal(edit self, reason: Str, tried_at: Moment) {
  if @refusal?.reason != reason {
    Log.line("running on the previous timetable: {system.unquoted_line(reason)}")
  }

  @refusal = Refusal { reason, minute: tried_at.round_down(1m) }
}

// The building still has to run if the disk is full, so the loop tries this until it works.
fn Daemon.keep_timetable_saved(edit self) {
  claim before Timetable.save(saved) { identical(saved, old @mosque.timetable) }
  claim identical(@mosque, old @mosque)

  if @is_timetable_saved { return }
  @mosque.timetable.save(@places.saved_timetable()) catch e {
    Log.line("couldn't save the timetable that's in force: {e}")
    return
  }

  @is_timetable_saved = true
}

// The file may hold a change that was refused, so the loop tries this until it works.
fn Daemon.keep_entries_saved(edit self) {
  claim before Entries.save(saved) { identical(saved, old @mosque.entries) }
  claim identical(@mosque, old @mosque)

  if @are_entries_saved { return }
  @mosque.entries.save(@places.entries()) catch e {
    Log.line("couldn't save the changes that are in force: {e}")
    return
  }

  @are_entries_saved = true
}

fn Daemon.apply(edit self, take change: Change, call: Call) -> Text {
  claim if succeeds {
    identical(@mosque, Mosque { ..old @mosque, entries: (old change).entries })
  }

  change.entries.save(@places.entries()) catch e {
    // A save can fail after it has replaced the file, and a restart would then find the change.
    @are_entries_saved = false
    @keep_entries_saved()
    fail Problem("the change couldn't be saved, so it isn't in force: {e}")
  }

  @mosque.entries = change.entries
  @are_entries_saved = true
  @printed_on = none
  @report(change.summary, call)
}

// Logs a change, and returns the new plan. The loop's next round acts on it, and prints it.
fn Daemon.report(self, summary: Str, call: Call) -> Text {
  log_request(summary, call)
  "{summary}\n\n{@day_ahead(Clock.now())}"
}

fn log_request(summary: Str, call: Call) {
  who: LogLine = if call.user is some(user) { "user {user}" } else { "an unknown user" }
  for line in summary.lines() { Log.line("{who}: {system.unquoted_line(line)}") }
}

fn Daemon.day_ahead(self, now: Moment) -> Text {
  progress = Progress { now, made: @announcer.made, running: @switches.running() }
  var warnings = ""
  if @refusal is some(refusal) {
    warnings.add("Warning: running on the previous timetable: {refusal.reason}\n")
  }

  for name in @switches.failing {
    warnings.add("Warning: the command for {name} is failing.\n")
  }

  warnings + day_ahead.next_24_hours(@mosque, progress)
}

fn Daemon.print_day_ahead(edit self, now: Moment) {
  @printed_on = @mosque.date_at(now)

  // The building still has to run if nobody is reading the output.
  tasks.limit_waits(1s, () => io.write_stdout(@day_ahead(now))) catch e {
    Log.line("couldn't print the day ahead: {e}")
  }
}
