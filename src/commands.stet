// Runs the caretaker's programs, side by side, so that one that hangs holds up no other.
import children { Children }
import exec
import net
import system
import tasks
import zone { Zone }
import ./announcements { Cue }
import ./problems { Problem }
import ./rules { Announcement, CommandLine, Equipment }

// How long a program has to clean up, between SIGTERM and SIGKILL.
const grace = 2s

// What a program controls. Each has at most one program running at a time.
pub type Device = equipment(name: Text) | loudspeaker

pub data Finished { device: Device, failure: LogLine? }

// Carries what the programs print to the log. If they shared the daemon's own output, they would
// hang or be killed whenever nobody was reading it. One pipe serves them all, so a process that one
// leaves behind can still print.
pub type Output { reader: net.Conn, writer: net.Conn }

pub fn Output.open() -> Output {
  match Exec.pipe() {
    :ok(reader, writer) => Output { reader, writer }
    :failed(reason) => fail Problem("couldn't make a pipe for the commands: {reason}")
  }
}

// Runs until the task is canceled.
pub fn Output.copy_to_log(self) {
  loop {
    printed = (@reader.next() catch _ { none }) else {
      if tasks.is_canceled() { return }
      panic("the daemon keeps both ends of the pipe open")
    }

    for line in printed.utf8_lossy().lines() {
      Log.line("a command printed: {system.unquoted_line(line)}")
    }
  }
}

pub type Commands { running: Children<Device>, zone: Zone, output: net.ConnId }

pub fn Commands.new(local: Zone, output: Output) -> Commands {
  Commands { running: Children<Device>.new(0), zone: local, output: output.writer.id() }
}

pub fn Commands.switch(edit self, name: Str, equipment: Equipment, to_on: Bool) {
  claim Commands.start.calls.size == 1
  claim before Commands.start(_, device, started) {
    device == :equipment(name) and started == if to_on { equipment.on } else { equipment.off }
  }

  line = if to_on { equipment.on } else { equipment.off }
  @start(:equipment(name), line, 1s * equipment.timeout_seconds, [])
}

pub fn Commands.announce(edit self, cue: Cue) {
  claim Commands.start.calls.size == 1
  claim before Commands.start(_, device, started) {
    device is :loudspeaker and started == cue.rule.command
  }

  @play(cue.rule, cue.occasion.gathering.name, cue.gathering_start)
}

pub fn Commands.announce_by_hand(edit self, rule: Announcement, now: Moment) {
  claim Commands.start.calls.size == 1
  claim before Commands.start(_, device, started) {
    device is :loudspeaker and started == rule.command
  }

  @play(rule, gathering: "", time: now)
}

fn Commands.play(edit self, rule: Announcement, gathering: Str, time: Moment) {
  env: List<exec.Variable> = [
    exec.Variable { name: "MIQAT_GATHERING", value: gathering },
    exec.Variable { name: "MIQAT_TIME", value: @zone.format("%H:%M", time) },
  ]

  @start(:loudspeaker, rule.command, 1s * rule.timeout_seconds, env)
}

fn Commands.start(
  edit self,
  device: Device,
  line: CommandLine,
  timeout: Duration,
  env: List<exec.Variable>,
) {
  claim exec.start.calls.size == 1
  claim before exec.start(command) { command == exec.any_program(line[0], line[1..]) }

  options = exec.Start {
    output: :conn(@output),
    error: :same_as_output,
    // A program that exits by itself may leave a process behind, such as one that holds a relay.
    group: :tree_until_exit,
    // A server's child couldn't otherwise use sudo, which a relay may need.
    privileges: exec.any_privileges(),
    env,
  }

  started = exec.start(exec.any_program(line[0], line[1..]), options)
  if not @running.add(device, started, timeout, exec.StopOptions { grace }) {
    panic("a device is given a command only when it's idle")
  }
}

// Waits until a program has finished, or the task is canceled.
pub fn Commands.wait(edit self) { @running.wait() }

pub fn Commands.next_finished(edit self) -> Finished? {
  :exited(device, result) = try @running.next() else panic("no program has a pipe")
  Finished { device, failure: failure(result.status) }
}

pub fn Commands.stop_all(edit self) { @running.stop_all() }

fn failure(status: exec.ExitStatus) -> LogLine? {
  match status {
    :exited(0) => none
    :exited(code) => "exited with code {code}"
    :killed(signal) => "was killed by signal {signal}"
    :timed_out => "took too long"
    :needs_terminal => "needed a terminal"
    :too_large | :canceled => "was stopped"
    :not_runnable => "isn't a program"
    :failed(cause) => "didn't start: {cause}"
  }
}
