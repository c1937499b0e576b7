// Both ends of the Unix socket. A connection carries one request and its reply.
import conns { Conns }
import json
import net
import sockets
import streams
import system
import tasks
import ./problems { Problem }
import ./requests { Reply, Request }

const max_request_bytes = 4096
const patience = 30s

// A request that's waiting for its reply. `user` is the caller's user id, from the kernel.
pub data Call { connection: Int, user: Int?, request: Request }

data Caller { user: Int?, received: List<u8> = [] }

pub type Control {
  listener: net.Conn,
  connections: Conns<Int>,
  // The callers whose requests aren't complete yet.
  callers: Map<Int, Caller> = Map(),
  accepted: Int = 0,
}

pub fn Control.listen(socket: Path) -> Control {
  listener = net.listen_at(socket)

  // Staff are the members of the socket's group.
  if Sockets.set_permissions(listener, 0o660, none, none) is :failed(reason) {
    fail Problem("couldn't set its permissions: {reason}").in_file(socket)
  }

  limits = conns.Limits {
    max_unsent_bytes: 0,
    max_connections: 256,
    idle_timeout: patience,
    write_timeout: patience,
  }

  Control { listener, connections: Conns<Int>.new(limits) }
}

// Sends and receives until there may be a call, or the task is canceled.
pub fn Control.wait(edit self) { @connections.wait_and_accept([@listener.id()]) }

pub fn Control.next_call(edit self) -> Call? {
  loop {
    match try @connections.next() {
      :accepted(connection, _) => @accept(connection)
      :data(key, bytes) => if @receive(key, bytes) is some(call) { return call }
      :read_closed(key) => if @receive_end(key) is some(call) { return call }
      :closed(key, _) => _ = @callers.swap_remove(key)
      :writable(_) => {}
    }
  }
}

fn Control.accept(edit self, take connection: net.Conn) {
  user: Int? = if Sockets.peer_credentials(connection) is :known(peer) { peer.user } else { none }
  @accepted += 1
  if @connections.add(@accepted, connection) { @callers[@accepted] = Caller { user } }
}

fn Control.receive(edit self, connection: Int, bytes: [u8]) -> Call? {
  var caller = try @callers.swap_remove(connection)
  caller.received.extend(bytes)
  (line, rest) = caller.received.cut('\n')
  if line.size > max_request_bytes {
    @reply(connection, :refused("the request is too long"))
    return none
  }

  if rest is none {
    @callers[connection] = caller
    return none
  }

  request = json.decode_strict<Request>(line) catch e {
    @reply(connection, :refused("{e}"))
    return none
  }

  Call { connection, user: caller.user, request }
}

// The caller has finished sending, which ends its line.
fn Control.receive_end(edit self, connection: Int) -> Call? {
  if @callers.get(connection) is some(caller) and not caller.received.is_empty() {
    return @receive(connection, "\n")
  }

  @connections.close(connection)
  none
}

pub fn Control.reply(edit self, connection: Int, reply: Reply) {
  _ = @connections.send(connection, "{json.encode(reply)}\n")  // The caller may have gone.
  @connections.close(connection)
}

// Sends a request to the daemon, and returns the text of its answer.
pub fn ask(socket: Path, request: Request) -> Text {
  connection = tasks.limit_waits(patience, () => net.connect_at(socket)) catch e {
    fail Problem("can't reach the daemon: {e}")
  }

  reply = tasks.limit_waits(patience, () => exchange(connection, request)) catch e {
    fail Problem("there was no answer, so it may or may not have been done: {e}")
  }

  match reply {
    :ok(text) => text
    :refused(reason) => fail Problem(reason)
  }
}

fn exchange(connection: net.Conn, request: Request) -> Reply {
  connection.add("{json.encode(request)}\n")
  var lines = streams.LineReader.new(system.no_limit)
  if not connection.next_line(edit lines) { fail Problem("the daemon hung up") }
  json.decode<Reply>(lines.line())
}
