// What the scripts share: starting the built server, calling it and stopping it.
import conns { Conns }
import error
import exec
import io
import net
import settings
import tasks

pub const log_file = "server.log"

// The options for a server whose log goes to `log_file`, which each start empties.
pub fn with_log() -> exec.Start { exec.Start { error: :file(log_file, :truncate) } }

// The server listens here, and every client connects here.
fn port() -> net.Port {
  port = settings.port("PORT") catch _ { panic("PORT isn't a port") }
  port else panic("PORT isn't set")
}

pub fn server_command(folder: Str) -> Command {
  program = Env.get("PROGRAM") else panic("PROGRAM isn't set")
  exec.any_program(program, ["--listen", "127.0.0.1:{port()}", "--data", folder])
}

pub fn start_server(options: exec.Start = exec.Start {}, folder: Str = "data") -> exec.Child {
  :started(server) = exec.start(server_command(folder), exec.Start { ..options, output: :pipe })
    else panic("the server didn't start")
  if Exec.stream(server, :output)?.next() is none { panic("the server didn't listen") }
  server
}

pub fn stop_cleanly(take server: exec.Child) {
  if exec.stop(server, :term, 30s) is not :exited(0) { panic("the server didn't stop cleanly") }
}

// Kills the server and later stops it cleanly, and checks its answers after each restart. Returns
// the server that's then running.
pub fn check_across_restarts(
  take server: exec.Child,
  options: exec.Start,
  check_answers: fn() fails error.Error,
) -> exec.Child {
  _ = exec.stop(server, :kill, 30s)
  after_kill = start_server(options)
  check_answers()
  stop_cleanly(after_kill)

  after_stop = start_server(options)
  check_answers()
  after_stop
}

// Returns the next line with its ending, or what came before the server closed the connection.
pub fn receive(connection: net.Conn) -> Text {
  var received = List<u8>()
  while not received.ends_with("\n") {
    match tasks.limit_waits(30s, () => Net.read(connection, edit received, 1_024)) {
      :ok(_) => {}
      :closed => break
      else => panic("the connection was reset or stalled")
    }
  }

  received.utf8_lossy()
}

// Returns all that the server sends until it ends the connection, whether or not by a reset.
pub fn read_to_end(connection: net.Conn) -> List<u8> {
  var received = List<u8>()
  while tasks.limit_waits(60s, () => Net.read(connection, edit received, 1 << 16)) is :ok(_) {}
  received
}

pub fn connect() -> net.Conn { net.connect("127.0.0.1", port()) }

pub fn connect_and_send(lines: Str) -> net.Conn {
  connection = connect()
  if Net.write(connection, lines) is not :sent { panic("couldn't send") }
  connection
}

pub fn ask(connection: net.Conn, request: Str) -> Text {
  if Net.write(connection, "{request}\n") is not :sent { panic("couldn't send") }
  receive(connection)
}

// Sends `request(n)` for each n below `count`, dealt out among the clients, which all run at once.
// Returns the replies by n.
pub fn exchange(clients: Size, count: Size, request: fn(Int) -> Text) -> List<Text> {
  require clients > 0 and count % clients == 0

  var all = Conns<Int>.new(conns.Limits {
    max_unsent_bytes: 1 << 30,
    max_connections: clients,
    idle_timeout: 60s,
    write_timeout: 60s,
  })

  for client in 0..clients {
    if not all.add(client, connect()) { panic("couldn't add a client") }
    var lines = Text()
    for n in client..count by clients { lines.add("{request(n)}\n") }
    if all.send(client, lines) is not :queued { panic("couldn't send") }
    all.shutdown(client)
  }

  var received = List.filled(clients, List<u8>())
  while not all.is_empty() {
    all.wait()
    while all.next() is some(event) {
      if event is :data(client, bytes) { received[client].extend(bytes) }
    }
  }

  replies = received.map(bytes => bytes.utf8_lossy().lines().map(line => copy line))
  if replies.any(lines => lines.size != count / clients) { panic("wrong number of replies") }
  List.filled_by(count, n => replies[n % clients][n / clients])
}

// Sends `count` requests, where `case` gives each one and its reply.
pub fn check(clients: Size, count: Size, case: fn(Int) -> (Text, Text)) {
  for n, reply in exchange(clients, count, n => case(n).0) {
    (request, expected) = case(n)
    if reply != expected { panic("{request} gave {reply}") }
  }
}

pub fn check_reply(request: Str, expected: Str) { check(1, 1, _ => (request, expected)) }

// Returns `lines` requests: an addition, and lookups whose replies don't fit in a client's socket.
pub fn backlog(lines: Size) -> Text {
  "ADD long 2000-01-01 {"n".repeat(512)}\n{"LOOKUP long\n".repeat(lines - 1)}"
}

// Returns the `lines` of each cut-off warning in `log_file`.
pub fn cut_offs() -> List<Int> {
  io.read(log_file)
    .utf8_lossy()
    .lines()
    .filter_map(line => (try line.strip_prefix("warn: connection cut off lines=")).to_int())
}
