// Ends imports in the ways that only real sockets can. The log has to warn of each one that's cut
// off, and say how far it got.
import error
import exec
import io
import net
import settings
import tasks
import ./harness { ask, check, read_to_end, start_server, stop_cleanly }

const log_file = "server.log"

// Returns the `lines` of each cut-off warning so far.
fn cut_offs() -> List<Int> {
  io.read(log_file)
    .utf8_lossy()
    .lines()
    .filter_map(line => (try line.strip_prefix("warn: connection cut off lines=")).to_int())
}

// Runs one client, and returns the `lines` of the one warning that it has to cause.
fn warning_of(client: fn() fails error.Error) -> Int {
  before = cut_offs().size
  client()
  for _ in 0..3_000 {
    match cut_offs()[before..] {
      [] => _ = tasks.sleep(10ms)
      [lines] => return lines
      else => panic("a connection was warned of twice")
    }
  }

  panic("a connection that was cut off wasn't warned of")
}

fn check_no_warning(client: fn() fails error.Error) {
  before = cut_offs()
  client()
  _ = tasks.sleep(300ms)
  if cut_offs() != before { panic("an ordinary ending was warned of") }
}

fn connect_and_send(port: net.Port, lines: Str) -> net.Conn {
  connection = net.connect("127.0.0.1", port)
  if Net.write(connection, lines) is not :sent { panic("couldn't send") }
  connection
}

fn profile(prefix: Str, n: Int) -> Text { "{prefix}{n + 1} 2000-01-01 Person" }

fn additions(prefix: Str, count: Size) -> Text {
  List.filled_by(count, n => "ADD {profile(prefix, n)}\n").join("")
}

// Of `count` additions, exactly the first `saved` are known.
fn check_saved(port: net.Port, prefix: Str, count: Size, saved: Int) {
  check(port, 1, count, n => {
    ("LOOKUP {prefix}{n + 1}", if n < saved { "OK {profile(prefix, n)}" } else { "ERR unknown_id" })
  })
}

fn check_unread_import(port: net.Port) {
  count = 100_000
  lines = warning_of(() => Net.close(connect_and_send(port, additions("p", count))))
  check_saved(port, "p", count, lines)
  check_no_warning(() => check(port, 1, count, n => ("ADD {profile("p", n)}", "OK")))
}

fn check_unfinished_line(port: net.Port) {
  lines = warning_of(() => {
    connection = connect_and_send(port, "ADD L-1 2000-01-01 One\nADD L-2 2000-01-01 Tw")
    Net.shutdown(connection)
    replies = read_to_end(connection)
    if replies != "OK\nERR unfinished\n".bytes { panic("the client got {replies.utf8_lossy()}") }
  })

  if lines != 1 {
    panic("an unfinished second line was logged with lines={lines}")
  }

  check(port, 1, 1, _ => ("LOOKUP L-2", "ERR unknown_id"))
}

fn check_reset_after_lookup(port: net.Port) {
  check_no_warning(() => {
    connection = net.connect("127.0.0.1", port)
    if ask(connection, "LOOKUP M-1") != "ERR unknown_id\n" { panic("a lookup failed") }
    net.reset(connection)
  })
}

fn main() {
  port = settings.port("PORT") else panic("PORT isn't set")
  server = start_server(port, exec.Start { error: :file(log_file, :truncate) })
  check_unread_import(port)
  check_unfinished_line(port)
  check_reset_after_lookup(port)
  stop_cleanly(server)
}
