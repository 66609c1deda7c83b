// Ends imports in the ways that only real sockets can. The log has to warn of each one that's cut
// off, and say how far it got.
import error
import exec
import io
import net
import tasks
import ./harness {
  ask, backlog, check, check_reply, connect, connect_and_send, cut_offs, log_file, read_to_end,
  receive, start_server, stop_cleanly, with_log,
}

// Runs one client, and returns the `lines` of the one warning that it has to cause.
fn warning_of(client: fn() fails error.Error) -> Int {
  before = cut_offs().size
  client()
  for _ in 0..3_000 {
    match cut_offs()[before..] {
      [] => _ = tasks.sleep(10ms)
      [lines] => return lines
      else => panic("a connection was warned of twice")
    }
  }

  panic("a connection that was cut off wasn't warned of")
}

fn check_no_warning(client: fn() fails error.Error) {
  before = cut_offs()
  client()
  _ = tasks.sleep(300ms)
  if cut_offs() != before { panic("an ordinary ending was warned of") }
}

fn profile(prefix: Str, n: Int) -> Text { "{prefix}{n + 1} 2000-01-01 Person" }

fn additions(prefix: Str, count: Size) -> Text {
  List.filled_by(count, n => "ADD {profile(prefix, n)}\n").join("")
}

// Of `count` additions, exactly the first `saved` are known.
fn check_saved(prefix: Str, count: Size, saved: Int) {
  check(1, count, n => {
    ("LOOKUP {prefix}{n + 1}", if n < saved { "OK {profile(prefix, n)}" } else { "ERR unknown_id" })
  })
}

fn check_unread_import() {
  count = 100_000
  lines = warning_of(() => Net.close(connect_and_send(additions("p", count))))
  check_saved("p", count, lines)
  check_no_warning(() => check(1, count, n => ("ADD {profile("p", n)}", "OK")))
}

// The client sends these bytes, closes its sending side and reads to the end.
fn check_half_close(sent: Str, expected: Str) {
  connection = connect_and_send(sent)
  Net.shutdown(connection)
  replies = read_to_end(connection)
  if replies != expected.bytes { panic("{sent} gave {replies.utf8_lossy()}") }
}

fn check_unfinished_lines() {
  check_reply("ADD 8 2000-02-29 Ann", "OK")
  for (sent, replies, handled) in [
    ("ADD L-1 2000-01-01 One\nADD L-2 2000-01-01 Tw", "OK\n", 1),
    ("LOOKUP 8\n ", "OK 8 2000-02-29 Ann\n", 1),
    ("LOOKUP 8\r", "", 0),
    ("GET / HTTP/1.1", "", 0),
  ] {
    lines = warning_of(() => check_half_close(sent, "{replies}ERR unfinished\n"))
    if lines != handled { panic("{sent} was logged with lines={lines}") }
  }

  check_reply("LOOKUP L-2", "ERR unknown_id")
}

// Only a first line is taken for HTTP.
fn check_bad_command_after_lookup() {
  check_no_warning(() => {
    check_half_close("LOOKUP 8\nGET / HTTP/1.1\n", "OK 8 2000-02-29 Ann\nERR bad_command\n")
  })
}

fn check_reset_after_lookup() {
  check_no_warning(() => {
    connection = connect()
    if ask(connection, "LOOKUP M-1") != "ERR unknown_id\n" { panic("a lookup failed") }
    net.reset(connection)
  })
}

// How a client can leave without having had all its replies, or without saying that it has.
type Leaving = close | reset

// The sizes are around a batch, a read of the socket and the sockets' buffers.
fn check_every_leaving() {
  for count in [1, 2, 255, 256, 257, 1_000, 3_000, 20_000] {
    for leaving in Leaving.all {
      for tail in ["", "ADD"] {
        prefix = "{count}-{leaving.name}-{tail}-"
        lines = warning_of(() => {
          connection = connect_and_send(additions(prefix, count) + tail)
          match leaving {
            :close => Net.close(connection)
            :reset => {
              if not receive(connection).starts_with("OK") { panic("no reply came") }
              net.reset(connection)
            }
          }
        })

        if not (1 <= lines <= count) { panic("{prefix} was logged with lines={lines}") }
        check_saved(prefix, count, lines)
      }
    }
  }
}

const backlog_size = 501

// The client has sent all that it will, and its replies don't fit in its socket.
fn connect_with_backlog() -> net.Conn {
  connection = connect_and_send(backlog(backlog_size))
  Net.shutdown(connection)
  _ = tasks.sleep(1s)
  connection
}

fn read_backlog(connection: net.Conn) {
  if read_to_end(connection).count(byte => byte == '\n') != backlog_size {
    panic("replies were lost")
  }
}

fn check_late_readers() {
  check_no_warning(() => read_backlog(connect_with_backlog()))
  _ = warning_of(() => Net.close(connect_with_backlog()))
}

// A stop neither waits for a late reader nor warns of it, and its replies still arrive.
fn check_stop(take server: exec.Child) {
  connection = connect_with_backlog()
  before = io.read(log_file)
  stop_cleanly(server)
  if io.read(log_file) != before { panic("something was logged at the stop") }
  read_backlog(connection)
}

fn main() {
  server = start_server(with_log())
  check_unread_import()
  check_unfinished_lines()
  check_bad_command_after_lookup()
  check_reset_after_lookup()
  check_every_leaving()
  check_late_readers()
  check_stop(server)
}
