// Imports into the built server until long after its memory is full, which a scene can't do. Every
// refusal has to get its reply, but the log only a few warnings.
import exec
import io
import net
import tasks
import ./harness { ask, connect, exchange, log_file, start_server, stop_cleanly, with_log }

fn addition(n: Int) -> Text { "ADD {n} 2001-06-01 Person {n}" }

fn count_warnings() -> Int {
  warnings = io.read(log_file)
    .utf8_lossy()
    .lines()
    .map(line => copy line)
    .filter(line => { line.starts_with("warn:") })

  if warnings.any(line => not line.contains("memory is full")) { panic("a warning has no cause") }
  warnings.size
}

fn check_warnings(expected: Int) {
  count = count_warnings()
  if count != expected {
    panic("the log has {count} warnings, and should have {expected}")
  }
}

fn check_refused(connection: net.Conn) {
  reply = ask(connection, addition(-1))
  if reply != "ERR unavailable\n" { panic("an ADD into a full server gave {reply}") }
}

// Returns how many warnings the import caused, which is one unless the machine is slow.
fn overfill() -> Int {
  began = Clock.monotonic()
  replies = exchange(1, 500_000, addition)
  allowed = 1 + (Clock.monotonic() - began).seconds() / 10
  if replies.any(reply => reply is not "OK" | "ERR unavailable") {
    panic("an ADD got a wrong reply")
  }

  count = count_warnings()
  if not (1 <= count <= allowed) { panic("the import caused {count} warnings") }
  count
}

fn main() {
  server = start_server(exec.Start {
    ..with_log(),
    settings: [exec.EnvVar { name: "STET_MEMORY", value: "60M" }],
  })

  before = overfill()

  replies = exchange(1, 20_000, n => addition(500_000 + n))
  if replies.any(reply => reply != "ERR unavailable") { panic("an ADD wasn't refused") }
  check_warnings(before + 1)
  check_refused(connect())
  check_warnings(before + 2)

  patient = connect()
  check_refused(patient)
  _ = tasks.sleep(1s)
  check_refused(patient)
  check_warnings(before + 3)
  _ = tasks.sleep(10s)
  check_refused(patient)
  check_warnings(before + 4)

  stop_cleanly(server)
}
