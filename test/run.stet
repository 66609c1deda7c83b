// Checks the built server at size, over real sockets and on a real disk. Several clients import
// profiles and merge them all at once, and the result has to survive a kill and then a clean stop.
import conns { Conns }
import exec
import net
import settings
import time

const clients = 8
const profiles = 200_000

// The first half of the profiles are people with four records each. The second half are one huge
// group. Higher numbers have earlier dates, so that group keeps being absorbed as it grows.
const huge_group_start = profiles / 2

fn survivor(n: Int) -> Int {
  if n < huge_group_start { n - n % 4 + 3 } else { profiles - 1 }
}

fn id(n: Int) -> Text { n.zero_pad(64) }

// Every hundredth profile, among them some survivors, has a name of the largest size.
fn profile(n: Int) -> Text {
  date = time.Date.from_day_number(profiles - n)
  "{id(n)} {date} {"Person {n}".pad_end(if n % 100 == 99 { 512 } else { 0 }, '.')}"
}

// Sends `request(n)` for each profile, dealt out among the clients, and returns the replies by n.
fn exchange(port: net.Port, request: fn(Int) -> Text) -> List<Text> {
  var all = Conns<Int>.new(conns.Limits {
    max_unsent_bytes: 1 << 30,
    max_connections: clients,
    idle_timeout: 60s,
    write_timeout: 60s,
  })

  for client in 0..clients {
    if not all.add(client, net.connect("127.0.0.1", port)) { panic("couldn't add a client") }
    var lines = Text()
    for n in client..profiles by clients { lines.add("{request(n)}\n") }
    if all.send(client, lines) is not :queued { panic("couldn't send") }
    all.shutdown(client)
  }

  var received = List.filled(clients, List<u8>())
  while not all.is_empty() {
    all.wait()
    while all.next() is some(event) {
      if event is :data(client, bytes) { received[client].extend(bytes) }
    }
  }

  replies = received.map(bytes => bytes.utf8_lossy().lines().map(line => copy line))
  if replies.any(lines => lines.size != profiles / clients) { panic("wrong number of replies") }
  List.filled_by(profiles, n => replies[n % clients][n / clients])
}

fn check_lookups(port: net.Port) {
  for n, reply in exchange(port, n => "LOOKUP {id(n)}") {
    if reply != "OK {profile(survivor(n))}" { panic("looking up {n} gave {reply}") }
  }
}

fn start_server(port: net.Port) -> exec.Child {
  program = Env.get("PROGRAM") else panic("PROGRAM isn't set")
  command = exec.any_program(program, ["--listen", "127.0.0.1:{port}"])
  :started(server) =
    exec.start(command, exec.Start { output: :pipe }) else panic("the server didn't start")
  if Exec.stream(server, :output)?.next() is none { panic("the server didn't listen") }
  server
}

fn stop_cleanly(take server: exec.Child) {
  if exec.stop(server, :term, 30s) is not :exited(0) { panic("the server didn't stop cleanly") }
}

fn main() {
  port = settings.port("PORT") else panic("PORT isn't set")
  first = start_server(port)
  if exchange(port, n => "ADD {profile(n)}").any(reply => reply != "OK") { panic("an ADD failed") }

  // Each profile is merged with the next in its group, and the last one with itself.
  merges = exchange(port, n => "MERGE {id(n)} {id(min(n + 1, survivor(n)))}")
  if merges.any(reply => not reply.starts_with("OK ")) { panic("a MERGE failed") }
  check_lookups(port)
  _ = exec.stop(first, :kill, 30s)

  after_kill = start_server(port)
  check_lookups(port)
  stop_cleanly(after_kill)

  after_stop = start_server(port)
  check_lookups(port)
  stop_cleanly(after_stop)
}
