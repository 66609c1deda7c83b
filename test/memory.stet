// Fills the built server's memory, which a scene can't do. Changes then have to be refused, while
// nearly as many clients as it will admit all go on looking people up.
import exec
import net
import settings
import ./harness { exchange, start_server, stop_cleanly }

const clients = 36  // The listener admits one for each MB.
const lookups = clients * 3_000
const chunk_size = 1_000
const max_profiles = 100_000  // Their names alone would fill the limit.

// A long name makes each reply far larger than its request.
fn profile(n: Int) -> Text { "{n} 1998-06-12 {"Person {n}".pad_end(400, '.')}" }

// Adds profiles until even a lone merge is refused, and returns the additions' replies. The first
// refusals come sooner than that, since an import's own buffers take memory while it runs.
fn fill(port: net.Port) -> List<Text> {
  var replies = List<Text>()
  while replies.size < max_profiles {
    first = replies.size
    replies.append(exchange(port, 1, chunk_size, n => "ADD {profile(first + n)}"))
    match exchange(port, 1, 1, _ => "MERGE 0 0")[0] {
      "OK 0" => {}
      "ERR unavailable" => if replies.has("ERR unavailable") { return replies }
      else => panic("a MERGE got a wrong reply")
    }
  }

  panic("additions and merges weren't both refused")
}

// Only the profiles that were confirmed are there.
fn check_lookups(port: net.Port, add_replies: [Text]) {
  for i, reply in exchange(port, clients, lookups, i => "LOOKUP {i % add_replies.size}") {
    n = i % add_replies.size
    expected = if add_replies[n] == "OK" { "OK {profile(n)}" } else { "ERR unknown_id" }
    if reply != expected { panic("looking up {n} gave {reply}") }
  }
}

// These profiles take about two thirds of the limit, so changes aren't refused yet.
fn check_before_full(port: net.Port, options: exec.Start) {
  server = start_server(port, options)
  replies = exchange(port, 1, 37_000, n => "ADD {profile(n)}")
  if replies.any(reply => reply != "OK") { panic("memory ran out too soon") }
  check_lookups(port, replies)
  stop_cleanly(server)
}

fn main() {
  port = settings.port("PORT") else panic("PORT isn't set")
  options = exec.Start { settings: [exec.EnvVar { name: "STET_MEMORY", value: "40M" }] }
  check_before_full(port, options)

  server = start_server(port, options)
  replies = fill(port)
  if replies.first_items(30_000).any(reply => reply != "OK") { panic("memory ran out too soon") }
  if replies.any(reply => reply is not "OK" | "ERR unavailable") {
    panic("an ADD got a wrong reply")
  }

  check_lookups(port, replies)
  stop_cleanly(server)

  // What filled the memory has to load under the same limit.
  restarted = start_server(port, options)
  check_lookups(port, replies)
  stop_cleanly(restarted)
}
