// Fills the built server's memory, which a scene can't do. However full it is, nearly as many
// clients as it will admit have to get every reply, and in the end changes have to be refused.
import error
import exec
import net
import ./harness { check, check_reply, connect, exchange, read_to_end, start_server, stop_cleanly }

const clients = 36     // The listener admits one for each MB.
const lookups = 3_000  // for each client, whose socket can hold the requests but not the replies
const chunk_size = 1_000
const max_profiles = 100_000  // Their names alone would fill the limit.

// A long name makes each reply far larger than its request.
fn profile(n: Int) -> Text { "{n} 1998-06-12 {"Person {n}".pad_end(400, '.')}" }

// Adds profiles until even a lone merge is refused, and returns the additions' replies. The first
// refusals come sooner than that, since an import's own buffers take memory while it runs.
// `after_chunk` is given the replies so far.
fn fill(after_chunk: fn([Text]) fails error.Error) -> List<Text> {
  var replies = List<Text>()
  while replies.size < max_profiles {
    first = replies.size
    replies.append(exchange(1, chunk_size, n => "ADD {profile(first + n)}"))
    if replies.any(reply => reply is not "OK" | "ERR unavailable") {
      panic("an ADD got a wrong reply")
    }

    after_chunk(replies)
    match exchange(1, 1, _ => "MERGE 0 0")[0] {
      "OK 0" => {}
      "ERR unavailable" => if replies.has("ERR unavailable") { return replies }
      else => panic("a MERGE got a wrong reply")
    }
  }

  panic("additions and merges weren't both refused")
}

// Only the profiles that were confirmed are there.
fn check_lookups(add_replies: [Text]) {
  check(clients, clients * lookups, i => {
    n = i % add_replies.size
    ("LOOKUP {n}", if add_replies[n] == "OK" { "OK {profile(n)}" } else { "ERR unknown_id" })
  })
}

// Every client sends additions, merges and lookups together. Only the changes may be refused.
fn check_mixture() {
  requests: List<Text> = ["ADD {profile(0)}", "MERGE 0 0", "LOOKUP 0"]
  expected: List<Text> = ["OK", "OK 0", "OK {profile(0)}"]
  for i, reply in exchange(clients, clients * 300, i => requests[i / clients % 3]) {
    kind = i / clients % 3
    is_refused_change = reply == "ERR unavailable" and not requests[kind].starts_with("LOOKUP")
    if reply != expected[kind] and not is_refused_change { panic("{requests[kind]} gave {reply}") }
  }
}

// These profiles take about two thirds of the limit, so changes aren't refused yet.
fn check_before_full(options: exec.Start) {
  server = start_server(options)
  replies = exchange(1, 37_000, n => "ADD {profile(n)}")
  if replies.any(reply => reply != "OK") { panic("memory ran out too soon") }
  check_lookups(replies)
  stop_cleanly(server)
}

fn check_busy_clients(options: exec.Start) {
  server = start_server(options, "busy")
  replies = fill(so_far => {
    if so_far.size % (4 * chunk_size) == 0 {
      check_lookups(so_far)
      check_mixture()
    }
  })

  if replies.first_items(30_000).any(reply => reply != "OK") { panic("memory ran out too soon") }
  check_lookups(replies)
  stop_cleanly(server)

  // What filled the memory has to load under the same limit.
  restarted = start_server(options, "busy")
  check_lookups(replies)
  stop_cleanly(restarted)
}

// These clients ask while there's plenty of room, and only read the replies once it has all gone.
fn check_slow_clients(options: exec.Start, folder: Str, request: Str, reply: Str) {
  server = start_server(options, folder)
  import_long_ids()
  var waiting = List<net.Conn>()
  _ = fill(so_far => {
    if so_far.size == 10 * chunk_size {
      waiting = List.filled_by(clients, _ => connect())
      for connection in waiting {
        if Net.write(connection, "{request}\n".repeat(lookups)) is not :sent {
          panic("couldn't send")
        }

        Net.shutdown(connection)
      }
    }
  })

  if waiting.size != clients { panic("memory ran out too soon") }
  for connection in waiting {
    if read_to_end(connection) != "{reply}\n".repeat(lookups).bytes {
      panic("a slow client didn't get its replies")
    }
  }

  stop_cleanly(server)
}

// The longest identifiers make the longest replies.
fn long_id(n: Int) -> Text { n.zero_pad(64) }

fn first_page() -> Text { "OK 16 {List.filled_by(15, long_id).join(" ")}" }

// Adds 18 profiles. The first 16 become one group, which is marked apart from the next.
fn import_long_ids() {
  for n in 0..18 { check_reply("ADD {long_id(n)} 1998-06-12 John Reed", "OK") }

  for n in 1..16 {
    check_reply("MERGE {long_id(0)} {long_id(n)}", "OK {long_id(0)}")
  }

  check_reply("APART {long_id(1)} {long_id(16)}", "OK")
}

fn check_looking() {
  for (request, expected) in [
    ("MEMBERS {long_id(0)}", first_page()),
    ("PREVIEW {long_id(0)} {long_id(16)}", "ERR kept_apart {long_id(1)} {long_id(16)}"),
    ("PREVIEW {long_id(16)} {long_id(17)}", "OK {long_id(16)} 1"),
    ("RECORD {long_id(1)}", "OK {long_id(1)} 1998-06-12 John Reed"),
  ] {
    check(clients, clients * lookups / 3, _ => (request, expected))
  }
}

fn check_changes_when_full(options: exec.Start) {
  server = start_server(options, "marks")
  import_long_ids()
  _ = fill(so_far => {
    if so_far.size % (4 * chunk_size) == 0 { check_looking() }
  })

  check_reply("APART {long_id(16)} {long_id(17)}", "ERR unavailable")
  check_reply("RELEASE {long_id(1)} {long_id(16)}", "ERR unavailable")
  check_reply("CORRECT {long_id(1)} 1998-06-12 Jon Reed", "ERR unavailable")
  check_looking()
  stop_cleanly(server)
}

fn main() {
  options = exec.Start { settings: [exec.EnvVar { name: "STET_MEMORY", value: "40M" }] }
  check_slow_clients(options, "slow", "LOOKUP 0", "OK {profile(0)}")
  check_slow_clients(options, "slow-members", "MEMBERS {long_id(0)}", first_page())
  check_busy_clients(options)
  check_before_full(options)
  check_changes_when_full(options)
}
