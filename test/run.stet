// Checks the built server at size, over real sockets and on a real disk. Several clients import
// profiles and merge them all at once, and the result has to survive a kill and then a clean stop.
import exec
import time
import ./harness { start_server, stop_cleanly }

const clients = 8
const profiles = 200_000

// The first half of the profiles are people with four records each. The second half are one huge
// group. Higher numbers have earlier dates, so that group keeps being absorbed as it grows.
const huge_group_start = profiles / 2

fn survivor(n: Int) -> Int {
  if n < huge_group_start { n - n % 4 + 3 } else { profiles - 1 }
}

fn id(n: Int) -> Text { n.zero_pad(64) }

// Every hundredth profile, among them some survivors, has a name of the largest size.
fn profile(n: Int) -> Text {
  date = time.Date.from_day_number(profiles - n)
  "{id(n)} {date} {"Person {n}".pad_end(if n % 100 == 99 { 512 } else { 0 }, '.')}"
}

fn exchange(request: fn(Int) -> Text) -> List<Text> { harness.exchange(clients, profiles, request) }

fn check_lookups() {
  for n, reply in exchange(n => "LOOKUP {id(n)}") {
    if reply != "OK {profile(survivor(n))}" { panic("looking up {n} gave {reply}") }
  }
}

// This succeeds again only if each identifier has kept its own record, which a lookup may not show.
fn import_profiles() {
  if exchange(n => "ADD {profile(n)}").any(reply => reply != "OK") { panic("an ADD failed") }
}

fn main() {
  first = start_server()
  import_profiles()

  // Each profile is merged with the next in its group, and the last one with itself.
  merges = exchange(n => "MERGE {id(n)} {id(min(n + 1, survivor(n)))}")
  if merges.any(reply => not reply.starts_with("OK ")) { panic("a MERGE failed") }
  check_lookups()
  _ = exec.stop(first, :kill, 30s)

  after_kill = start_server()
  check_lookups()
  stop_cleanly(after_kill)

  after_stop = start_server()
  check_lookups()
  import_profiles()
  stop_cleanly(after_stop)
}
