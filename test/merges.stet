// Checks the built server at size, over real sockets and on a real disk. Several clients import
// profiles and merge them all at once, and the result has to survive a kill and then a clean stop.
import exec
import time
import ./harness { check, check_across_restarts, exchange, start_server, stop_cleanly }

const clients = 8
const profiles = 200_000

// The first half of the profiles are people with four records each. The second half are one huge
// group. Higher numbers have earlier dates, so that group keeps being absorbed as it grows.
const huge_group_start = profiles / 2

fn survivor(n: Int) -> Int {
  if n < huge_group_start { n - n % 4 + 3 } else { profiles - 1 }
}

fn id(n: Int) -> Text { n.zero_pad(64) }

// Every hundredth profile, among them some survivors, has a name of the largest size.
fn profile(n: Int) -> Text {
  date = time.Date.from_day_number(profiles - n)
  "{id(n)} {date} {"Person {n}".pad_end(if n % 100 == 99 { 512 } else { 0 }, '.')}"
}

fn check_lookups() {
  check(clients, profiles, n => ("LOOKUP {id(n)}", "OK {profile(survivor(n))}"))
}

// This succeeds again only if each identifier has kept its own record, which a lookup may not show.
fn import_profiles() { check(clients, profiles, n => ("ADD {profile(n)}", "OK")) }

fn main() {
  server = start_server()
  import_profiles()

  // Each profile is merged with the next in its group, and the last one with itself.
  merges = exchange(clients, profiles, n => "MERGE {id(n)} {id(min(n + 1, survivor(n)))}")
  if merges.any(reply => not reply.starts_with("OK ")) { panic("a MERGE failed") }
  check_lookups()

  restarted = check_across_restarts(server, exec.Start {}, check_lookups)
  import_profiles()
  stop_cleanly(restarted)
}
