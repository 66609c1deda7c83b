// Checks the built server with one group of 300,000 profiles, whose survivor is corrected again and
// again while the group grows. If each correction searched the group, this would run for minutes.
import ./harness { check, check_across_restarts, start_server, stop_cleanly, with_log }

const profiles = 300_000
const corrected = 50_000
const clients = 4

// The dates all tie, so the lowest number survives until it's given its true date.
fn mistyped(n: Int) -> Text { "{n} 1912-03-01 Person {n}" }

// Every hundredth gets a name of the largest size.
fn mended(n: Int) -> Text {
  "{n} 2012-03-01 {"Dr Person {n}".pad_end(if n % 100 == 0 { 512 } else { 0 }, '.')}"
}

fn check_answers() {
  check(clients, profiles, n => ("LOOKUP {n}", "OK {mistyped(corrected)}"))
  check(clients, profiles, n => {
    ("RECORD {n}", "OK {if n < corrected { mended(n) } else { mistyped(n) }}")
  })
}

fn main() {
  server = start_server(with_log())
  check(clients, profiles, n => ("ADD {mistyped(n)}", "OK"))
  check(clients, profiles - corrected, n => ("MERGE 0 {corrected + n}", "OK 0"))

  // The next survivor joins the group just before it's needed.
  check(1, 3 * corrected, i => {
    n = i / 3
    match i % 3 {
      0 => ("MERGE {n + 1} 0", "OK {n}")
      1 => ("CORRECT {mended(n)}", "OK")
      else => ("LOOKUP 0", "OK {mistyped(n + 1)}")
    }
  })

  stop_cleanly(check_across_restarts(server, with_log(), check_answers))
}
