// Checks the built server with a million profiles and a million marks, of which one donor has
// 100,000. If a merge, a preview, a release or a page took a search, this would run for hours.
import ./harness { check, check_across_restarts, check_reply, start_server, stop_cleanly, with_log }

const profiles = 1_000_000
const clients = 4

// The dates all tie, so the lowest number survives. The numbers below `crowd` become one huge
// group, and the donor is marked apart from each. The rest become pairs.
const crowd = 100_000
const donor = "anonymous"

// Each of the rest is marked apart from the one that's two further on, going around at the end.
fn rival(n: Int) -> Int { crowd + (n - crowd + 2) % (profiles - crowd) }

fn crowd_page(after: Int) -> Text {
  ids = List.filled_by(min(15, crowd - 1 - after), i => " {after + 1 + i}")
  "OK {crowd}{ids.join("")}"
}

fn check_answers() {
  check(clients, crowd, n => ("PREVIEW {n} {donor}", "ERR kept_apart 0 {donor}"))
  check(clients, crowd / 10, n => ("MEMBERS {n} {10 * n}", crowd_page(10 * n)))
  check(clients, (profiles - crowd) / 2, i => {
    n = crowd + 2 * i
    ("PREVIEW {n + 1} {rival(n)}", "ERR kept_apart {n} {rival(n)}")
  })
}

fn main() {
  server = start_server(with_log())
  check_reply("ADD {donor} 1998-06-12 A friend", "OK")
  check(clients, profiles, n => ("ADD {n} 1998-06-12 Person {n}", "OK"))
  check(clients, profiles, n => {
    (if n < crowd { "APART {donor} {n}" } else { "APART {n} {rival(n)}" }, "OK")
  })

  // The crowd is absorbed again and again as it grows, and the donor is refused at each step.
  check(1, 2 * crowd, i => {
    n = crowd - 1 - i / 2
    if i % 2 == 0 { return ("MERGE {crowd - 1} {n}", "OK {n}") }
    ("MERGE {donor} {crowd - 1}", "ERR kept_apart {donor} {n}")
  })

  check(clients, (profiles - crowd) / 2, i => {
    n = crowd + 2 * i
    ("MERGE {n + 1} {n}", "OK {n}")
  })

  restarted = check_across_restarts(server, with_log(), check_answers)

  // Each release uncovers the next mark.
  check(1, 2 * crowd, i => {
    n = i / 2
    if i % 2 == 0 { return ("RELEASE {n} {donor}", "OK") }
    ("MERGE 0 {donor}", if n + 1 < crowd { "ERR kept_apart {n + 1} {donor}" } else { "OK 0" })
  })

  stop_cleanly(restarted)
}
