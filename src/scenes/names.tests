// Which names are accepted, and that they come back as they were sent. src/protocol.tests tries
// every character.
import codec
import server/scenarios { send_sigterm, start }
import ../main { check_replies, restart, Restart, send, send_all, with_server }

with scenarios

test "a name keeps its direction hints, but needs more than those" {
  sarah = "H-1 2001-06-01 שרה כהן"
  sara = "L-1 1999-05-20 \u{200e}Sara Cohen"
  layla = "A-1 2004-07-01 ليلى\u{61c} حداد"
  with_server(() => {
    expect send("import", "ADD {sarah}\u{200f}") == "OK"
    expect send("door", "LOOKUP H-1") == "OK {sarah}\u{200f}"
    expect send("import", "ADD {sarah}\u{200f}") == "OK"
    expect send("import", "ADD {sarah}") == "ERR id_taken"

    expect send_all("import", ["ADD {sara}", "ADD {layla}"]) == ["OK", "OK"]
    expect send("staff", "MERGE H-1 L-1") == "OK L-1"
    restart(:clean_stop)
    expect send_all("later", ["LOOKUP H-1", "LOOKUP A-1"]) == ["OK {sara}", "OK {layla}"]

    for name in ["\u{200f}", "\u{200f} \u{200e}", "Ann\u{202e}eeL", "Ann\u{2066}Lee"] {
      expect send("later", "ADD X-1 2001-06-01 {name}") == "ERR bad_name"
    }

    expect send("later", "LOOKUP X-1") == "ERR unknown_id"
    expect send("later", "ADD X-2 2001-06-01 {"a".repeat(510)}\u{200f}") == "ERR bad_name"
    expect send("later", "ADD X-2 2001-06-01 {"a".repeat(509)}\u{200f}") == "OK"
    expect send("later", "ADD X-3\u{200f} 2001-06-01 Ann Lee") == "ERR bad_id"
  })
}

test "an invisible name is refused, but its characters may stand beside others" {
  with_server(() => {
    check_replies("staff", [
      ("ADD D-5 2012-03-01 A. Lee", "OK"),
      ("CORRECT D-5 2012-03-01 \u{200b}", "ERR bad_name"),
      ("RECORD D-5", "OK D-5 2012-03-01 A. Lee"),
      ("ADD X-1 2001-06-01 \u{a0}", "ERR bad_name"),
      ("ADD X-1 2001-06-01 \u{3000}", "ERR bad_name"),
      ("ADD X-1 2001-06-01 \u{feff}", "ERR bad_name"),
      ("ADD X-1 2001-06-01 \u{200f}\u{200b}", "ERR bad_name"),
      ("ADD X-1 2001-06-01 \u{ad} \u{2060}", "ERR bad_name"),
      ("ADD X-1 2001-06-01", "ERR bad_arguments"),
      ("ADD Z-1 1990-01-01 Ann\u{a0}Lee\u{200b}", "OK"),
      ("RECORD Z-1", "OK Z-1 1990-01-01 Ann\u{a0}Lee\u{200b}"),
    ])
  })
}

// The snapshot that a build which accepted invisible names left at a clean stop, in hex.
const invisible_names_snapshot = """
  0a0a0a0a0a0a0a0a0a0a0a0a0a0a0a0a0a0a0a0a0a0a0a0a0a0a0a0a0a0a0a0a0a0a0a0a0a0a0a0a
  0a0a0a0a0a0a33343132383239363935202332203138340a0a3330393631343130383320302052c1
  9a8c83df30da4ed85d42c2a019891c434e2d31c19a8c83df30da4ed85d43e2808b19891c434e2d32
  c19a8c83df30da4ed85d46c2ad20e281a019891c434e2d33c19a8c83df30da4ed85d46e2808fefbb
  bf19891c434e2d340a0a323138343231333439362031200a
  """

test "an invisible name that's already saved loads, comes back unchanged and can be corrected" {
  saved: List<Text> = [
    "N-1 1990-01-01 \u{a0}",
    "N-2 1990-01-01 \u{200b}",
    "N-3 1990-01-01 \u{ad} \u{2060}",
    "N-4 1990-01-01 \u{200f}\u{feff}",
  ]
  snapshot = codec.from_hex(invisible_names_snapshot.replace("\n", "")) else panic("not hex")

  with_server(() => {
    send_sigterm()
    scenarios.write_file("data/state_machine.0", "\n{"-".repeat(62)}\n")
    scenarios.write_file("data/state_machine.1", snapshot)
    start([])
    for round, how in [Restart.kill, :clean_stop, :clean_stop] {
      expect send_all("door-{round}", saved.map(profile => "LOOKUP {profile.cut(' ').0}"))
        == saved.map(profile => "OK {profile}")

      // This has the next stop write a snapshot of its own.
      expect send("door-{round}", "ADD {round} 1990-01-01 Bo") == "OK"
      restart(how)
    }

    check_replies("staff", [
      ("ADD N-1 1990-01-01 \u{a0}", "ERR bad_name"),
      ("CORRECT N-1 1990-01-01 Ann Lee", "OK"),
      ("LOOKUP N-1", "OK N-1 1990-01-01 Ann Lee"),
    ])
  })
}

// What may come before, between and after the letters of an exported name.
table Extra          | chars: Str {
  left_to_right_hint | "\u{200e}"
  right_to_left_hint | "\u{200f}"
  arabic_letter_hint | "\u{61c}"
  hint_and_spaces    | "\u{200f}  \u{200f}"
  no_break_space     | "\u{a0}"
  non_joiner         | "\u{200c}"
  combining_accent   | "\u{301}"
  nothing            | ""
}

test "a name comes back as it was sent, also after each kind of restart" (drawn: [[Extra; 4]; 8]) {
  scripts = [("An", "n"), ("שר", "ה"), ("ليل", "ى"), ("李", "明")]
  profiles = List.filled_by(drawn.size, i => {
    (head, tail) = scripts[i % scripts.size]
    [a, b, c, d] = drawn[i]
    "{i} 2001-06-01 {a.chars}{head}{b.chars}{tail}{c.chars}{d.chars}"
  })

  lookups = List.filled_by(profiles.size, i => "LOOKUP {i}")
  expected = profiles.map(profile => "OK {profile}")
  with_server(() => {
    expect send_all("import", profiles.map(profile => "ADD {profile}")).all(reply => reply == "OK")
    expect send_all("door", lookups) == expected

    for how in [Restart.power_loss, :upgrade] {
      restart(how)
      expect send_all(how.name, lookups) == expected
    }
  })
}
