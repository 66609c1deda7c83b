// These tests run the real main on a simulated network, disk and clock.
import tasks
import server/scenarios {
  checkpoint, kill, move_clock, power_loss, send_sigterm, set_disk_fault, start, start_build, wait,
  write_bytes, write_bytes_until,
}

with scenarios

pub fn with_server(scenario: fn()) {
  scenarios.run(main, settings: ["--listen", "127.0.0.1:8090"], scenario)
}

// ## Calling the server

// Sends a request on the named connection, which stays open. Returns the reply, which is empty if
// there wasn't one.
pub fn send(connection: Str, request: Str) -> Text {
  write_bytes(connection, "{request}\n", 10s).bytes().utf8_lossy().trim_end()
}

// Sends the requests together, and returns their replies.
pub fn send_all(connection: Str, requests: [Text]) -> List<Text> {
  lines = requests.map(request => "{request}\n").join("")
  reply = write_bytes_until(connection, lines, 10s, so_far => {
    so_far.bytes().count(byte => byte == '\n') == requests.size
  })

  replies = reply.bytes().utf8_lossy().lines().map(line => copy line)
  expect replies.size == requests.size
  replies
}

// Sends each request in turn, and checks its reply.
pub fn check_replies(connection: Str, exchanges: [(Str, Str)]) {
  for (request, reply) in exchanges {
    expect (request, send(connection, request)[..]) == (request, reply)
  }
}

pub fn is_closed(connection: Str) -> Bool {
  reply = write_bytes(connection, "", 100ms)
  expect reply.bytes() == ""
  reply.is_closed()
}

// ## Restarting it

// After a kill or a power loss, the server replays its saved commands. After an upgrade it can only
// have read its snapshot, since one build won't replay another's commands.
pub type Restart = kill | power_loss | clean_stop | upgrade

pub fn restart(how: Restart) {
  match how {
    :kill => kill()
    :power_loss => power_loss()
    :clean_stop | :upgrade => send_sigterm()
  }

  if how is :upgrade { start_build(1, []) } else { start([]) }
}

// ## Reading its log

// `requests` is all that's logged about requests, as against the server's starting and stopping.
pub type Topic = requests | merges | failures | cut_offs

pub fn lines_about(since: scenarios.Checkpoint, topic: Topic) -> List<Text> {
  words: List<Str> = match topic {
    :requests => ["merge", "apart", "mark", "release", "correct", "request"]
    :merges => ["merge"]
    :failures => ["request failed"]
    :cut_offs => ["cut off"]
  }

  since.log_lines().filter(line => words.any(word => line.contains(word)))
}

// Returns a field of a log line, which has to be in quotes or come last.
pub fn field(line: Str, name: Str) -> Text {
  rest = line.cut_text(" {name}=").1 else panic("the line has no such field")
  if rest.strip_prefix("\"") is some(quoted) { quoted.cut('"').0 } else { rest }
}

pub fn absorbed_ids(line: Str) -> List<Text> { field(line, "absorbed").words().map(id => copy id) }

// ## Sample profiles

// Adds four records of Ann, of which R-7 is the earliest, and one of Bo.
pub fn import_profiles() {
  for profile in [
    "E-2 2015-10-03 Ann Lee",
    "R-7 1998-06-12 Ann Marie Lee",
    "D-10 2004-01-20 A. Lee",
    "D-9 2004-01-20 Dr Ann Lee",
    "R-1 1971-05-30 Bo Chan",
  ] {
    expect send("import", "ADD {profile}") == "OK"
  }
}

// R-10 is the father, and R-200 is the son.
pub fn import_reeds() {
  check_replies("import", [
    ("ADD R-10 1968-06-10 John Reed", "OK"),
    ("ADD R-200 1998-06-12 John Reed Jr", "OK"),
    ("ADD D-5 2012-03-01 J. Reed", "OK"),
    ("ADD E-7 2015-10-03 Johnny Reed", "OK"),
  ])
}

// ## Scenes

test "with a full disk, lookups go on and don't show a merge that wasn't saved" {
  with_server(() => {
    import_profiles()
    since = checkpoint()
    set_disk_fault(:full)
    expect send("staff", "MERGE E-2 R-7") == "ERR unavailable"
    expect send("door", "LOOKUP E-2") == "OK E-2 2015-10-03 Ann Lee"
    expect lines_about(since, :merges) == []

    set_disk_fault(:ok)
    wait(5s)
    expect send("staff", "MERGE E-2 R-7") == "OK R-7"
  })
}

test "what a full disk refused doesn't appear after a crash" {
  with_server(() => {
    import_profiles()
    lookups: List<Text> = ["LOOKUP X", "LOOKUP E-2"]
    unchanged: List<Text> = ["ERR unknown_id", "OK E-2 2015-10-03 Ann Lee"]
    set_disk_fault(:full)
    expect send_all("staff", ["ADD X 1998-06-12 Cy", "MERGE E-2 R-7"])
      == ["ERR unavailable", "ERR unavailable"]
    expect send_all("door", lookups) == unchanged

    set_disk_fault(:ok)
    wait(5s)
    expect send("import", "ADD Y 1998-06-12 Di") == "OK"
    restart(:power_loss)
    expect send_all("later", lookups) == unchanged
  })
}

test "with a full disk, lookups that are sent together with a change are answered" {
  with_server(() => {
    import_profiles()
    set_disk_fault(:full)
    expect send_all("staff", ["LOOKUP E-2", "MERGE E-2 R-7", "LOOKUP E-2"])
      == ["OK E-2 2015-10-03 Ann Lee", "ERR unavailable", "OK E-2 2015-10-03 Ann Lee"]
  })
}

test "with a full disk, marks can't change, and staff can still look" {
  with_server(() => {
    import_reeds()
    expect send("staff", "APART R-10 R-200") == "OK"
    since = checkpoint()
    set_disk_fault(:full)
    check_replies("staff", [
      ("APART D-5 E-7", "ERR unavailable"),
      ("RELEASE R-10 R-200", "ERR unavailable"),
      ("PREVIEW D-5 E-7", "OK D-5 1"),
      ("PREVIEW R-10 R-200", "ERR kept_apart R-10 R-200"),
      ("MEMBERS R-10", "OK 1 R-10"),
      ("RECORD E-7", "OK E-7 2015-10-03 Johnny Reed"),
    ])

    expect lines_about(since, :requests)
      == ["warn: request failed error=it can't be saved now: full"]
  })
}

test "with a full disk, a correction is refused, and the profile stays as it was" {
  with_server(() => {
    import_profiles()
    since = checkpoint()
    set_disk_fault(:full)
    expect send("staff", "CORRECT E-2 2015-10-04 Anne Leigh") == "ERR unavailable"
    expect send("staff", "RECORD E-2") == "OK E-2 2015-10-03 Ann Lee"
    expect lines_about(since, :requests)
      == ["warn: request failed error=it can't be saved now: full"]
  })
}

test "while the disk can't confirm a merge, no lookup reports it or denies it" {
  with_server(() => {
    import_profiles()
    since = checkpoint()
    set_disk_fault(:error)
    expect write_bytes("staff", "MERGE E-2 R-7\n", 30s).bytes() == "ERR unconfirmed\n"
    expect write_bytes("door", "LOOKUP E-2\n", 30s).bytes() == "ERR unavailable\n"
    expect since.was_logged(`warn: unconfirmed merge a="E-2" b="R-7"`)

    set_disk_fault(:ok)
    wait(10s)
    expect send("later", "LOOKUP E-2") == "OK R-7 1998-06-12 Ann Marie Lee"
  })
}

// While the disk's syncs fail, changes are refused for one cause, and lookups for another.
table Refused | line: Str             | cause: Str {
  add         | "ADD X 1998-06-12 Cy" | "it can't be saved now: busy"
  merge       | "MERGE D-9 D-10"      | "it can't be saved now: busy"
  look_up     | "LOOKUP E-2"          | "the changes that the query saw haven't been saved"
}

// Bursts begin on ticks, so each has time to finish, and none is within 0.1 s of the limit.
const tick = 300ms

type Ticks = Int where 1 <= it <= 24  // In eight bursts, no connection is silent for 60 s.
type Client = importer | staff
type Burst { delay: Ticks, client: Client, requests: [Refused; 3] }

test "each connection logs each cause at once, and again after ten seconds" (bursts: [Burst; 8]) {
  with_server(() => {
    import_profiles()
    set_disk_fault(:error)
    expect send("first", "MERGE E-2 R-7") == "ERR unconfirmed"

    var now = Clock.monotonic(), logged = List<(Client, Text, MonotonicTime)>()
    for burst in bursts {
      now += tick * burst.delay
      wait(now - Clock.monotonic())

      var expected = List<Text>()
      for request in burst.requests {
        was_just_logged = logged.any(((client, cause, at)) => {
          client == burst.client and cause == request.cause and now - at < 10s
        })

        if was_just_logged { continue }
        logged.push((burst.client, request.cause, now))
        expected.push("warn: request failed error={request.cause}")
      }

      since = checkpoint()
      replies = send_all(burst.client.name, burst.requests.map(request => copy request.line))
      expect replies.all(reply => reply == "ERR unavailable")
      expect lines_about(since, :failures) == expected
    }
  })
}

test "refusals that never let up are logged every ten seconds, even if the date changes" {
  with_server(() => {
    import_profiles()
    set_disk_fault(:full)
    since = checkpoint()
    for turn in 0..9 {
      expect send("staff", "MERGE E-2 R-7") == "ERR unavailable"
      expect lines_about(since, :failures).size == 1 + turn / 4
      move_clock(if turn < 4 { 1h } else { -1h })
      wait(3s)
    }
  })
}

test "a connection that has just been refused still logs every merge and unconfirmed change" {
  with_server(() => {
    import_profiles()
    since = checkpoint()
    set_disk_fault(:full)
    expect send_all("staff", List.filled(1_000, "MERGE E-2 R-7"))
      == List.filled(1_000, "ERR unavailable")
    expect lines_about(since, :failures)
      == ["warn: request failed error=it can't be saved now: full"]

    set_disk_fault(:ok)
    wait(5s)
    expect send_all("staff", List.filled(3, "MERGE E-2 R-7")) == List.filled(3, "OK R-7")

    set_disk_fault(:error)
    changes: List<Text> = ["MERGE D-9 D-10", "ADD X 1998-06-12 Cy"]
    expect send_all("staff", changes + changes) == List.filled(4, "ERR unconfirmed")

    cause = "error=the command may or may not have been saved"
    expect lines_about(since, :failures)[1..] == List.filled(2, "warn: request failed {cause}")
    expect lines_about(since, :merges) == [
      `info: merged survivor="R-7" absorbed="E-2" absorbed_count=1`,
      `info: already merged survivor="R-7" absorbed="" absorbed_count=0`,
      `info: already merged survivor="R-7" absorbed="" absorbed_count=0`,
      "warn: unconfirmed merge a=\"D-9\" b=\"D-10\" {cause}",
      "warn: unconfirmed merge a=\"D-9\" b=\"D-10\" {cause}",
    ]
  })
}

test "a merge that has begun is answered and logged before a shutdown" {
  with_server(() => {
    import_profiles()
    since = checkpoint()
    set_disk_fault(:slow(1s))
    (reply, _) = tasks.all(
      () => send("staff", "MERGE E-2 R-7"),
      () => {
        wait(100ms)
        send_sigterm()
      },
    )
    expect reply == "OK R-7"
    expect lines_about(since, :merges).size == 1
  })
}

test "a merge that a shutdown can't wait for is logged as unconfirmed" {
  with_server(() => {
    import_profiles()
    since = checkpoint()
    set_disk_fault(:slow(8s))
    expect write_bytes("staff", "MERGE E-2 R-7\n", 100ms).bytes() == ""
    send_sigterm()
    expect since.was_logged(`warn: unconfirmed merge a="E-2" b="R-7"`)
  })
}
