// What the scenes share. A scene is a test that runs the real main on a simulated network, disk and
// clock. They're in src/scenes/, with a file for each subject.
import server/scenarios {
  kill, power_loss, send_sigterm, start, start_build, write_bytes, write_bytes_until,
}

pub fn with_server(scenario: fn()) {
  scenarios.run(main, settings: ["--listen", "127.0.0.1:8090"], scenario)
}

// ## Calling the server

// Sends a request on the named connection, which stays open. Returns the reply, which is empty if
// there wasn't one.
pub fn send(connection: Str, request: Str) -> Text {
  write_bytes(connection, "{request}\n", 10s).bytes().utf8_lossy().trim_end()
}

// Sends the requests together, and returns their replies.
pub fn send_all(connection: Str, requests: [Text]) -> List<Text> {
  lines = requests.map(request => "{request}\n").join("")
  reply = write_bytes_until(connection, lines, 10s, so_far => {
    so_far.bytes().count(byte => byte == '\n') == requests.size
  })

  replies = reply.bytes().utf8_lossy().lines().map(line => copy line)
  expect replies.size == requests.size
  replies
}

// Sends each request in turn, and checks its reply.
pub fn check_replies(connection: Str, exchanges: [(Str, Str)]) {
  for (request, reply) in exchanges {
    expect (request, send(connection, request)[..]) == (request, reply)
  }
}

pub fn is_closed(connection: Str) -> Bool {
  reply = write_bytes(connection, "", 100ms)
  expect reply.bytes() == ""
  reply.is_closed()
}

// ## Restarting it

// After a kill or a power loss, the server replays its saved commands. After an upgrade it can only
// have read its snapshot, since one build won't replay another's commands.
pub type Restart = kill | power_loss | clean_stop | upgrade

pub fn restart(how: Restart) {
  match how {
    :kill => kill()
    :power_loss => power_loss()
    :clean_stop | :upgrade => send_sigterm()
  }

  if how is :upgrade { start_build(1, []) } else { start([]) }
}

// ## Reading its log

// `requests` is all that's logged about requests, as against the server's starting and stopping.
pub type Topic = requests | merges | failures | cut_offs

pub fn lines_about(since: scenarios.Checkpoint, topic: Topic) -> List<Text> {
  words: List<Str> = match topic {
    :requests => ["merge", "apart", "mark", "release", "correct", "request"]
    :merges => ["merge"]
    :failures => ["request failed"]
    :cut_offs => ["cut off"]
  }

  since.log_lines().filter(line => words.any(word => line.contains(word)))
}

// Returns a field of a log line, which has to be in quotes or come last.
pub fn field(line: Str, name: Str) -> Text {
  rest = line.cut_text(" {name}=").1 else panic("the line has no such field")
  if rest.strip_prefix("\"") is some(quoted) { quoted.cut('"').0 } else { rest }
}

pub fn absorbed_ids(line: Str) -> List<Text> { field(line, "absorbed").words().map(id => copy id) }

// ## Sample profiles

// Adds four records of Ann, of which R-7 is the earliest, and one of Bo.
pub fn import_profiles() {
  for profile in [
    "E-2 2015-10-03 Ann Lee",
    "R-7 1998-06-12 Ann Marie Lee",
    "D-10 2004-01-20 A. Lee",
    "D-9 2004-01-20 Dr Ann Lee",
    "R-1 1971-05-30 Bo Chan",
  ] {
    expect send("import", "ADD {profile}") == "OK"
  }
}

// R-10 is the father, and R-200 is the son.
pub fn import_reeds() {
  check_replies("import", [
    ("ADD R-10 1968-06-10 John Reed", "OK"),
    ("ADD R-200 1998-06-12 John Reed Jr", "OK"),
    ("ADD D-5 2012-03-01 J. Reed", "OK"),
    ("ADD E-7 2015-10-03 Johnny Reed", "OK"),
  ])
}
