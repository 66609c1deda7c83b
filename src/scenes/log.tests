// What the log says of merges, marks and corrections.
import random
import tasks
import server/scenarios { checkpoint, close, set_disk_fault, wait, write_bytes }
import ../main {
  absorbed_ids, check_replies, field, import_profiles, import_reeds, lines_about, restart, send,
  send_all, with_server,
}
import ../model { Step }
import ./history { add_five, run_clients, run_in_turn }

with scenarios

// ## Merges

test "each merge is logged once, with the survivor and the identifiers that it absorbed" {
  with_server(() => {
    import_profiles()
    since = checkpoint()
    for ids in ["D-10 D-9", "R-7 D-10", "D-9 R-7", "R-7 X"] { _ = send("staff", "MERGE {ids}") }

    // Replaying the saved merges doesn't log them again.
    restart(:power_loss)
    expect lines_about(since, :merges) == [
      `info: merged survivor="D-9" absorbed="D-10" absorbed_count=1`,
      `info: merged survivor="R-7" absorbed="D-9 D-10" absorbed_count=2`,
      `info: already merged survivor="R-7" absorbed="" absorbed_count=0`,
    ]
  })
}

test "when a large group is absorbed, the log lists 15 identifiers in full and counts them all" {
  with_server(() => {
    ids = List.filled_by(17, i => i.zero_pad(64))
    for id in ids { expect send("import", "ADD {id} 1998-06-12 Ann") == "OK" }
    for id in ids[2..] { expect send("staff", "MERGE {ids[1]} {id}") == "OK {ids[1]}" }

    since = checkpoint()
    expect send("staff", "MERGE {ids[16]} {ids[0]}") == "OK {ids[0]}"
    listed = ids[1..16].join(" ")
    expect lines_about(since, :merges)
      == ["info: merged survivor=\"{ids[0]}\" absorbed=\"{listed}\" absorbed_count=16"]
  })
}

test "the longest identifiers are all listed even if the log has to escape every character" {
  with_server(() => {
    ids = List.filled_by(16, i => "{`"`.repeat(i)}{`\`.repeat(64 - i)}")
    for id in ids { expect send("import", "ADD {id} 1998-06-12 Ann") == "OK" }
    for id in ids[1..15] { expect send("staff", "MERGE {ids[0]} {id}") == "OK {id}" }

    since = checkpoint()
    expect send("staff", "MERGE {ids[0]} {ids[15]}") == "OK {ids[15]}"
    escaped = ids.map(id => id.replace(`\`, `\x5c`).replace(`"`, `\x22`))
    [line] = lines_about(since, :merges) else panic("there should be one line")
    expect field(line, "survivor") == escaped[15]
    expect absorbed_ids(line).sorted() == escaped[..15].sorted()
  })
}

test "a merge is logged even if its client leaves before the reply" {
  with_server(() => {
    import_profiles()
    since = checkpoint()
    set_disk_fault(:slow(1s))
    expect write_bytes("staff", "MERGE E-2 R-7\n", 100ms).bytes() == ""
    close("staff")
    wait(5s)
    expect lines_about(since, :merges)
      == [`info: merged survivor="R-7" absorbed="E-2" absorbed_count=1`]
  })
}

// ## Marks and releases

test "a mark or a release is logged only if it changed something, and a refused merge isn't" {
  with_server(() => {
    import_reeds()
    since = checkpoint()
    replies = send_all("staff", [
      "APART R-200 R-10",
      "APART R-10 R-200",
      "APART E-7 E-7",
      "MERGE R-10 R-200",
      "RELEASE D-5 R-10",
      "RELEASE R-10 R-200",
      "RELEASE R-10 R-200",
    ])

    expect replies == ["OK", "OK", "ERR same_person", "ERR kept_apart R-10 R-200", "OK", "OK", "OK"]
    expect since.log_lines()
      == [`info: kept apart a="R-200" b="R-10"`, `info: released a="R-10" b="R-200"`]
  })
}

test "a mark or a release that's unconfirmed is logged with its identifiers" {
  with_server(() => {
    import_reeds()
    expect send("staff", "APART D-5 E-7") == "OK"
    since = checkpoint()
    set_disk_fault(:error)
    changes: List<Text> = ["APART R-10 R-200", "RELEASE D-5 E-7"]
    expect send_all("staff", changes) == ["ERR unconfirmed", "ERR unconfirmed"]

    set_disk_fault(:ok)
    wait(10s)
    expect send_all("staff", changes) == ["OK", "OK"]
    cause = "error=the command may or may not have been saved"
    expect lines_about(since, :requests) == [
      "warn: unconfirmed mark a=\"R-10\" b=\"R-200\" {cause}",
      "warn: unconfirmed release a=\"D-5\" b=\"E-7\" {cause}",
    ]
  })
}

// ## Corrections

test "a correction's line names the survivors if it changed who survives" {
  with_server(() => {
    check_replies("import", [
      ("ADD R-7 1998-06-12 Ann Marie Lee", "OK"),
      ("ADD E-2 2015-10-03 Ann Lee", "OK"),
      ("ADD D-5 2012-03-01 A. Lee", "OK"),
      ("MERGE E-2 R-7", "OK R-7"),
      ("MERGE D-5 R-7", "OK R-7"),
    ])

    since = checkpoint()
    check_replies("staff", [
      ("CORRECT E-2 1915-10-03 Ann Lee", "OK"),
      ("CORRECT E-2 2015-10-03 Ann Lee", "OK"),
      ("CORRECT R-7 1999-06-12 Ann Marie Lee", "OK"),
      ("CORRECT E-2 2015-10-03 Ann M. Lee", "OK"),
      ("CORRECT R-7 2012-03-01 Ann Marie Lee", "OK"),  // It ties with D-5.
      ("LOOKUP E-2", "OK D-5 2012-03-01 A. Lee"),
    ])

    expect since.log_lines().map(line => copy line.trim_prefix("info: corrected ")) == [
      `id="E-2" old_date="2015-10-03" new_date="1915-10-03" survivor="E-2" former_survivor="R-7"`,
      `id="E-2" old_date="1915-10-03" new_date="2015-10-03" survivor="R-7" former_survivor="E-2"`,
      `id="R-7" old_date="1998-06-12" new_date="1999-06-12"`,
      `id="E-2" old_date="2015-10-03" new_date="2015-10-03"`,
      `id="R-7" old_date="1999-06-12" new_date="2012-03-01" survivor="D-5" former_survivor="R-7"`,
    ]
  })
}

test "a correction that's unconfirmed is logged with its identifier, and no name" {
  with_server(() => {
    import_profiles()
    since = checkpoint()
    set_disk_fault(:error)
    expect send("staff", "CORRECT E-2 2015-10-04 Anne Leigh") == "ERR unconfirmed"

    set_disk_fault(:ok)
    wait(10s)
    expect send("staff", "CORRECT E-2 2015-10-04 Anne Leigh") == "OK"
    expect lines_about(since, :requests)
      == [`warn: unconfirmed correction id="E-2" error=the command may or may not have been saved`]
    expect not since.log_lines().any(line => line.contains("Ann"))
  })
}

// ## Following the log

// The dates all tie, so the lowest number survives. Each of four clients joins the higher numbers
// first, so that groups of over 15 are absorbed. Lines needn't be in the order of their merges.
test "the log alone can rebuild what concurrent clients merged" (seed: u64) {
  var rng = random.new(seed)
  merges = List.filled_by(60, i => "MERGE {59 - i} {60 - i + rng.below(i + 1)}")

  with_server(() => {
    _ = send_all("import", List.filled_by(61, n => "ADD {n} 1998-06-12 Ann"))
    since = checkpoint()
    _ = tasks.map_index(4, client => {
      List.filled_by(15, i => send("staff-{client}", merges[4 * i + client]))
    })

    // A survivor has taken in everyone that it ever will before it's absorbed itself.
    lines = lines_about(since, :merges)
    expect lines.size == 60
    var groups = List.filled_by(61, n => List.filled(1, "{n}"))
    for n in reverse 1..=60 {
      line = lines.first_where(each => absorbed_ids(each).first() == "{n}") else panic("no line")
      listed = absorbed_ids(line)
      expect field(line, "absorbed_count") == "{groups[n].size}"
      expect listed.size == min(groups[n].size, 15) and Set.of(listed).size == listed.size
      expect listed.all(id => groups[n].has(id))

      survivor = field(line, "survivor").to_int() else panic("not a number")
      groups[survivor].append(replace(edit groups[n], []))
    }

    expect groups[0].size == 61
    expect lines.any(line => absorbed_ids(line).size == 15)
  })
}

// Returns who lost their place in this line of the log, and to whom.
fn succession(line: Str) -> (Text, Text)? {
  if line.contains(" former_survivor=") {
    (field(line, "former_survivor"), field(line, "survivor"))
  } else if line.contains(" absorbed=") {
    (try absorbed_ids(line).first(), field(line, "survivor"))
  } else {
    none
  }
}

// This knows nothing of who should survive, so it holds for any request that can change that.
test "whoever follows the log has the survivors that lookups give" (clients: [[Step; 6]; 3]) {
  with_server(() => {
    _ = add_five() + run_in_turn("staff", [:add(12, 1992)])
    since = checkpoint()
    _ = run_in_turn("staff", [:merge(7, 8), :merge(9, 10), :merge(10, 11)])
    _ = run_clients("client", clients.map(steps => steps.list()))

    var followed = List.filled_by(6, i => "{7 + i}")
    for (former, survivor) in since.log_lines().filter_map(line => succession(line)) {
      expect followed.has(former) and former != survivor
      followed = followed.map(each => if each == former { survivor } else { each })
    }

    for i, survivor in followed {
      expect send("door", "LOOKUP {7 + i}").starts_with("OK {survivor} ")
    }
  })
}
