// What's refused and what goes on while the disk is full, or can't confirm a change.
import server/scenarios { checkpoint, set_disk_fault, wait, write_bytes }
import ../main {
  check_replies, import_profiles, import_reeds, lines_about, restart, send, send_all, with_server,
}

with scenarios

test "with a full disk, lookups go on and don't show a merge that wasn't saved" {
  with_server(() => {
    import_profiles()
    since = checkpoint()
    set_disk_fault(:full)
    expect send("staff", "MERGE E-2 R-7") == "ERR unavailable"
    expect send("door", "LOOKUP E-2") == "OK E-2 2015-10-03 Ann Lee"
    expect lines_about(since, :merges) == []

    set_disk_fault(:ok)
    wait(5s)
    expect send("staff", "MERGE E-2 R-7") == "OK R-7"
  })
}

test "what a full disk refused doesn't appear after a crash" {
  with_server(() => {
    import_profiles()
    lookups: List<Text> = ["LOOKUP X", "LOOKUP E-2"]
    unchanged: List<Text> = ["ERR unknown_id", "OK E-2 2015-10-03 Ann Lee"]
    set_disk_fault(:full)
    expect send_all("staff", ["ADD X 1998-06-12 Cy", "MERGE E-2 R-7"])
      == ["ERR unavailable", "ERR unavailable"]
    expect send_all("door", lookups) == unchanged

    set_disk_fault(:ok)
    wait(5s)
    expect send("import", "ADD Y 1998-06-12 Di") == "OK"
    restart(:power_loss)
    expect send_all("later", lookups) == unchanged
  })
}

test "with a full disk, lookups that are sent together with a change are answered" {
  with_server(() => {
    import_profiles()
    set_disk_fault(:full)
    expect send_all("staff", ["LOOKUP E-2", "MERGE E-2 R-7", "LOOKUP E-2"])
      == ["OK E-2 2015-10-03 Ann Lee", "ERR unavailable", "OK E-2 2015-10-03 Ann Lee"]
  })
}

test "with a full disk, marks can't change, and staff can still look" {
  with_server(() => {
    import_reeds()
    expect send("staff", "APART R-10 R-200") == "OK"
    since = checkpoint()
    set_disk_fault(:full)
    check_replies("staff", [
      ("APART D-5 E-7", "ERR unavailable"),
      ("RELEASE R-10 R-200", "ERR unavailable"),
      ("PREVIEW D-5 E-7", "OK D-5 1"),
      ("PREVIEW R-10 R-200", "ERR kept_apart R-10 R-200"),
      ("MEMBERS R-10", "OK 1 R-10"),
      ("RECORD E-7", "OK E-7 2015-10-03 Johnny Reed"),
    ])

    expect lines_about(since, :requests)
      == ["warn: request failed error=it can't be saved now: full"]
  })
}

test "with a full disk, a correction is refused, and the profile stays as it was" {
  with_server(() => {
    import_profiles()
    since = checkpoint()
    set_disk_fault(:full)
    expect send("staff", "CORRECT E-2 2015-10-04 Anne Leigh") == "ERR unavailable"
    expect send("staff", "RECORD E-2") == "OK E-2 2015-10-03 Ann Lee"
    expect lines_about(since, :requests)
      == ["warn: request failed error=it can't be saved now: full"]
  })
}

test "while the disk can't confirm a merge, no lookup reports it or denies it" {
  with_server(() => {
    import_profiles()
    since = checkpoint()
    set_disk_fault(:error)
    expect write_bytes("staff", "MERGE E-2 R-7\n", 30s).bytes() == "ERR unconfirmed\n"
    expect write_bytes("door", "LOOKUP E-2\n", 30s).bytes() == "ERR unavailable\n"
    expect since.was_logged(`warn: unconfirmed merge a="E-2" b="R-7"`)

    set_disk_fault(:ok)
    wait(10s)
    expect send("later", "LOOKUP E-2") == "OK R-7 1998-06-12 Ann Marie Lee"
  })
}
