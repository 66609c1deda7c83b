// How lines are read and answered, and when a connection is closed.
import server/scenarios { checkpoint, set_disk_fault, wait, write_bytes, write_bytes_until }
import ../main { check_replies, import_profiles, is_closed, lines_about, send, with_server }

with scenarios

// ## Lines and batches

test "a bad argument leaves the connection open, and a line that isn't a command closes it" {
  with_server(() => {
    reply = write_bytes("stranger", "LOOKUP\nHELLO\nADD R-7 1998-06-12 Ann\n", 1s)
    expect reply.bytes() == "ERR bad_arguments\nERR bad_command\n"
    expect reply.is_closed()
    expect send("door", "LOOKUP R-7") == "ERR unknown_id"
  })
}

test "a malformed request is refused for its first fault, even if its identifier is unknown" {
  with_server(() => {
    check_replies("staff", [
      ("ADD é 1900-02-29 \u{200b}", "ERR bad_id"),
      ("ADD 7 1900-02-29 \u{200b}", "ERR bad_date"),
      ("ADD 7 1998-6-12 Ann", "ERR bad_date"),
      ("CORRECT 7 2000-02-29 \u{200b}", "ERR bad_name"),
      ("MERGE 7 é", "ERR bad_id"),
    ])
  })
}

test "requests that are sent together are answered in order, even before a line that's too long" {
  with_server(() => {
    import_profiles()
    lines = "LOOKUP E-2\nMERGE E-2 R-7\r\nMERGE E-2\nLOOKUP E-2\n{"x".repeat(1_025)}\n"
    expect write_bytes("staff", lines, 1s).bytes().utf8_lossy().lines() == [
      "OK E-2 2015-10-03 Ann Lee",
      "OK R-7",
      "ERR bad_arguments",
      "OK R-7 1998-06-12 Ann Marie Lee",
      "ERR too_long",
    ]
  })
}

test "a request is answered while the next one is still arriving" {
  with_server(() => {
    expect write_bytes("door", "LOOKUP 1\nLOOK", 1s).bytes() == "ERR unknown_id\n"
    expect send("door", "UP 2") == "ERR unknown_id"
  })
}

test "a line may have 1,024 bytes, and a longer one closes the connection" {
  with_server(() => {
    expect send("door", "LOOKUP R-7".pad_end(1_024)) == "ERR unknown_id"
    reply = write_bytes("door", "{"LOOKUP R-7".pad_end(1_025)}\n", 1s)
    expect reply.bytes() == "ERR too_long\n"
    expect reply.is_closed()
  })
}

test "an import doesn't wait for the disk once for each profile" {
  with_server(() => {
    set_disk_fault(:slow(100ms))
    lines = List.filled_by(600, i => "ADD {i} 1998-06-12 Ann\n").join("")
    expected = "OK\n".repeat(600)
    reply = write_bytes_until("import", lines, 2s, so_far => so_far.bytes().size >= expected.size)
    expect reply.bytes() == expected
  })
}

test "a batch's replies aren't held back while the next batch waits for the disk" {
  with_server(() => {
    set_disk_fault(:slow(2s))
    reply = write_bytes("import", "{"LOOKUP 1\n".repeat(256)}ADD 1 1998-06-12 Ann\n", 1s)
    expect reply.bytes() == "ERR unknown_id\n".repeat(256)
    expect write_bytes("import", "", 10s).bytes() == "OK\n"
  })
}

// ## Silent clients and browsers

test "a connection that's silent for 60 s between lines is closed" {
  last_sent = each("", "LOOKUP R-7\n")
  with_server(() => {
    _ = write_bytes("quiet", last_sent, 100ms)
    wait(59s)
    expect not is_closed("quiet")
    wait(1s)
    expect is_closed("quiet")
    expect send("door", "LOOKUP R-7") == "ERR unknown_id"
  })
}

test "each request gives a connection another 60 s" {
  with_server(() => {
    for _ in 0..3 {
      expect send("door", "LOOKUP R-7") == "ERR unknown_id"
      wait(59s)
      expect not is_closed("door")
    }
  })
}

test "a web page can't have a browser send commands" {
  with_server(() => {
    first_line = each("POST / HTTP/1.1", "MERGE / HTTP/1.1")
    since = checkpoint()
    reply = write_bytes("browser", "{first_line}\r\nADD R-7 1998-06-12 Ann\r\n{each("", "A")}", 1s)
    expect reply.bytes() == "" and reply.is_closed()
    expect lines_about(since, :cut_offs) == []
    expect send("door", "LOOKUP R-7") == "ERR unknown_id"
  })
}
