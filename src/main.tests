// These tests run the real main on a simulated network, disk and clock.
import server/scenarios { checkpoint, close, power_loss, send_sigterm, start, write_bytes }

with scenarios

fn with_server(scenario: fn()) {
  scenarios.run(main, settings: ["--listen", "127.0.0.1:8090"], scenario)
}

// Sends a request on the named connection, which stays open. Returns the reply, which is empty if
// there wasn't one.
fn send(connection: Str, request: Str) -> Text {
  write_bytes(connection, "{request}\n", 10s).bytes().utf8_lossy().trim_end()
}

test "a profile that one client adds is found by another" {
  with_server(() => {
    expect send("door", "LOOKUP R-7") == "ERR unknown_id"
    expect send("import", "ADD R-7 1998-06-12 Zoë Okafor") == "OK"
    expect send("door", "LOOKUP R-7") == "OK R-7 1998-06-12 Zoë Okafor"
  })
}

test "an import can be repeated, but can't give an identifier to another record" {
  with_server(() => {
    for _ in 0..2 { expect send("import", "ADD R-7 1998-06-12 Ann") == "OK" }
    expect send("import", "ADD R-7 1998-06-12 Bo") == "ERR id_taken"
    expect send("import", "ADD R-7 1990-01-01 Ann") == "ERR id_taken"
    expect send("import", "LOOKUP R-7") == "OK R-7 1998-06-12 Ann"
  })
}

test "profiles come back from the log after a power failure, and from a snapshot after a stop" {
  with_server(() => {
    expect send("first", "ADD R-7 1998-06-12 Ann") == "OK"
    power_loss()
    start([])
    expect send("second", "LOOKUP R-7") == "OK R-7 1998-06-12 Ann"

    since = checkpoint()
    send_sigterm()
    expect since.exit_codes() == [0]
    start([])
    expect send("third", "LOOKUP R-7") == "OK R-7 1998-06-12 Ann"
  })
}

test "a bad argument leaves the connection open, and a line that isn't a command closes it" {
  with_server(() => {
    reply = write_bytes("stranger", "LOOKUP\nHELLO\nADD R-7 1998-06-12 Ann\n", 1s)
    expect reply.bytes() == "ERR bad_arguments\nERR bad_command\n"
    expect reply.is_closed()
    expect send("door", "LOOKUP R-7") == "ERR unknown_id"
  })
}

test "a line may have 1,024 bytes, and a longer one closes the connection" {
  with_server(() => {
    expect send("door", "LOOKUP R-7".pad_end(1_024)) == "ERR unknown_id"
    reply = write_bytes("door", "{"LOOKUP R-7".pad_end(1_025)}\n", 1s)
    expect reply.bytes() == "ERR too_long\n"
    expect reply.is_closed()
  })
}

test "a line that's cut off isn't run" {
  with_server(() => {
    expect write_bytes("import", "ADD R-7 1998-06-12 An", 1s).bytes() == ""
    close("import")
    expect send("door", "LOOKUP R-7") == "ERR unknown_id"
  })
}
