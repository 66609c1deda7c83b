// What a connection that's cut off is told, and how it's warned of. A scene can't close just its
// sending side, or reset a connection, so test/imports.stet does.
import tasks
import server/scenarios {
  checkpoint, close, send_sigterm, set_disk_fault, start, wait, write_bytes,
}
import ../main { field, is_closed, lines_about, send, send_all, with_server }

with scenarios

test "a line that's cut off isn't run" {
  with_server(() => {
    expect write_bytes("import", "ADD R-7 1998-06-12 An", 1s).bytes() == ""
    close("import")
    expect send("door", "LOOKUP R-7") == "ERR unknown_id"
  })
}

test "a client that's silent for 60 s in the middle of a line is told so, and that's logged" {
  unfinished = each("MERGE L-1 L-1", "ADD R-7 1998-06-12 An")
  with_server(() => {
    since = checkpoint()
    _ = write_bytes("quiet", unfinished, 100ms)
    wait(59s)
    expect not is_closed("quiet")
    wait(1s)
    reply = write_bytes("quiet", "", 100ms)
    expect reply.bytes() == "ERR unfinished\n" and reply.is_closed()
    expect since.log_lines() == ["warn: connection cut off lines=0"]
    expect send("door", "LOOKUP R-7") == "ERR unknown_id"
  })
}

test "a blank line cuts an import off, and the warning counts the lines before it" {
  with_server(() => {
    since = checkpoint()
    lines = "ADD M-1 2000-01-01 One\nADD M-2 2000-02-30 Two\n\nADD M-3 2000-01-01 Three\n"
    expect write_bytes("import", lines, 1s).bytes() == "OK\nERR bad_date\nERR bad_command\n"
    expect lines_about(since, :cut_offs) == ["warn: connection cut off lines=2"]
    expect send("door", "LOOKUP M-3") == "ERR unknown_id"
  })
}

// The lines that leave a connection open. Each `#` stands for the line's position.
table Sent         | line: Str              | reply: Str          | is_change: Bool {
  addition         | "ADD # 2000-01-01 Ann" | "OK"                | true
  refused_change   | "MERGE # X"            | "ERR unknown_id"    | true
  malformed_change | "ADD # 2000-02-30 Ann" | "ERR bad_date"      | true
  bare_change      | " RELEASE"             | "ERR bad_arguments" | true
  query            | "PREVIEW # X"          | "ERR unknown_id"    | false
  malformed_query  | "LOOKUP"               | "ERR bad_arguments" | false
}

// What follows those lines, and then what the client or the operator does.
type Tail = nothing | part_of_a_line | blank_line | long_line
type Finish = close | silence | stop

fn Tail.bytes(self) -> Text {
  later = "ADD later 2000-01-01 Ann"
  match self {
    :nothing => ""
    :part_of_a_line => later
    :blank_line => "\n{later}\n"
    :long_line => "{later.pad_end(1_025, 'n')}\n{later}\n"
  }
}

// Each run repeats a line, so that some imports take several batches.
type Run { sent: Sent, times: Times }
type Times = Int where 0 <= it <= 3

test "however a connection ends, it's warned of just if it's cut off, with a true count" (
  runs: [Run; 3],
  tail: Tail,
  finish: Finish,
  cut_at: u8,
) {
  sent = runs.flat_map(run => List.filled([0, 1, 2, 260][run.times], run.sent))
  lines = List.filled_by(sent.size, n => "{sent[n].line.replace("#", "{n}")}\n").join("")
  (goodbye, is_cut_off) = match (tail, finish) {
    (:blank_line, _) => ("ERR bad_command\n", sent.any(each => each.is_change))
    (:long_line, _) => ("ERR too_long\n", sent.any(each => each.is_change))
    (:part_of_a_line, :silence) => ("ERR unfinished\n", true)
    (:part_of_a_line, :close) => ("", true)
    (:part_of_a_line, :stop) | (:nothing, _) => ("", false)
  }

  with_server(() => {
    since = checkpoint()
    split = min(Int(cut_at), lines.size)
    var received = write_bytes("import", lines[..split], 1s).bytes().utf8_lossy()
    received.add(write_bytes("import", lines[split..] + tail.bytes(), 1s).bytes().utf8_lossy())
    match finish {
      :close => close("import")
      :silence => wait(61s)
      :stop => start([])
    }

    if finish is not :close and tail is :nothing | :part_of_a_line {
      received.add(write_bytes("import", "", 1s).bytes().utf8_lossy())
    }

    expect received == sent.map(each => "{each.reply}\n").join("") + goodbye
    wait(5s)
    expect lines_about(since, :cut_offs)
      == List.filled(Int(is_cut_off), "warn: connection cut off lines={sent.size}")

    found = send_all("door", List.filled_by(sent.size, n => "LOOKUP {n}") + ["LOOKUP later"])
    expect found.map(reply => reply.starts_with("OK"))
      == sent.map(each => each is :addition) + [false]
  })
}

test "an import that's never read is warned of once, and goes no further than the warning says" {
  with_server(() => {
    since = checkpoint()
    expect send("import", "ADD long 2000-01-01 {"n".repeat(512)}") == "OK"

    // The replies to the lookups are more than the connection can hold.
    set_disk_fault(:slow(1s))
    lines = List.filled_by(300, n => "ADD {n} 2000-01-01 Ann\nLOOKUP long\n").join("")
    expect write_bytes("import", lines, 100ms).bytes() == ""
    if each(true, false) { close("import") }
    wait(2m)

    set_disk_fault(:ok)
    [warning] = lines_about(since, :cut_offs) else panic("there should be one warning")
    handled = field(warning, "lines").to_int() else panic("not a number")
    found = send_all("door", List.filled_by(300, n => "LOOKUP {n}"))
    expect found.map(reply => reply.starts_with("OK"))
      == List.filled_by(300, n => 2 + 2 * n <= handled)
    expect handled < 601
  })
}

test "a stop isn't warned of, even if it cuts off a client that isn't reading" {
  with_server(() => {
    since = checkpoint()
    set_disk_fault(:slow(1s))
    lines = "ADD long 2000-01-01 {"n".repeat(512)}\n{"LOOKUP long\n".repeat(300)}"
    expect write_bytes("import", lines, 100ms).bytes() == ""
    wait(5s)
    send_sigterm()
    expect lines_about(since, :cut_offs) == []
  })
}

test "clients that are cut off at the same time each get their own count" {
  with_server(() => {
    since = checkpoint()
    _ = simulate(only: [], () => tasks.map_index(3, client => {
      write_bytes("import-{client}", "{"ADD {client} 2000-01-01 Ann\n".repeat(1 + client)}\n", 10s)
    }))

    expect lines_about(since, :cut_offs).sorted()
      == List.filled_by(3, client => "warn: connection cut off lines={1 + client}")
  })
}
