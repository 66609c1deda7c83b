// Adding profiles, merging them and finding the survivor.
import random
import server/scenarios { checkpoint }
import ../main { check_replies, import_profiles, restart, send, send_all, with_server }

with scenarios

test "a profile that one client adds is found by another" {
  with_server(() => {
    expect send("door", "LOOKUP R-7") == "ERR unknown_id"
    expect send("import", "ADD R-7 1998-06-12 Zoë Okafor") == "OK"
    expect send("door", "LOOKUP R-7") == "OK R-7 1998-06-12 Zoë Okafor"
  })
}

test "an import can be repeated, but can't give an identifier to another record" {
  with_server(() => {
    for _ in 0..2 { expect send("import", "ADD R-7 1998-06-12 Ann") == "OK" }
    expect send("import", "ADD R-7 1998-06-12 Bo") == "ERR id_taken"
    expect send("import", "ADD R-7 1990-01-01 Ann") == "ERR id_taken"
    expect send("import", "LOOKUP R-7") == "OK R-7 1998-06-12 Ann"
  })
}

test "every identifier in two merged groups finds the earliest record" {
  with_server(() => {
    import_profiles()
    expect send("staff", "MERGE D-10 D-9") == "OK D-9"
    expect send("staff", "MERGE E-2 R-7") == "OK R-7"
    expect send("door", "LOOKUP D-10") == "OK D-9 2004-01-20 Dr Ann Lee"

    expect send("staff", "MERGE D-10 E-2") == "OK R-7"
    for id in ["E-2", "R-7", "D-10", "D-9"] {
      expect send("door", "LOOKUP {id}") == "OK R-7 1998-06-12 Ann Marie Lee"
    }

    expect send("door", "LOOKUP R-1") == "OK R-1 1971-05-30 Bo Chan"
  })
}

test "survivors, members and marks all put a shorter identifier first, and then go by ASCII" {
  with_server(() => {
    for id in ["007", "8", "zed", "anna", "Anna"] {
      expect send("import", "ADD {id} 2000-02-29 Ann") == "OK"
    }

    check_replies("staff", [
      ("MERGE 007 8", "OK 8"),
      ("MERGE anna zed", "OK zed"),
      ("MERGE anna Anna", "OK zed"),
      ("MEMBERS zed", "OK 3 zed Anna anna"),
      ("APART 007 anna", "OK"),
      ("APART 8 Anna", "OK"),
      ("APART 007 zed", "OK"),
      ("MERGE 8 zed", "ERR kept_apart 8 Anna"),
      ("MERGE zed 8", "ERR kept_apart zed 007"),
    ])
  })
}

test "repeating a merge or an import, or merging a profile with itself, changes nothing" {
  with_server(() => {
    import_profiles()
    expect send("staff", "MERGE E-2 E-2") == "OK E-2"
    for _ in 0..2 { expect send("staff", "MERGE E-2 R-7") == "OK R-7" }
    import_profiles()
    expect send("staff", "MERGE E-2 E-2") == "OK R-7"
  })
}

test "a merge that names an unknown identifier is refused" {
  with_server(() => {
    import_profiles()
    for ids in ["R-7 X", "X R-7", "X X"] { expect send("staff", "MERGE {ids}") == "ERR unknown_id" }
  })
}

test "merges come back from the log after a power failure, and from a snapshot after a stop" {
  with_server(() => {
    import_profiles()
    expect send("first", "MERGE E-2 D-9") == "OK D-9"
    restart(:power_loss)
    expect send("second", "LOOKUP E-2") == "OK D-9 2004-01-20 Dr Ann Lee"

    since = checkpoint()
    restart(:clean_stop)
    expect since.exit_codes() == [0]
    expect send("third", "LOOKUP E-2") == "OK D-9 2004-01-20 Dr Ann Lee"
    expect send("third", "MERGE R-7 E-2") == "OK R-7"
    expect send("third", "LOOKUP D-9") == "OK R-7 1998-06-12 Ann Marie Lee"
  })
}

// The proof of snapshots stops short of their bytes and the disk, which this goes through.
test "300 profiles keep their records and survivors across a snapshot" (seed: u64) {
  var rng = random.new(seed)
  dates = ["0000-01-01", "1969-12-31", "1970-01-01", "2000-02-29", "9999-12-31"]
  ids = List.filled_by(300, i => i.zero_pad(1 + rng.below(64)))
  adds = ids.map(id => "ADD {id} {dates[rng.below(dates.size)]} Zoë{"李".repeat(rng.below(8))}")
  merges = List.filled_by(rng.below(400), _ => "MERGE {ids[rng.below(300)]} {ids[rng.below(300)]}")
  lookups = ids.map(id => "LOOKUP {id}")

  with_server(() => {
    expect send_all("import", adds).all(reply => reply == "OK")
    expect send_all("staff", merges).all(reply => reply.starts_with("OK "))
    before = send_all("before", lookups)
    expect before.all(reply => reply.starts_with("OK "))

    restart(:upgrade)
    expect send_all("after", lookups) == before

    // No lookup shows an absorbed profile's record, but only the same one can be added again.
    expect send_all("after", adds).all(reply => reply == "OK")
  })
}
