// Correcting a profile's date and name.
import server/scenarios { checkpoint }
import ../main { check_replies, import_profiles, restart, Restart, send, with_server }

with scenarios

test "a mistyped name and a mistyped date are corrected for good" {
  with_server(() => {
    check_replies("import", [
      ("ADD R-7 1998-06-12 Ann Marei Lee", "OK"),
      ("ADD E-2 2015-10-03 Ann Le", "OK"),
      ("ADD D-5 1912-03-01 J. Reed", "OK"),
      ("ADD R-10 1968-06-10 John Reed", "OK"),
      ("MERGE E-2 R-7", "OK R-7"),
    ])

    renamed = checkpoint()
    check_replies("staff", [
      ("CORRECT R-7 1998-06-12 Ann Marie Lee", "OK"),
      ("LOOKUP E-2", "OK R-7 1998-06-12 Ann Marie Lee"),
      ("CORRECT R-7 1998-06-12 Ann Marie Lee", "OK"),
    ])

    expect renamed.log_lines()
      == [`info: corrected id="R-7" old_date="1998-06-12" new_date="1998-06-12"`]

    check_replies("staff", [
      ("CORRECT E-2 2015-10-03 Ann Lee", "OK"),
      ("RECORD E-2", "OK E-2 2015-10-03 Ann Lee"),
      ("LOOKUP E-2", "OK R-7 1998-06-12 Ann Marie Lee"),
      ("MEMBERS E-2", "OK 2 E-2 R-7"),
      ("ADD R-7 1998-06-12 Ann Marei Lee", "ERR id_taken"),
      ("ADD R-7 1998-06-12 Ann Marie Lee", "OK"),
      ("RECORD R-7", "OK R-7 1998-06-12 Ann Marie Lee"),
      ("APART D-5 E-2", "OK"),
      ("PREVIEW D-5 R-10", "OK D-5 1"),
    ])

    redated = checkpoint()
    expect send("staff", "CORRECT D-5 2012-03-01 J. Reed") == "OK"
    expect redated.log_lines()
      == [`info: corrected id="D-5" old_date="1912-03-01" new_date="2012-03-01"`]

    check_replies("staff", [
      ("PREVIEW D-5 R-10", "OK R-10 1"),
      ("MERGE D-5 R-10", "OK R-10"),
      ("MERGE R-10 R-7", "ERR kept_apart D-5 E-2"),
    ])

    refused = checkpoint()
    check_replies("staff", [
      ("CORRECT X-1 1998-06-12 Ann", "ERR unknown_id"),
      ("LOOKUP X-1", "ERR unknown_id"),
      ("CORRECT X-1 1998-02-30 Ann", "ERR bad_date"),
      ("CORRECT é 1998-06-12 Ann", "ERR bad_id"),
      ("CORRECT R-7 1998-06-12", "ERR bad_arguments"),
    ])

    expect send("staff", "CORRECT R-7 1998-06-12 {"n".repeat(513)}") == "ERR bad_name"
    expect refused.log_lines() == []

    for how in [Restart.kill, :clean_stop] {
      restart(how)
      check_replies(how.name, [
        ("LOOKUP E-2", "OK R-7 1998-06-12 Ann Marie Lee"),
        ("RECORD D-5", "OK D-5 2012-03-01 J. Reed"),
        ("MERGE R-10 R-7", "ERR kept_apart D-5 E-2"),
      ])
    }
  })
}

test "a corrected date can give a group another survivor, also after each kind of restart" {
  with_server(() => {
    import_profiles()
    check_replies("staff", [
      ("MERGE E-2 R-7", "OK R-7"),
      ("MERGE D-9 D-10", "OK D-9"),
      ("MERGE E-2 D-10", "OK R-7"),
      ("CORRECT R-7 2000-01-01 Ann Lee", "OK"),  // Later, but still the earliest.
      ("LOOKUP E-2", "OK R-7 2000-01-01 Ann Lee"),
      ("CORRECT R-7 9999-12-31 Ann Lee", "OK"),  // The next two tie.
      ("LOOKUP R-7", "OK D-9 2004-01-20 Dr Ann Lee"),
      ("CORRECT E-2 2004-01-20 Ann Lee", "OK"),  // It ties, and is higher.
      ("LOOKUP E-2", "OK D-9 2004-01-20 Dr Ann Lee"),
      ("CORRECT D-10 0000-01-01 A. Lee", "OK"),
      ("LOOKUP D-9", "OK D-10 0000-01-01 A. Lee"),
    ])

    restart(:power_loss)
    expect send("from-log", "LOOKUP R-7") == "OK D-10 0000-01-01 A. Lee"

    restart(:upgrade)
    check_replies("from-snapshot", [
      ("LOOKUP R-7", "OK D-10 0000-01-01 A. Lee"),
      ("RECORD R-7", "OK R-7 9999-12-31 Ann Lee"),
      ("MEMBERS R-7", "OK 4 D-9 E-2 R-7 D-10"),
      ("LOOKUP R-1", "OK R-1 1971-05-30 Bo Chan"),
    ])
  })
}
