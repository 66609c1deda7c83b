// Keeping two people apart, and releasing them.
import server/scenarios { checkpoint }
import ../main { check_replies, import_reeds, lines_about, restart, send, with_server }

with scenarios

test "a mark keeps two whole groups apart, also after each kind of restart" {
  with_server(() => {
    import_reeds()
    check_replies("staff", [
      ("APART R-10 R-200", "OK"),
      ("MERGE D-5 R-10", "OK R-10"),
      ("MERGE E-7 R-200", "OK R-200"),
      ("PREVIEW D-5 E-7", "ERR kept_apart R-10 R-200"),
      ("MERGE D-5 E-7", "ERR kept_apart R-10 R-200"),
    ])

    restart(:power_loss)
    expect send("from-log", "MERGE E-7 D-5") == "ERR kept_apart R-200 R-10"

    restart(:upgrade)
    expect send("from-snapshot", "MERGE E-7 R-10") == "ERR kept_apart R-200 R-10"
    expect send("from-snapshot", "LOOKUP E-7") == "OK R-200 1998-06-12 John Reed Jr"
  })
}

test "a mark needs two known people, and a release two known identifiers" {
  with_server(() => {
    import_reeds()
    check_replies("staff", [
      ("MERGE D-5 R-10", "OK R-10"),
      ("APART D-5 R-10", "ERR same_person"),
      ("APART E-7 E-7", "ERR same_person"),
      ("APART X-1 X-1", "ERR unknown_id"),
      ("RELEASE D-5 X-1", "ERR unknown_id"),
    ])
  })
}

test "two groups stay apart until the last of their marks is released, across restarts" {
  with_server(() => {
    import_reeds()
    check_replies("staff", [
      ("APART R-10 R-200", "OK"),
      ("MERGE D-5 R-10", "OK R-10"),
      ("MERGE E-7 R-200", "OK R-200"),
      ("APART E-7 D-5", "OK"),
    ])

    restart(:kill)
    since = checkpoint()
    check_replies("after-kill", [
      ("MERGE R-10 R-200", "ERR kept_apart D-5 E-7"),
      ("MEMBERS R-10", "OK 2 D-5 R-10"),
      ("RECORD E-7", "OK E-7 2015-10-03 Johnny Reed"),
      ("RELEASE D-5 R-200", "OK"),
      ("RELEASE D-5 E-7", "OK"),
      ("MERGE E-7 D-5", "ERR kept_apart R-200 R-10"),
      ("RELEASE R-200 R-10", "OK"),
    ])

    expect lines_about(since, :requests)
      == [`info: released a="D-5" b="E-7"`, `info: released a="R-200" b="R-10"`]

    restart(:clean_stop)
    check_replies("after-stop", [
      ("PREVIEW E-7 D-5", "OK R-10 2"),
      ("LOOKUP E-7", "OK R-200 1998-06-12 John Reed Jr"),
    ])
  })
}

test "a release ends just the mark on its pair, and merges nothing" {
  with_server(() => {
    import_reeds()
    check_replies("staff", [
      ("MERGE D-5 R-10", "OK R-10"),
      ("APART D-5 R-200", "OK"),
      ("APART R-10 R-200", "OK"),
      ("RELEASE D-5 R-10", "OK"),
      ("RELEASE D-5 D-5", "OK"),
      ("MERGE R-10 R-200", "ERR kept_apart D-5 R-200"),
      ("RELEASE R-200 D-5", "OK"),
    ])

    restart(:power_loss)
    check_replies("later", [
      ("MERGE D-5 R-200", "ERR kept_apart R-10 R-200"),
      ("RELEASE R-10 R-200", "OK"),
      ("LOOKUP R-200", "OK R-200 1998-06-12 John Reed Jr"),
      ("MERGE D-5 R-200", "OK R-10"),
    ])
  })
}
