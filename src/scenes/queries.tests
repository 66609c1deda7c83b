// What staff can look at without changing anything: records, previews and members.
import server/scenarios { checkpoint }
import ../main { check_replies, import_profiles, import_reeds, send, with_server }

with scenarios

test "a record shows a profile as it was added, even once it's absorbed" {
  with_server(() => {
    import_profiles()
    expect send("staff", "MERGE E-2 R-7") == "OK R-7"
    expect send("staff", "RECORD E-2") == "OK E-2 2015-10-03 Ann Lee"
    expect send("staff", "RECORD R-7") == "OK R-7 1998-06-12 Ann Marie Lee"
    expect send("staff", "RECORD X-1") == "ERR unknown_id"
  })
}

test "a preview counts the group that loses, even if it's the larger, and changes nothing" {
  with_server(() => {
    import_reeds()
    check_replies("staff", [("MERGE D-5 E-7", "OK D-5"), ("APART R-200 E-7", "OK")])
    since = checkpoint()
    check_replies("staff", [
      ("PREVIEW E-7 R-10", "OK R-10 2"),
      ("PREVIEW R-200 R-10", "OK R-10 1"),
      ("PREVIEW E-7 E-7", "OK D-5 0"),
      ("PREVIEW E-7 D-5", "OK D-5 0"),
      ("PREVIEW D-5 R-200", "ERR kept_apart E-7 R-200"),
      ("PREVIEW X-1 X-1", "ERR unknown_id"),
      ("PREVIEW D-5", "ERR bad_arguments"),
      ("LOOKUP E-7", "OK D-5 2012-03-01 J. Reed"),
    ])

    expect since.log_lines() == []
  })
}

test "members are listed 15 at a time, above any identifier" {
  with_server(() => {
    for n in reverse 1..=17 {
      expect send("import", "ADD {n} 1998-06-12 Ann") == "OK"
      expect send("import", "MERGE {n} 17") == "OK {n}"
    }

    since = checkpoint()
    check_replies("staff", [
      ("MEMBERS 9", "OK 17 1 2 3 4 5 6 7 8 9 10 11 12 13 14 15"),
      ("MEMBERS 9 15", "OK 17 16 17"),
      ("MEMBERS 9 zz", "OK 17"),
      ("MEMBERS 9 z", "OK 17 10 11 12 13 14 15 16 17"),
      ("MEMBERS 18 1", "ERR unknown_id"),
      ("MEMBERS 18 é", "ERR bad_id"),
    ])

    expect since.log_lines() == []
  })
}

test "if a group grows between two pages, the later has its new size, but no lower member" {
  with_server(() => {
    for id in ["zed", "anna", "Anna"] {
      expect send("import", "ADD {id} 2000-02-29 Ann") == "OK"
      expect send("import", "MERGE {id} zed") == "OK zed"
    }

    check_replies("staff", [
      ("MEMBERS zed", "OK 3 zed Anna anna"),
      ("ADD b 2000-02-29 Ann", "OK"),
      ("MERGE b anna", "OK b"),
      ("MEMBERS anna zed", "OK 4 Anna anna"),
    ])
  })
}
