// Returns the identifier that survives, having checked that the order of the two doesn't matter.
fn survivor(a_id: Id, a_date: Str, b_id: Id, b_date: Str) -> Id {
  a = Profile { id: a_id, recorded: date(a_date), name: "Ann" }
  b = Profile { id: b_id, recorded: date(b_date), name: "A. Lee" }
  expect choose_survivor(a, b) == choose_survivor(b, a)
  choose_survivor(a, b).id
}

fn date(text: Str) -> time.Date { time.Date.parse(text) else panic("not a date") }

test "the earliest record wins, whatever its identifier" {
  expect survivor("9", "1998-06-12", "1", "1998-06-13") == "9"
  expect survivor("9", "1998-12-31", "1", "1999-01-01") == "9"
  expect survivor("1", "9999-12-31", "9", "0001-01-01") == "9"
}

test "the lowest identifier breaks a tie" {
  expect survivor("2", "1998-06-12", "1", "1998-06-12") == "1"
  expect survivor("10", "1998-06-12", "9", "1998-06-12") == "9"
  expect survivor("R-10", "1998-06-12", "R-9", "1998-06-12") == "R-9"
  expect survivor("r-1", "1998-06-12", "R-1", "1998-06-12") == "R-1"
}
