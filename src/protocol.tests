fn added_name(line: [u8]) -> Text? {
  :execute(:add(profile)) = parse(line) else return none
  profile.name
}

expect parse(" LOOKUP\tann@example.org ") == :look_up("ann@example.org")
expect added_name("ADD  7  1998-06-12  Ann  van Lee ") == "Ann  van Lee"

expect parse("") fails :bad_command
expect parse("lookup 7") fails :bad_command
expect parse("LOOKUP 7 8") fails :bad_arguments
expect parse("MERGE 7") fails :bad_arguments
expect parse("MERGE 7 8 9") fails :bad_arguments
expect parse("ADD 7 1998-06-12 ") fails :bad_arguments
expect parse("LOOKUP é") fails :bad_id
expect parse("ADD 7 1998-02-29 Ann") fails :bad_date
expect parse("ADD 7 1998-06-12 Ann\rOK") fails :bad_name
expect parse(concat(["ADD 7 1998-06-12 Zo", [0xeb]])) fails :bad_name

test "an identifier may have 64 bytes, and a name 512" {
  expect added_name("ADD {"7".repeat(64)} 1998-06-12 {"n".repeat(512)}") == "n".repeat(512)
  expect parse("LOOKUP {"7".repeat(65)}") fails :bad_id
  expect parse("ADD 7 1998-06-12 {"n".repeat(513)}") fails :bad_name
}

test "no line makes the parser panic" (start: Bool, rest: List<u8>) {
  _ = parse(concat([if start { "ADD 7 1998-06-12 " } else { "" }, rest])) catch _ { return }
}
