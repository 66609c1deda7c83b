import codec

fn added_name(line: [u8]) -> Text? {
  :execute(:add(profile)) = parse(line) else return none
  profile.name
}

expect parse(" LOOKUP\tann@example.org ") == :look_up(:look_up("ann@example.org"))
expect parse("RECORD E-7") == :look_up(:record("E-7"))
expect added_name("ADD  7  1998-06-12  Ann  van Lee ") == "Ann  van Lee"

expect parse("") fails :bad_command
expect parse("lookup 7") fails :bad_command
expect parse("LOOKUP 7 8") fails :bad_arguments
expect parse(each("RECORD", "RECORD 7 8")) fails :bad_arguments
expect parse("MERGE 7") fails :bad_arguments
expect parse("MERGE 7 8 9") fails :bad_arguments
expect parse(each("APART", "APART é", "APART 7 8 9")) fails :bad_arguments
expect parse(each("RELEASE", "RELEASE é", "RELEASE 7 8 9")) fails :bad_arguments
expect parse(each("PREVIEW", "PREVIEW é", "PREVIEW 7 8 9")) fails :bad_arguments
expect parse(each("MEMBERS", "MEMBERS 7 8 9")) fails :bad_arguments
expect parse("ADD 7 1998-06-12 ") fails :bad_arguments
expect parse("LOOKUP é") fails :bad_id
expect parse("ADD 7 1998-02-29 Ann") fails :bad_date
expect parse("ADD 7 1998-06-12 Ann\rOK") fails :bad_name
expect parse(concat(["ADD 7 1998-06-12 Zo", [0xeb]])) fails :bad_name

test "an identifier may have 64 bytes, and a name 512" {
  expect added_name("ADD {"7".repeat(64)} 1998-06-12 {"n".repeat(512)}") == "n".repeat(512)
  expect parse("LOOKUP {"7".repeat(65)}") fails :bad_id
  expect parse("ADD 7 1998-06-12 {"n".repeat(513)}") fails :bad_name
}

// Returns why the line is refused, or none if it's a request.
fn refusal(line: [u8]) -> BadLine? {
  _ = parse(line) catch reason { return reason }
  none
}

test "a correction is read and checked like an addition" {
  rest = "{each("", "7", "é")} {each("", "1998-06-12", "1998-02-30")} "
    + each("", " Ann  Lee ", "Ann\rOK", "\u{200f}", "n".repeat(512), "n".repeat(513))
  expect refusal("CORRECT {rest}") == refusal("ADD {rest}")
  if refusal("ADD {rest}") is none and parse("ADD {rest}") is :execute(:add(profile)) {
    expect parse("CORRECT {rest}") == :execute(:correct(profile))
  }
}

const separators: [u8] = " \t\r\x0c"

test "an identifier holds the bytes from 0x21 to 0x7e, in any place and any command" {
  (start, end) = each(
    ("ADD ", " 1998-06-12 A"),
    ("CORRECT ", " 1998-06-12 A"),
    ("MERGE ", " 7"),
    ("MERGE 7 ", ""),
    ("APART ", " 7"),
    ("APART 7 ", ""),
    ("RELEASE ", " 7"),
    ("RELEASE 7 ", ""),
    ("LOOKUP ", ""),
    ("RECORD ", ""),
    ("PREVIEW ", " 7"),
    ("PREVIEW 7 ", ""),
    ("MEMBERS ", ""),
    ("MEMBERS ", " 7"),
    ("MEMBERS 7 ", ""),
  )
  (left, right) = each(("", ""), ("a", ""), ("", "b"), ("a", "b"))
  for n in 0..=255 {
    byte = u8(n)
    if byte == '\n' or separators.has(byte) { continue }
    expected: BadLine? = if 0x21 <= byte <= 0x7e { none } else { :bad_id }
    expect refusal(concat([start, left, [byte], right, end])) == expected
  }
}

test "a separator ends an identifier, and is trimmed from a name" {
  for byte in separators {
    expect parse(concat([[byte], "MERGE", [byte], "a", [byte], "B", [byte]]))
      == :execute(:merge("a", "B"))
    expect added_name(concat(["ADD 7 1998-06-12 ", [byte], "Ann", [byte]])) == "Ann"
  }
}

type Kind = barred | hint | space | invisible | other

// What README.md says about each code point in a name.
table kind_of(point: Int) -> Kind {
  0..=0x1f or 0x7f..=0x9f                     => :barred
  0x2028 or 0x2029                            => :barred
  0x202a..=0x202e or 0x2066..=0x2069          => :barred
  0x10fe80..=0x10feff                         => :barred
  0x61c or 0x200e or 0x200f                   => :hint
  0x20 or 0xa0 or 0x1680 or 0x2000..=0x200a or 0x202f or 0x205f or 0x3000 => :space
  0xad or 0x200b..=0x200d or 0x2060 or 0xfeff => :invisible
  else                                        => :other
}

fn check_name(name: Str, is_allowed: Bool) {
  if is_allowed {
    expect added_name("ADD 7 1998-06-12 {name}") == name
  } else {
    expect parse("ADD 7 1998-06-12 {name}") fails :bad_name
  }
}

test "a name keeps every character of Unicode but the barred ones" {
  for point in 0..=0x10ffff {
    char = Char.of(u32(point)) else continue
    check_name("A{char}B", kind_of(point) is not :barred)
  }
}

test "a name with direction hints needs a character that isn't a hint, a space or invisible" {
  for point in 0..=0x10ffff {
    char = Char.of(u32(point)) else continue
    check_name("\u{200e}{char}\u{61c}\u{200f}", kind_of(point) is :other)
  }
}

test "any one character is a name, unless it's barred, a hint, a space or invisible" {
  for point in 0x21..=0x10ffff {
    char = Char.of(u32(point)) else continue
    check_name("{char}", kind_of(point) is :other)
  }
}

// Earlier builds accepted these, and their data has to go on loading.
test "a saved name may be invisible, unless it has direction hints and nothing else but spaces" {
  for point in 0x21..=0x10ffff {
    char = Char.of(u32(point)) else continue
    expect (Name.of("{char}") is not none) == (kind_of(point) is :space | :invisible | :other)
    expect (Name.of("\u{200e}{char}\u{61c}\u{200f}") is not none)
      == (kind_of(point) is :invisible | :other)
  }
}

const blanks: List<Char> = List
  .filled_by(0x10000, point => point)
  .filter(point => kind_of(point) is :hint | :space | :invisible)
  .filter_map(point => Char.of(u32(point)))

test "no mixture of blank characters is a name, but one letter anywhere makes it one" (
  first: u8,
  rest: [u8; 5],
  size: u8,
  letter_at: u8,
) {
  command = each("ADD", "CORRECT")
  var chars = ([first] + rest[..size % 6]).map(n => "{blanks[n % blanks.size]}")
  if chars.all(char => char == " ") { return }  // That's no name at all.
  expect parse("{command} 7 1998-06-12 {chars.join("")}") fails :bad_name

  chars.insert(letter_at % (chars.size + 1), "A")
  name = chars.join("")
  expect parse("{command} 7 1998-06-12 {name}") is :execute(:add(profile) | :correct(profile))
    and profile.name == name.trim()
}

test "a name's size is counted in bytes" {
  expect added_name("ADD 7 1998-06-12 {"é".repeat(256)}") == "é".repeat(256)
  expect parse("ADD 7 1998-06-12 {"é".repeat(256)}n") fails :bad_name
}

test "a name that isn't UTF-8 is refused" {
  malformed = each(
    "80",        // a continuation with no start
    "e282",      // a character that's cut off
    "c08a",      // a line feed in two bytes
    "e0808a",    // and in three
    "eda080",    // a surrogate
    "f4908080",  // a code point past the last
    "ff",
  )
  bytes = codec.from_hex(malformed) else panic("not hex")
  expect parse(concat(["ADD 7 1998-06-12 A", bytes, each("", "B")])) fails :bad_name
}

test "no line makes the parser panic" (start: Bool, rest: List<u8>) {
  _ = parse(concat([if start { "ADD 7 1998-06-12 " } else { "" }, rest])) catch _ { return }
}
