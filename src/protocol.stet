// Turns a line into a request, and a reply into a line. README.md describes the protocol.
import time
import server/state_machine
import ./directory { Members, Refusal }
import ./engine { Answer, Command, Finding, Query }
import ./profile { Id, is_invisible, Name, NewName, Profile }

pub type Request = state_machine.Call<Command, Query>
pub type Reply = state_machine.Reply<Answer, Refusal, Finding>

// The first word of each request. One that isn't a change is a query.
table Verb | word: Str | is_change: Bool {
  add      | "ADD"     | true
  correct  | "CORRECT" | true
  merge    | "MERGE"   | true
  apart    | "APART"   | true
  release  | "RELEASE" | true
  look_up  | "LOOKUP"  | false
  record   | "RECORD"  | false
  preview  | "PREVIEW" | false
  members  | "MEMBERS" | false
}

// The client gets "ERR" and the case's name.
pub type BadLine = bad_command | bad_arguments | bad_id | bad_date | bad_name

// The last reply on a connection that ends with no whole line to answer.
pub table Goodbye | line: Str {
  too_long        | "ERR too_long\n"
  unfinished      | "ERR unfinished\n"
  unavailable     | "ERR unavailable\n"
}

pub fn parse(line: [u8]) -> Request {
  claim never panics
  claim if succeeds { spells(line.words_n(4), result) }
  claim if succeeds { is_change(line) == (result is :execute(_)) }
  claim if line.words_n(4) is ["LOOKUP" | "RECORD" | "MEMBERS", id] and is_id_word(id) { succeeds }
  claim if line.words_n(4) is ["MERGE" | "APART" | "RELEASE" | "PREVIEW" | "MEMBERS", a, b]
      and is_id_word(a)
      and is_id_word(b) {
    succeeds
  }

  claim if line.words_n(4) is ["ADD" | "CORRECT", id, date, name]
      and name.trim().utf8() is some(text) {
    succeeds
      == (is_id_word(id)
        and time.parsed_date(date) is not none
        and Name.of(text) is not none
        and not is_invisible(text))
  }

  words = line.words_n(4)
  verb = verb_of(words.first()) else fail BadLine.bad_command
  match (verb, words[1..]) {
    (:add, [id, date, name]) => :execute(:add(parse_profile(id, date, name)))
    (:correct, [id, date, name]) => :execute(:correct(parse_profile(id, date, name)))
    (:merge, [a, b]) => :execute(:merge(parse_id(a), parse_id(b)))
    (:apart, [a, b]) => :execute(:apart(parse_id(a), parse_id(b)))
    (:release, [a, b]) => :execute(:release(parse_id(a), parse_id(b)))
    (:look_up, [id]) => :look_up(:look_up(parse_id(id)))
    (:record, [id]) => :look_up(:record(parse_id(id)))
    (:preview, [a, b]) => :look_up(:preview(parse_id(a), parse_id(b)))
    (:members, [id]) => :look_up(:members(parse_id(id), none))
    (:members, [id, after]) => :look_up(:members(parse_id(id), parse_id(after)))
    else => fail BadLine.bad_arguments
  }
}

// Whether the line's command is a change, even if the rest of it is malformed.
pub fn is_change(line: [u8]) -> Bool {
  verb_of(line.words().first()) is some(verb) and verb.is_change
}

fn verb_of(first_word: [u8]?) -> Verb? {
  word = try first_word
  Verb.all.first_where(verb => verb.word == word)
}

// Whether the request is the one that these words ask for.
spec fn spells(words: [[u8]], request: Request) -> Bool {
  match request {
    :execute(:add(profile)) => spells_profile(words, "ADD", profile)
    :execute(:correct(profile)) => spells_profile(words, "CORRECT", profile)
    :execute(:merge(a, b)) => words is ["MERGE", x, y] and x == a.bytes and y == b.bytes
    :execute(:apart(a, b)) => words is ["APART", x, y] and x == a.bytes and y == b.bytes
    :execute(:release(a, b)) => words is ["RELEASE", x, y] and x == a.bytes and y == b.bytes
    :look_up(:look_up(id)) => words is ["LOOKUP", word] and word == id.bytes
    :look_up(:record(id)) => words is ["RECORD", word] and word == id.bytes
    :look_up(:preview(a, b)) => words is ["PREVIEW", x, y] and x == a.bytes and y == b.bytes
    :look_up(:members(id, none)) => words is ["MEMBERS", word] and word == id.bytes
    :look_up(:members(a, some(b))) => words is ["MEMBERS", x, y] and x == a.bytes and y == b.bytes
  }
}

spec fn spells_profile(words: [[u8]], command: [u8], profile: Profile) -> Bool {
  words is [first, id, date, name]
    and first == command
    and id == profile.id.bytes
    and date == time.date_text(profile.recorded)
    and name.trim() == profile.name.bytes
}

// An identifier, as README.md describes it.
spec fn is_id_word(word: [u8]) -> Bool {
  1 <= word.size <= 64 and every byte in word { 0x21 <= byte <= 0x7e }
}

fn parse_profile(id: [u8], date: [u8], name: [u8]) -> Profile {
  Profile {
    id: parse_id(id),
    recorded: time.Date.parse(date) else fail BadLine.bad_date,
    name: parse_name(name.trim()),
  }
}

fn parse_id(word: [u8]) -> Id {
  claim succeeds == is_id_word(word)

  text = word.utf8() else fail BadLine.bad_id
  Id.of(text) else fail BadLine.bad_id
}

fn parse_name(words: [u8]) -> NewName {
  text = words.utf8() else fail BadLine.bad_name
  NewName.of(text) else fail BadLine.bad_name
}

pub fn format_reply(reply: Reply) -> Text {
  // A second line would be taken for the reply to the client's next request.
  claim not result.has('\n')
  claim if reply is :answered(:merged(merge)) { result == "OK " + merge.survivor }
  claim if reply is :looked_up(:profile(found)) {
    result.bytes == "OK " + found.id + " " + time.date_text(found.recorded) + " " + found.name
  }

  claim if reply is :looked_up(:preview(preview)) {
    result == "OK {preview.survivor} {preview.absorbed_count}"
  }

  claim if reply is :refused(:kept_apart(mark)) | :looked_up(:refused(:kept_apart(mark))) {
    result == "ERR kept_apart " + mark.near + " " + mark.far
  }

  // A client stops trying once it's told "OK", and takes "unavailable" to mean that nothing
  // changed.
  claim result.starts_with("OK")
    == (reply is :answered(_) | :looked_up(:profile(_) | :preview(_) | :members(_)))
  claim if result == "ERR unavailable" { reply is :failed(failure) and failure.had_no_effect() }

  proof if reply is :looked_up(:profile(found)) { name_is_one_line(found.name) }
  match reply {
    :answered(:added | :marked(_) | :released(_) | :corrected(_)) => "OK"
    :answered(:merged(merge)) => "OK {merge.survivor}"
    :looked_up(:profile(profile)) => "OK {profile.id} {profile.recorded} {profile.name}"
    :looked_up(:preview(preview)) => "OK {preview.survivor} {preview.absorbed_count}"
    :looked_up(:members(members)) => format_members(members)
    :refused(reason) | :looked_up(:refused(reason)) => format_refusal(reason)
    :failed(failure) => if failure.had_no_effect() { "ERR unavailable" } else { "ERR unconfirmed" }
  }
}

fn format_members(members: Members) -> Text {
  var line = "OK {members.size}"
  for id in members.page { line.add(" {id}") }
  line
}

fn format_refusal(reason: Refusal) -> Text {
  match reason {
    :id_taken => "ERR id_taken"
    :unknown_id => "ERR unknown_id"
    :same_person => "ERR same_person"
    :kept_apart(mark) => "ERR kept_apart {mark.near} {mark.far}"
  }
}

pub fn format_bad_line(reason: BadLine) -> Text { "ERR {reason.name}" }

proof fn name_is_one_line(name: Name) {
  claim not name.has('\n')

  has_no_line_feed_byte(name)
}

// In UTF-8, a line feed's byte is never part of another character.
proof fn has_no_line_feed_byte(text: Str) {
  require every char in text.chars { char != '\n' }

  claim not text.has('\n')

  if text.bytes.find('\n') is some(at) {
    utf8_chars_cut(text, at)
    prove utf8_chars(text.bytes[at..])[0] == 10
    prove utf8_chars(text).has(10)
    prove every point in utf8_chars(text) { point != 10 }
  }
}
