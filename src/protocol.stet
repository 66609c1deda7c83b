// Turns a line into a request, and a reply into a line. README.md describes the protocol.
import time
import server/state_machine
import ./directory { Refusal }
import ./engine { Answer, Command }
import ./profile { Id, Name, Profile }

pub type Request = state_machine.Call<Command, Id>
pub type Reply = state_machine.Reply<Answer, Refusal, Profile?>

// The client gets "ERR" and the case's name.
pub type BadLine = bad_command | bad_arguments | bad_id | bad_date | bad_name

pub fn parse(line: [u8]) -> Request {
  match line.words_n(4) {
    ["ADD", id, date, name] => :execute(:add(parse_profile(id, date, name)))
    ["MERGE", a, b] => :execute(:merge(parse_id(a), parse_id(b)))
    ["LOOKUP", id] => :look_up(parse_id(id))
    ["ADD" | "MERGE" | "LOOKUP", ..] => fail BadLine.bad_arguments
    else => fail BadLine.bad_command
  }
}

fn parse_profile(id: [u8], date: [u8], name: [u8]) -> Profile {
  Profile {
    id: parse_id(id),
    recorded: time.Date.parse(date) else fail BadLine.bad_date,
    name: parse_name(name.trim()),
  }
}

fn parse_id(word: [u8]) -> Id {
  text = word.utf8() else fail BadLine.bad_id
  Id.of(text) else fail BadLine.bad_id
}

fn parse_name(words: [u8]) -> Name {
  text = words.utf8() else fail BadLine.bad_name
  Name.of(text) else fail BadLine.bad_name
}

pub fn format_reply(reply: Reply) -> Text {
  match reply {
    :answered(:added) => "OK"
    :answered(:merged(merge)) => "OK {merge.survivor}"
    :looked_up(some(profile)) => "OK {profile.id} {profile.recorded} {profile.name}"
    :looked_up(none) => "ERR unknown_id"
    :refused(reason) => "ERR {reason.name}"
    :failed(failure) => if failure.had_no_effect() { "ERR unavailable" } else { "ERR unconfirmed" }
  }
}

pub fn format_bad_line(reason: BadLine) -> Text { "ERR {reason.name}" }
