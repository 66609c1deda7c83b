// Keeps the directory in memory and on disk. One task runs the calls one at a time, and a caller
// gets its answer only once all that the answer depends on is saved.
import bytes { Bytes }
import error
import server/state_machine
import ./directory { Correction, Directory, is_pair, Members, Merge, Preview, Refusal }
import ./mark { Mark }
import ./profile { choose_survivor, Id, Profile }

pub type Command = add(Profile) | merge(Id, Id) | apart(Id, Id) | release(Id, Id) | correct(Profile)

pub type Answer =
  | added
  | merged(Merge)
  | marked(is_new: Bool)
  | released(was_marked: Bool)
  | corrected(Correction?)  // This is none if nothing changed.

Command is Bytes

pub type Query = look_up(Id) | record(Id) | preview(Id, Id) | members(id: Id, after: Id?)
pub type Finding = profile(Profile) | preview(Preview) | members(Members) | refused(Refusal)

pub shared port Engine = state_machine.Machine<Directory, Command, Query, Answer, Refusal, Finding>

// Loads what's saved in `folder`, and answers calls to Engine for as long as `serve` runs.
pub fn run(folder: Path, serve: concurrent fn() fails error.Error) {
  state_machine.run(
    Engine,
    folder,
    Directory.new,
    config: state_machine.Config<Command> { may_grow: may_grow },
    execute: execute,
    look_up: look_up,
    serve: serve,
  )
}

// This has commands refused from 70% of the memory limit. The default of 78% leaves too little for
// the connections that are looking people up.
fn may_grow(_command: Command) -> Bool { true }

// Every change that a client asks for comes through here, and so does each one that a restart
// replays. A panic here would end the server, and then end it again at each start.
fn execute(edit directory: Directory, command: Command) -> Answer {
  spec before = old directory

  claim never panics

  // These hold for any command, including one that's added later.
  claim if fails { identical(directory, before) }

  // A profile stays as it is until that very profile is corrected.
  claim every id: Id {
    before.record(id) is none
      or directory.record(id) == match command {
        :correct(profile) if profile.id == id => some(profile)
        else => before.record(id)
      }
  }

  claim every a: Id, b: Id {
    if before.are_merged(a, b) { directory.are_merged(a, b) }
  }

  // Only APART of its pair makes a mark, and only RELEASE of that pair ends it.
  claim every x: Id, y: Id {
    directory.is_marked(x, y) == match command {
      :apart(a, b) if is_pair(x, y, a, b) => succeeds
      :release(a, b) if is_pair(x, y, a, b) => false
      else => before.is_marked(x, y)
    }
  }

  claim if command is :add(profile) {
    match before.record(profile.id) {
      none => succeeds and result is :added and is_addition(profile, before, directory)
      some(earlier) if earlier == profile => {
        succeeds and result is :added and identical(directory, before)
      }
      some(_) => fails :id_taken
    }
  }

  claim if command is :merge(a, b) {
    if before.look_up(a) is some(x) and before.look_up(b) is some(y) {
      if every mark: Mark { not before.stands_between(mark, a, b) } {
        succeeds
          and is_merge(x, y, before, directory)
          and (x != y or identical(directory, before))
          and result is :merged(merge)
          and merge.survivor == choose_survivor(x, y).id
          and merge.accounts_for(before, directory)
      } else {
        fails :kept_apart(mark) and before.is_lowest_between(mark, a, b)
      }
    } else {
      fails :unknown_id
    }
  }

  // A preview tells the truth.
  claim if command is :merge(a, b) {
    match look_up(before, :preview(a, b)) {
      :preview(preview) => {
        succeeds
          and result is :merged(merge)
          and merge.survivor == preview.survivor
          and merge.absorbed_count == preview.absorbed_count
      }
      :refused(foreseen) => fails reason and reason == foreseen
      else => false
    }
  }

  claim if command is :apart(a, b) {
    if before.look_up(a) is none or before.look_up(b) is none {
      fails :unknown_id
    } else if before.are_merged(a, b) {
      fails :same_person
    } else {
      succeeds
        and result == :marked(not before.is_marked(a, b))
        and has_same_people(before, directory)
    }
  }

  claim if command is :release(a, b) {
    if before.look_up(a) is none or before.look_up(b) is none {
      fails :unknown_id
    } else {
      succeeds
        and result == :released(before.is_marked(a, b))
        and has_same_people(before, directory)
    }
  }

  claim if command is :correct(profile) {
    match before.record(profile.id) {
      none => fails :unknown_id
      some(earlier) if earlier == profile => {
        succeeds and result is :corrected(none) and identical(directory, before)
      }
      some(earlier) => {
        succeeds
          and result is :corrected(some(correction))
          and correction.old_date == earlier.recorded
          and correction.names_survivors(profile.id, before, directory)
          and is_correction(profile, before, directory)
      }
    }
  }

  // Mending just a name never gives anyone another survivor.
  claim if command is :correct(profile)
      and before.record(profile.id)?.recorded == profile.recorded {
    every id: Id { directory.look_up(id)?.id == before.look_up(id)?.id }
  }

  match command {
    :add(profile) => {
      directory.add(profile)
      :added
    }
    :merge(a, b) => :merged(directory.merge(a, b))
    :apart(a, b) => :marked(directory.keep_apart(a, b))
    :release(a, b) => :released(directory.release(a, b))
    :correct(profile) => :corrected(directory.correct(profile))
  }
}

// The profile is now a group of its own, and nobody else is affected.
spec fn is_addition(profile: Profile, before: Directory, after: Directory) -> Bool {
  every id: Id {
    if id == profile.id {
      after.record(id) == profile and after.look_up(id) == profile
    } else {
      after.record(id) == before.record(id) and after.look_up(id) == before.look_up(id)
    }
  }
}

// Everyone whose survivor was x or y now has the one that's chosen, and nobody else is affected.
spec fn is_merge(x: Profile, y: Profile, before: Directory, after: Directory) -> Bool {
  every id: Id {
    was = before.look_up(id)
    after.record(id) == before.record(id)
      and after.look_up(id) == if was == x or was == y { some(choose_survivor(x, y)) } else { was }
  }
}

// Just this record is replaced, nobody is joined or separated, and no other group is affected.
spec fn is_correction(profile: Profile, before: Directory, after: Directory) -> Bool {
  after.has_groups_of(before) and every id: Id {
    after.record(id) == (if id == profile.id { some(profile) } else { before.record(id) })
      and (before.are_merged(id, profile.id) or after.look_up(id) == before.look_up(id))
  }
}

spec fn has_same_people(before: Directory, after: Directory) -> Bool {
  every id: Id {
    after.record(id) == before.record(id) and after.look_up(id) == before.look_up(id)
  }
}

// Every request that changes nothing comes through here.
fn look_up(directory: Directory, query: Query) -> Finding {
  claim if query is :look_up(id) { shows(result, directory.look_up(id)) }
  claim if query is :record(id) { shows(result, directory.record(id)) }

  match query {
    :look_up(id) => :profile(directory.look_up(id) else return :refused(:unknown_id))
    :record(id) => :profile(directory.record(id) else return :refused(:unknown_id))
    :preview(a, b) => :preview(directory.preview(a, b) catch reason { return :refused(reason) })
    :members(id, after) =>
      :members(directory.members(id, after) catch reason { return :refused(reason) })
  }
}

spec fn shows(finding: Finding, expected: Profile?) -> Bool {
  if expected is some(profile) {
    finding == :profile(profile)
  } else {
    finding is :refused(:unknown_id)
  }
}
