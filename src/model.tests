// A slow, plain version of the service, written from the spec. It calls none of the real code, and
// gives its answers as the protocol's lines.

// There are few identifiers and years, so that steps overlap and dates tie. The identifiers have
// one digit or two.
pub type Number = Int where 7 <= it <= 12
pub type Year = Int where 1990 <= it <= 1992

// A profile is added with the plain spelling.
pub type Spelling = plain | titled

fn name_of(id: Number, spelling: Spelling) -> Text {
  if spelling is :titled { "Dr Person {id}" } else { "Person {id}" }
}

pub type Step =
  | add(Number, Year)
  | correct(Number, Year, Spelling)
  | merge(Number, Number)
  | apart(Number, Number)
  | release(Number, Number)
  | look_up(Number)
  | record(Number)
  | preview(Number, Number)
  | members(Number, Number?)

pub fn Step.line(self) -> Text {
  match self {
    :add(id, year) => "ADD {id} {year}-06-01 Person {id}"
    :correct(id, year, spelling) => "CORRECT {id} {year}-06-01 {name_of(id, spelling)}"
    :merge(a, b) => "MERGE {a} {b}"
    :apart(a, b) => "APART {a} {b}"
    :release(a, b) => "RELEASE {a} {b}"
    :look_up(id) => "LOOKUP {id}"
    :record(id) => "RECORD {id}"
    :preview(a, b) => "PREVIEW {a} {b}"
    :members(id, none) => "MEMBERS {id}"
    :members(id, some(after)) => "MEMBERS {id} {after}"
  }
}

// A sorted list of (year, identifier, name), so the survivor comes first.
type Group = List<(Year, Number, Text)>

// `marks` has each pair in both orders.
pub type Model { groups: List<Group> = [], marks: List<(Number, Number)> = [] }

pub fn Model.new() -> Model { Model {} }

fn Model.group_of(self, id: Number) -> Group? {
  @groups.first_where(group => group.any(record => record.1 == id))
}

// Returns the reply to a merge of two groups, if a mark is in the way.
fn Model.refusal(self, first: Group, second: Group) -> Text? {
  (x, y) = try @marks.filter(((x, y)) => @group_of(x) == first and @group_of(y) == second).min()
  "ERR kept_apart {x} {y}"
}

pub fn Model.reply_to(edit self, step: Step) -> Text {
  match step {
    :add(id, year) => {
      if @group_of(id) is some(group) {
        return if group.has((year, id, name_of(id, :plain))) { "OK" } else { "ERR id_taken" }
      }

      @groups.push([(year, id, name_of(id, :plain))])
      "OK"
    }
    :correct(id, year, spelling) => {
      group = @group_of(id) else return "ERR unknown_id"
      others = group.filter(record => record.1 != id)
      @groups.retain(each => each != group)
      @groups.push((others + [(year, id, name_of(id, spelling))]).sorted())
      "OK"
    }
    :merge(a, b) => {
      first = @group_of(a) else return "ERR unknown_id"
      second = @group_of(b) else return "ERR unknown_id"
      if @refusal(first, second) is some(reply) { return reply }
      joined = Set.of(first + second).keys().sorted()
      @groups.retain(group => group != first and group != second)
      @groups.push(joined)
      "OK {joined[0].1}"
    }
    :apart(a, b) => {
      if @group_of(a) is none or @group_of(b) is none { return "ERR unknown_id" }
      if @group_of(a) == @group_of(b) { return "ERR same_person" }
      @marks = Set.of(@marks + [(a, b), (b, a)]).keys().sorted()
      "OK"
    }
    :release(a, b) => {
      if @group_of(a) is none or @group_of(b) is none { return "ERR unknown_id" }
      @marks.retain(mark => mark != (a, b) and mark != (b, a))
      "OK"
    }
    :look_up(id) => {
      group = @group_of(id) else return "ERR unknown_id"
      (year, survivor, name) = group[0]
      "OK {survivor} {year}-06-01 {name}"
    }
    :record(id) => {
      group = @group_of(id) else return "ERR unknown_id"
      (year, _, name) = group.first_where(each => each.1 == id) else panic("it's in its own group")
      "OK {id} {year}-06-01 {name}"
    }
    :preview(a, b) => {
      var merged = copy self
      reply = merged.reply_to(:merge(a, b))
      if reply.starts_with("ERR") { return reply }
      absorbed = @groups.filter(group => not merged.groups.any(each => each[0] == group[0]))
      "{reply} {absorbed.sum(group => group.size)}"
    }
    :members(id, after) => {
      group = @group_of(id) else return "ERR unknown_id"
      listed = group.map(record => record.1).filter(member => member > (after else 0)).sorted()
      "OK {group.size}{listed.first_items(15).map(member => " {member}").join("")}"
    }
  }
}

// The line that the step would add to the log, if it were taken now. The absorbed identifiers after
// the first may come in any order, so they're sorted as text.
pub fn Model.log_line(self, step: Step) -> Text? {
  if step is :apart(a, b) and (try @group_of(a)) != (try @group_of(b)) and not @marks.has((a, b)) {
    return "info: kept apart a=\"{a}\" b=\"{b}\""
  }

  if step is :release(a, b) and @marks.has((a, b)) { return "info: released a=\"{a}\" b=\"{b}\"" }

  if step is :correct(id, year, spelling) {
    was = try (try @group_of(id)).first_where(record => record.1 == id)
    if was == (year, id, name_of(id, spelling)) { return none }
    line = "info: corrected id=\"{id}\" old_date=\"{was.0}-06-01\" new_date=\"{year}-06-01\""

    var corrected = copy self
    _ = corrected.reply_to(step)
    (former, survivor) = ((try @group_of(id))[0].1, (try corrected.group_of(id))[0].1)
    if survivor == former { return line }
    return "{line} survivor=\"{survivor}\" former_survivor=\"{former}\""
  }

  :merge(a, b) = step else return none
  groups = [try @group_of(a), try @group_of(b)].sorted()
  if @refusal(groups[0], groups[1]) is not none { return none }
  survivor = groups[0][0].1
  if groups[0] == groups[1] {
    return "info: already merged survivor=\"{survivor}\" absorbed=\"\" absorbed_count=0"
  }

  ids = groups[1].map(record => "{record.1}")
  listed = (ids[..1] + ids[1..].sorted()).join(" ")
  "info: merged survivor=\"{survivor}\" absorbed=\"{listed}\" absorbed_count={ids.size}"
}
