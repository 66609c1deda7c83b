// A slow, plain version of the service, written from the spec. It calls none of the real code, and
// gives its answers as the protocol's lines.

// There are few identifiers and years, so that steps overlap and dates tie. The identifiers have
// one digit or two.
pub type Number = Int where 7 <= it <= 12
pub type Year = Int where 1990 <= it <= 1992

pub type Step = add(Number, Year) | merge(Number, Number) | look_up(Number) | record(Number)

pub fn Step.line(self) -> Text {
  match self {
    :add(id, year) => "ADD {id} {year}-06-01 Person {id}"
    :merge(a, b) => "MERGE {a} {b}"
    :look_up(id) => "LOOKUP {id}"
    :record(id) => "RECORD {id}"
  }
}

// Each group is a sorted list of (year, identifier), so its survivor comes first.
pub type Model { groups: List<List<(Year, Number)>> = [] }

pub fn Model.new() -> Model { Model {} }

fn Model.group_of(self, id: Number) -> List<(Year, Number)>? {
  @groups.first_where(group => group.any(record => record.1 == id))
}

pub fn Model.reply_to(edit self, step: Step) -> Text {
  match step {
    :add(id, year) => {
      if @group_of(id) is some(group) {
        return if group.has((year, id)) { "OK" } else { "ERR id_taken" }
      }

      @groups.push([(year, id)])
      "OK"
    }
    :merge(a, b) => {
      first = @group_of(a) else return "ERR unknown_id"
      second = @group_of(b) else return "ERR unknown_id"
      joined = Set.of(first + second).keys().sorted()
      @groups.retain(group => group != first and group != second)
      @groups.push(joined)
      "OK {joined[0].1}"
    }
    :look_up(id) => {
      group = @group_of(id) else return "ERR unknown_id"
      (year, survivor) = group[0]
      "OK {survivor} {year}-06-01 Person {survivor}"
    }
    :record(id) => {
      group = @group_of(id) else return "ERR unknown_id"
      (year, _) = group.first_where(record => record.1 == id) else panic("it's in its own group")
      "OK {id} {year}-06-01 Person {id}"
    }
  }
}

// The line that the step would add to the log, if it were taken now. The absorbed identifiers after
// the first may come in any order, so they're sorted as text.
pub fn Model.log_line(self, step: Step) -> Text? {
  :merge(a, b) = step else return none
  groups = [try @group_of(a), try @group_of(b)].sorted()
  survivor = groups[0][0].1
  if groups[0] == groups[1] {
    return "info: already merged survivor=\"{survivor}\" absorbed=\"\" absorbed_count=0"
  }

  ids = groups[1].map(record => "{record.1}")
  listed = (ids[..1] + ids[1..].sorted()).join(" ")
  "info: merged survivor=\"{survivor}\" absorbed=\"{listed}\" absorbed_count={ids.size}"
}
