// Lists a group's identifiers in order, a page at a time. A member is a position in `profiles`.
//
// Every client waits while a page is found, so a huge group mustn't be searched whole. Keeping each
// group in order would slow merges down. But a group's list of members only grows at its end, so
// each full run of `run_size` members is sorted once. Most groups never have one.
import sorted
import ./profile { Id, is_below, Profile, sort_key }
import ./union_find { Union }

const page_size = 15

type RunSize = Size where it > 0

pub type Rosters {
  run_size: RunSize = 4_096,
  runs: Map<Size, List<List<Size>>> = Map(),  // by the group's root
}

pub fn Rosters.new() -> Rosters { Rosters {} }

// Call this after a union, with the members of the group that was kept.
pub fn Rosters.join(edit self, union: Union, members: [Size], profiles: [Profile]) {
  proved require every member in members { member < profiles.size }

  @runs.swap_remove(union.emptied)
  if members.size < @run_size { return }

  edit runs = @runs.get_or_insert(union.kept, [])
  for number in runs.size..members.size / @run_size {
    run = members[number * @run_size..(number + 1) * @run_size]
    runs.push(run.sorted_by(member => sort_key(profiles[member].id)))
  }
}

// Returns the group's lowest identifiers that are above `after`, lowest first.
pub fn Rosters.page(
  self,
  root: Size,
  members: [Size],
  profiles: [Profile],
  after: Id?,
) -> List<Id> {
  var candidates = List<Size>(), unsorted = members
  if @runs.get(root) is some(runs) {
    unsorted = members[runs.size * @run_size..]
    for run in runs {
      start = run.partition_point(member => not is_above(profiles[member].id, after))
      candidates.extend(run[start..].first_items(page_size))
    }
  }

  candidates.extend(unsorted.filter(member => is_above(profiles[member].id, after)))
  sorted
    .smallest(candidates, page_size, (a, b) => is_below(profiles[a].id, profiles[b].id))
    .map(member => profiles[member].id)
}

fn is_above(id: Id, after: Id?) -> Bool {
  if after is some(bound) { is_below(bound, id) } else { true }
}
