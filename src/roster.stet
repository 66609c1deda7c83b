// Lists a group's identifiers in order, a page at a time. Members are positions in `profiles`.
import sorted
import ./profile { Id, is_below, Profile }

const page_size = 15

// Returns the lowest identifiers that are above `after`, lowest first.
pub fn page(members: [Size], profiles: [Profile], after: Id?) -> List<Id> {
  candidates = members.filter(member => is_above(profiles[member].id, after))
  lowest =
    sorted.smallest(candidates, page_size, (a, b) => is_below(profiles[a].id, profiles[b].id))
  lowest.map(member => profiles[member].id)
}

fn is_above(id: Id, after: Id?) -> Bool {
  if after is some(bound) { is_below(bound, id) } else { true }
}
