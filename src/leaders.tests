import random
import time

const count = 4 * block_size + 100

fn profile_of(number: Int, day: Int) -> Profile {
  Profile { id: "{number}", recorded: time.Date.from_day_number(day), name: "Ann" }
}

// There are three groups of about a block's size, and many lone profiles. Few are early, so that
// the survivor changes often.
test "an election agrees with a search of the whole group, among merges" (seed: u64) {
  var rng = random.new(seed), leaders = Leaders.new(), groups = UnionFind.new()
  var days = List.filled_by(count, _ => rng.below(count))
  var profiles = List.filled_by(count, n => profile_of(n, days[n]))
  for _ in 0..count { groups.add() }
  for n in 3..count {
    group = rng.below(4)
    if group < 3 { _ = groups.union(group, n) }
  }

  var survivor = 0
  for _ in 0..60 {
    if rng.below(6) == 0 and groups.union(rng.below(count), rng.below(count)) is some(union) {
      leaders.join(union, profiles)
    }

    changed = if rng.below(2) == 0 { survivor } else { rng.below(count) }
    days[changed] = rng.below(if rng.below(2) == 0 { 3 } else { count })
    profiles[changed] = profile_of(changed, days[changed])
    survivor = leaders.elect(changed, groups, profiles)
    expect groups.members(changed).min_by(n => (days[n], n)) == survivor
  }

  expect leaders.boards.all((root, _) => groups.find(root) == root)
}
