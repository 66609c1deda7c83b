import random
import time
import ./union_find { UnionFind }

const count = 80

// The identifiers are the even numbers, so an odd `after` was never added.
fn profile_of(number: Int) -> Profile {
  Profile { id: "{number}", recorded: time.Date { year: 1998, month: 6, day: 12 }, name: "Ann" }
}

// The runs are short here, so that groups have many, some longer than a page and some shorter.
test "a page agrees with a sort of the whole group, after any merges" (seed: u64) {
  var rng = random.new(seed), numbers = List.filled_by(count, n => 2 * n), groups = UnionFind.new()
  rng.shuffle(edit numbers)
  profiles = numbers.map(profile_of)
  for _ in 0..count { groups.add() }

  var rosters = Rosters { run_size: 1 + rng.below(20) }
  for _ in 0..2 * count {
    (a, b) = (rng.below(count), rng.below(count))
    if groups.union(a, b) is some(union) { rosters.join(union, groups.members(a), profiles) }

    (root, members) = (groups.find(a), groups.members(a))
    all = members.map(member => numbers[member]).sorted()
    after = rng.below(2 * count)
    expect rosters.page(root, members, profiles, none) == all.first_items(15).map(n => "{n}")
    expect rosters.page(root, members, profiles, some("{after}"))
      == all.filter(n => n > after).first_items(15).map(n => "{n}")
  }

  expect rosters.runs.all((root, _) => groups.find(root) == root)
}
