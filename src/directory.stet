// All the profiles, and which of them have been merged or are kept apart. Nothing here waits or
// uses a port.
must only panic explicitly

part directory/replies, directory/rows
part proofs/terms, proofs/rules, proofs/counting, proofs/snapshots

import bytes { Bytes }
import time
import server/state_machine
import ./leaders { fit_after_join, Leaders }
import ./mark { Mark, Pair }
import ./marks { Marks }
import ./profile { choose_survivor, Id, Profile }
import ./roster { Rosters }
import ./union_find { UnionFind }

// The other fields refer to a profile by its position in `profiles`.
pub type Directory {
  profiles: List<Profile> = [],  // These are never removed, and their identifiers never change.
  positions: Map<Id, Size> = Map(),
  groups: UnionFind = UnionFind.new(),
  survivors: List<Size> = [],  // A group's survivor is at its root. The other entries are stale.
  marks: Marks = Marks.new(),
  rosters: Rosters = Rosters.new(),
  leaders: Leaders = Leaders.new(),
}
  claim @groups.size() == @profiles.size and @survivors.size == @profiles.size
  claim every id, position in @positions {
    position < @profiles.size and @profiles[position].id == id
  }
  claim every position, profile in @profiles { @positions.get(profile.id) == position }

  // Each group's survivor is one of its members, and would survive a merge with any other.
  claim every position, profile in @profiles {
    root = @groups.find(position)
    survivor = @survivors[root]
    survivor < @profiles.size
      and @groups.find(survivor) == root
      and choose_survivor(@profiles[survivor], profile) == @profiles[survivor]
  }

  claim @leaders.fit(@groups, @profiles, none)

  // Each mark is filed under the groups that its identifiers are in now.
  claim every from: Size, to: Size, mark: Mark {
    if @marks.has(from, to, mark) { @group_of(mark.near) == from and @group_of(mark.far) == to }
  }

  // No identifier is forgotten, and once two have the same survivor, they always do.
  claim every method {
    every a: Id, b: Id {
      if (old self).are_merged(a, b) { @are_merged(a, b) }
    }
  }

pub fn Directory.new() -> Directory { Directory {} }

// Returns the root of id's group.
fn Directory.group_of(self, id: Id) -> Size? { @groups.find(try @positions.get(id)) }

fn Directory.survivor_of(self, position: Size) -> Size {
  require position < @profiles.size

  @survivors[@groups.find(position)]
}

// ## Finding profiles

// Returns the profile that was added under this identifier, as corrected, even if it's absorbed.
pub fn Directory.record(self, id: Id) -> Profile? { @profiles[try @positions.get(id)] }

// Returns the profile that survives in id's group, or none if id was never added.
pub fn Directory.look_up(self, id: Id) -> Profile? {
  claim (result is none) == (@record(id) is none)

  @profiles[@survivor_of(try @positions.get(id))]
}

// Lists the lowest identifiers in id's group that are above `after`.
pub fn Directory.members(self, id: Id, after: Id?) -> Members {
  claim succeeds == (@look_up(id) is not none)
  claim if succeeds {
    result.size == @profiles.count(each => @are_merged(each.id, id))
  }

  root = @group_of(id) else fail Refusal.unknown_id
  members = @groups.members(root)
  proof count_by_positions(@profiles, members, each => @are_merged(each.id, id))
  Members { size: members.size, page: @rosters.page(root, members, @profiles, after) }
}

// ## Adding and correcting

// Adding the very same profile again changes nothing, so that an import can be repeated.
pub fn Directory.add(edit self, profile: Profile) {
  claim if (old self).record(profile.id) is some(earlier) {
    identical(self, old self) and succeeds == (earlier == profile)
  } else {
    succeeds and @record(profile.id) == profile and @look_up(profile.id) == profile
  }

  claim every id: Id {
    if id != profile.id {
      @record(id) == (old self).record(id) and @look_up(id) == (old self).look_up(id)
    }
  }

  claim @has_marks_of(old self)

  if @positions.get(profile.id) is some(position) {
    if @profiles[position] != profile { fail Refusal.id_taken }
    return
  }

  @positions[profile.id] = @profiles.size
  @survivors.push(@profiles.size)
  @groups.add()
  @profiles.push(profile)
}

// Replaces the date and name of the profile with this identifier, which may give its group another
// survivor. Returns none if nothing changed.
pub fn Directory.correct(edit self, profile: Profile) -> Correction? {
  claim match (old self).record(profile.id) {
    none => fails :unknown_id and identical(self, old self)
    some(earlier) if earlier == profile => succeeds and result is none and identical(self, old self)
    some(earlier) => {
      succeeds
        and result is some(correction)
        and correction.old_date == earlier.recorded
        and correction.names_survivors(profile.id, old self, self)
        and @record(profile.id) == profile
    }
  }

  claim every id: Id { id == profile.id or @record(id) == (old self).record(id) }
  claim @has_groups_of(old self) and @has_marks_of(old self)

  position = @positions.get(profile.id) else fail Refusal.unknown_id
  if @profiles[position] == profile { return none }

  old_date = @profiles[position].recorded
  former = @survivor_of(position)
  @profiles[position] = profile
  survivor = @leaders.elect(position, @groups, @profiles)
  @survivors[@groups.find(position)] = survivor
  if survivor == former { return Correction { old_date, succession: none } }

  succession = Succession {
    survivor: @profiles[survivor].id,
    former_survivor: @profiles[former].id,
  }

  Correction { old_date, succession }
}

// ## Merging

// Decides a merge, for both `preview` and `merge`. Returns the positions of the two groups'
// survivors, beginning with the one that wins.
fn Directory.plan_merge(self, a: Id, b: Id) -> (Size, Size) {
  claim if @look_up(a) is none or @look_up(b) is none {
    fails :unknown_id
  } else {
    succeeds or (fails :kept_apart(mark) and @is_lowest_between(mark, a, b))
  }

  claim if succeeds {
    every mark: Mark { not @stands_between(mark, a, b) }
  }

  claim if succeeds {
    (winner, loser) = result
    @can_absorb(winner, loser)
      and @look_up(a) is some(x)
      and @look_up(b) is some(y)
      and @profiles[winner] == choose_survivor(x, y)
      and ((@profiles[winner], @profiles[loser]) == (x, y)
        or (@profiles[winner], @profiles[loser]) == (y, x))
  }

  from = @group_of(a) else fail Refusal.unknown_id
  to = @group_of(b) else fail Refusal.unknown_id
  if @marks.lowest(from, to) is some(mark) { fail Refusal.kept_apart(mark) }

  (first, second) = (@survivors[from], @survivors[to])
  survivor = choose_survivor(@profiles[first], @profiles[second]).id
  if survivor == @profiles[first].id { (first, second) } else { (second, first) }
}

pub fn Directory.preview(self, a: Id, b: Id) -> Preview {
  (winner, loser) = @plan_merge(a, b)
  absorbed_count = if winner == loser { 0 } else { @groups.members(loser).size }
  Preview { survivor: @profiles[winner].id, absorbed_count }
}

// Joins the groups of a and b, unless a mark stands between them.
pub fn Directory.merge(edit self, a: Id, b: Id) -> Merge {
  claim if (old self).look_up(a) is none or (old self).look_up(b) is none {
    fails :unknown_id
  } else {
    succeeds or (fails :kept_apart(mark) and (old self).is_lowest_between(mark, a, b))
  }

  claim if succeeds {
    every mark: Mark { not (old self).stands_between(mark, a, b) }
  }

  claim @has_marks_of(old self)
  claim if fails or a == b or (old self).are_merged(a, b) { identical(self, old self) }
  claim every id: Id { @record(id) == (old self).record(id) }
  claim if succeeds { @look_up(a)?.id == result.survivor }
  claim if succeeds { result.accounts_for(old self, self) }

  // Everyone in the two groups gets the chosen survivor, and nobody else is affected.
  claim if succeeds and (old self).look_up(a) is some(x) and (old self).look_up(b) is some(y) {
    every id: Id {
      was = (old self).look_up(id)
      @look_up(id) == if was == x or was == y { some(choose_survivor(x, y)) } else { was }
    }
  }

  (winner, loser) = @plan_merge(a, b)
  survivor = @profiles[winner].id
  if winner == loser { return Merge { survivor, absorbed: [], absorbed_count: 0 } }

  absorbed = @list_group(loser)
  absorbed_count = @groups.members(loser).size
  @absorb(winner, loser)

  spec before = old self
  proof count_by_positions(
    before.profiles,
    before.groups.members(loser),
    each => is_absorbed(each.id, before, self),
  )
  Merge { survivor, absorbed, absorbed_count }
}

// Joins the groups of two survivors, so that the winner survives for both.
fn Directory.absorb(edit self, winner: Size, loser: Size) {
  proved require winner != loser, @can_absorb(winner, loser)
  claim identical(@profiles, old @profiles) and identical(@positions, old @positions)
  claim every position in 0..@profiles.size {
    was = (old self).survivor_of(position)
    @survivor_of(position) == if was == loser { winner } else { was }
  }

  claim @has_marks_of(old self)

  // The larger group keeps its root, whichever has the survivor. All that's filed by root follows.
  union = @groups.union(winner, loser) else panic("two survivors are in different groups")
  @survivors[union.kept] = winner
  @marks.join(union.kept, union.emptied)
  @rosters.join(union, @groups.members(union.kept), @profiles)
  @leaders.join(union, @profiles)

  proof fit_after_join(old @leaders, @leaders, old @groups, @groups, union, @profiles)
}

// Returns up to `max_listed` identifiers of a survivor's group, beginning with its own.
fn Directory.list_group(self, survivor: Size) -> List<Id> {
  require survivor < @profiles.size
  claim result.size == min(@groups.members(survivor).size, max_listed)
  claim result[0] == @profiles[survivor].id and result.all_distinct(id => id)
  claim every id in result { @look_up(id) == @look_up(@profiles[survivor].id) }

  var ids: List<Id> = [@profiles[survivor].id]
  members = @groups.members(survivor)
  for at, member in members {
    invariant ids.size == at + Int(not members[..at].has(survivor)) and 1 <= ids.size <= max_listed
    invariant ids[0] == @profiles[survivor].id and ids.all_distinct(id => id)
    invariant every id in ids {
      @positions.get(id) is some(position) and (position == survivor or members[..at].has(position))
    }

    if ids.size == max_listed { break }
    if member != survivor { ids.push(@profiles[member].id) }
  }

  ids
}

// ## Keeping people apart

// Marks a and b as different people, and returns whether that mark is new.
pub fn Directory.keep_apart(edit self, a: Id, b: Id) -> Bool {
  claim identical(self, Directory { ..old self, marks: @marks })
  claim if fails { identical(self, old self) }
  claim if @look_up(a) is none or @look_up(b) is none {
    fails :unknown_id
  } else if @are_merged(a, b) {
    fails :same_person
  } else {
    succeeds and result == not (old self).is_marked(a, b)
  }

  claim if succeeds {
    every x: Id, y: Id {
      @is_marked(x, y) == ((old self).is_marked(x, y) or is_pair(x, y, a, b))
    }
  }

  from = @group_of(a) else fail Refusal.unknown_id
  to = @group_of(b) else fail Refusal.unknown_id
  if from == to { fail Refusal.same_person }
  @marks.add(from, to, Mark { near: a, far: b })
}

// Withdraws the mark on exactly a and b, and returns whether there was one.
pub fn Directory.release(edit self, a: Id, b: Id) -> Bool {
  claim identical(self, Directory { ..old self, marks: @marks })
  claim if @look_up(a) is none or @look_up(b) is none {
    fails :unknown_id and identical(self, old self)
  } else {
    succeeds and result == (old self).is_marked(a, b)
  }

  claim every x: Id, y: Id {
    @is_marked(x, y) == ((old self).is_marked(x, y) and not is_pair(x, y, a, b))
  }

  from = @group_of(a) else fail Refusal.unknown_id
  to = @group_of(b) else fail Refusal.unknown_id
  @marks.remove(from, to, Mark { near: a, far: b })
}
