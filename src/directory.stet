// All the profiles, and which of them have been merged or are kept apart. Nothing here waits or
// uses a port.
must only panic explicitly

part proofs/counting, proofs/snapshots

import bytes { Bytes }
import time
import server/state_machine
import ./leaders { fit_after_join, Leaders }
import ./mark { Mark, Pair }
import ./marks { Marks }
import ./profile { choose_survivor, Id, Profile }
import ./roster { Rosters }
import ./union_find { UnionFind }

// This many of the longest identifiers fit in a log's field of 1,000 bytes. With no limit, a huge
// group that's absorbed again and again would fill the log.
const max_listed = 15

// The other fields refer to a profile by its position in `profiles`.
pub type Directory {
  profiles: List<Profile> = [],  // These are never removed, and their identifiers never change.
  positions: Map<Id, Size> = Map(),
  groups: UnionFind = UnionFind.new(),
  survivors: List<Size> = [],  // A group's survivor is at its root. The other entries are stale.
  marks: Marks = Marks.new(),
  rosters: Rosters = Rosters.new(),
  leaders: Leaders = Leaders.new(),
}
  claim @groups.size() == @profiles.size and @survivors.size == @profiles.size
  claim every id, position in @positions {
    position < @profiles.size and @profiles[position].id == id
  }
  claim every position, profile in @profiles { @positions.get(profile.id) == position }

  // Each group's survivor is one of its members, and would survive a merge with any other.
  claim every position, profile in @profiles {
    root = @groups.find(position)
    survivor = @survivors[root]
    survivor < @profiles.size
      and @groups.find(survivor) == root
      and choose_survivor(@profiles[survivor], profile) == @profiles[survivor]
  }

  claim @leaders.fit(@groups, @profiles, none)

  // Each mark is filed under the groups that its identifiers are in now.
  claim every from: Size, to: Size, mark: Mark {
    if @marks.has(from, to, mark) { @group_of(mark.near) == from and @group_of(mark.far) == to }
  }

  // No identifier is forgotten, and once two have the same survivor, they always do.
  claim every method {
    every a: Id, b: Id {
      if (old self).are_merged(a, b) { @are_merged(a, b) }
    }
  }

pub spec fn Directory.are_merged(self, a: Id, b: Id) -> Bool {
  @look_up(a) is not none and @look_up(a) == @look_up(b)
}

// Whether a mark stands on exactly this pair.
pub spec fn Directory.is_marked(self, a: Id, b: Id) -> Bool {
  @group_of(a) is some(from)
    and @group_of(b) is some(to)
    and @marks.has(from, to, Mark { near: a, far: b })
}

// Whether this mark stands, with its near end in a's group and its far end in b's.
pub spec fn Directory.stands_between(self, mark: Mark, a: Id, b: Id) -> Bool {
  @is_marked(mark.near, mark.far) and @are_merged(mark.near, a) and @are_merged(mark.far, b)
}

pub spec fn Directory.is_lowest_between(self, mark: Mark, a: Id, b: Id) -> Bool {
  @stands_between(mark, a, b)
    and every other: Mark { not (@stands_between(other, a, b) and other.is_before(mark)) }
}

pub spec fn Directory.has_groups_of(self, other: Directory) -> Bool {
  every a: Id, b: Id { @are_merged(a, b) == other.are_merged(a, b) }
}

pub spec fn Directory.has_marks_of(self, other: Directory) -> Bool {
  every a: Id, b: Id { @is_marked(a, b) == other.is_marked(a, b) }
}

pub type Refusal = id_taken | unknown_id | same_person | kept_apart(Mark)

// What a merge did. An identifier is absorbed if the merge gave it a new survivor.
pub data Merge {
  survivor: Id,
  absorbed: List<Id>,  // At most `max_listed` of them, beginning with their former survivor.
  absorbed_count: Size,
}

// What a correction did. It has a succession only if it gave its group another survivor.
pub data Correction { old_date: time.Date, succession: Succession? }

pub data Succession { survivor: Id, former_survivor: Id }

// What a merge would do.
pub data Preview { survivor: Id, absorbed_count: Size }

// The size of a whole group, and one page of its identifiers.
pub data Members { size: Size, page: List<Id> }

// Whether this is a true account of the identifiers that got a new survivor between `before` and
// `after`. The 15 is the one in NOTES.md, so that a slip in `max_listed` can't change both.
pub spec fn Merge.accounts_for(self, before: Directory, after: Directory) -> Bool {
  @absorbed_count == before.profiles.count(each => is_absorbed(each.id, before, after))
    and @absorbed.size == min(@absorbed_count, 15)
    and @absorbed.all_distinct(id => id)
    and every id in @absorbed {
      is_absorbed(id, before, after)
        and before.look_up(id)?.id == @absorbed[0]
        and after.look_up(id)?.id == @survivor
    }
}

// Whether this names id's two survivors if they differ between `before` and `after`, and only then.
pub spec fn Correction.names_survivors(self, id: Id, before: Directory, after: Directory) -> Bool {
  (was, now) = (before.look_up(id)?.id, after.look_up(id)?.id)
  match @succession {
    some(change) => was != now and was == change.former_survivor and now == change.survivor
    none => was == now
  }
}

spec fn is_absorbed(id: Id, before: Directory, after: Directory) -> Bool {
  after.look_up(id) != before.look_up(id)
}

pub fn Directory.new() -> Directory { Directory {} }

// Returns the profile that was added under this identifier, as corrected, even if it's absorbed.
pub fn Directory.record(self, id: Id) -> Profile? { @profiles[try @positions.get(id)] }

// Returns the profile that survives in id's group, or none if id was never added.
pub fn Directory.look_up(self, id: Id) -> Profile? {
  claim (result is none) == (@record(id) is none)

  @profiles[@survivor_of(try @positions.get(id))]
}

// Lists the lowest identifiers in id's group that are above `after`.
pub fn Directory.members(self, id: Id, after: Id?) -> Members {
  claim succeeds == (@look_up(id) is not none)
  claim if succeeds {
    result.size == @profiles.count(each => @are_merged(each.id, id))
  }

  root = @group_of(id) else fail Refusal.unknown_id
  members = @groups.members(root)
  proof count_by_positions(@profiles, members, each => @are_merged(each.id, id))
  Members { size: members.size, page: @rosters.page(root, members, @profiles, after) }
}

pub proof fn survivor_finds_itself(directory: Directory, id: Id) {
  claim if directory.look_up(id) is some(survivor) {
    directory.look_up(survivor.id) == survivor and directory.record(survivor.id) == survivor
  }
}

// This says who survives from the groups alone, so the order of the merges can't matter.
pub proof fn earliest_record_survives(directory: Directory, id: Id) {
  claim if directory.look_up(id) is some(survivor) and directory.record(id) is some(own) {
    survivor.recorded <= own.recorded and choose_survivor(survivor, own) == survivor
  }
}

// This holds of every directory, so no chain of merges can get around a mark.
pub proof fn marked_pair_is_apart(directory: Directory, a: Id, b: Id) {
  claim if directory.is_marked(a, b) {
    directory.is_marked(b, a)
      and directory.look_up(a) is some(x)
      and directory.look_up(b) is some(y)
      and x.id != y.id
  }
}

// Returns the root of id's group.
fn Directory.group_of(self, id: Id) -> Size? { @groups.find(try @positions.get(id)) }

fn Directory.survivor_of(self, position: Size) -> Size {
  require position < @profiles.size

  @survivors[@groups.find(position)]
}

// Adding the very same profile again changes nothing, so that an import can be repeated.
pub fn Directory.add(edit self, profile: Profile) {
  claim if (old self).record(profile.id) is some(earlier) {
    identical(self, old self) and succeeds == (earlier == profile)
  } else {
    succeeds and @record(profile.id) == profile and @look_up(profile.id) == profile
  }

  claim every id: Id {
    if id != profile.id {
      @record(id) == (old self).record(id) and @look_up(id) == (old self).look_up(id)
    }
  }

  claim @has_marks_of(old self)

  if @positions.get(profile.id) is some(position) {
    if @profiles[position] != profile { fail Refusal.id_taken }
    return
  }

  @positions[profile.id] = @profiles.size
  @survivors.push(@profiles.size)
  @groups.add()
  @profiles.push(profile)
}

// Replaces the date and name of the profile with this identifier, which may give its group another
// survivor. Returns none if nothing changed.
pub fn Directory.correct(edit self, profile: Profile) -> Correction? {
  claim match (old self).record(profile.id) {
    none => fails :unknown_id and identical(self, old self)
    some(earlier) if earlier == profile => succeeds and result is none and identical(self, old self)
    some(earlier) => {
      succeeds
        and result is some(correction)
        and correction.old_date == earlier.recorded
        and correction.names_survivors(profile.id, old self, self)
        and @record(profile.id) == profile
    }
  }

  claim every id: Id { id == profile.id or @record(id) == (old self).record(id) }
  claim @has_groups_of(old self) and @has_marks_of(old self)

  position = @positions.get(profile.id) else fail Refusal.unknown_id
  if @profiles[position] == profile { return none }

  old_date = @profiles[position].recorded
  former = @survivor_of(position)
  @profiles[position] = profile
  survivor = @leaders.elect(position, @groups, @profiles)
  @survivors[@groups.find(position)] = survivor
  if survivor == former { return Correction { old_date, succession: none } }

  succession = Succession {
    survivor: @profiles[survivor].id,
    former_survivor: @profiles[former].id,
  }

  Correction { old_date, succession }
}

// Decides a merge, for both `preview` and `merge`. Returns the positions of the two groups'
// survivors, beginning with the one that wins.
fn Directory.plan_merge(self, a: Id, b: Id) -> (Size, Size) {
  claim if @look_up(a) is none or @look_up(b) is none {
    fails :unknown_id
  } else {
    succeeds or (fails :kept_apart(mark) and @is_lowest_between(mark, a, b))
  }

  claim if succeeds {
    every mark: Mark { not @stands_between(mark, a, b) }
  }

  claim if succeeds {
    (winner, loser) = result
    @can_absorb(winner, loser)
      and @look_up(a) is some(x)
      and @look_up(b) is some(y)
      and @profiles[winner] == choose_survivor(x, y)
      and ((@profiles[winner], @profiles[loser]) == (x, y)
        or (@profiles[winner], @profiles[loser]) == (y, x))
  }

  from = @group_of(a) else fail Refusal.unknown_id
  to = @group_of(b) else fail Refusal.unknown_id
  if @marks.lowest(from, to) is some(mark) { fail Refusal.kept_apart(mark) }

  (first, second) = (@survivors[from], @survivors[to])
  survivor = choose_survivor(@profiles[first], @profiles[second]).id
  if survivor == @profiles[first].id { (first, second) } else { (second, first) }
}

// Whether both are survivors, the first wins against the second, and no mark is in the way.
spec fn Directory.can_absorb(self, winner: Size, loser: Size) -> Bool {
  winner < @profiles.size
    and loser < @profiles.size
    and @survivor_of(winner) == winner
    and @survivor_of(loser) == loser
    and choose_survivor(@profiles[winner], @profiles[loser]) == @profiles[winner]
    and every mark: Mark {
      not @marks.has(@groups.find(winner), @groups.find(loser), mark)
    }
}

pub fn Directory.preview(self, a: Id, b: Id) -> Preview {
  (winner, loser) = @plan_merge(a, b)
  absorbed_count = if winner == loser { 0 } else { @groups.members(loser).size }
  Preview { survivor: @profiles[winner].id, absorbed_count }
}

// Joins the groups of a and b, unless a mark stands between them.
pub fn Directory.merge(edit self, a: Id, b: Id) -> Merge {
  claim if (old self).look_up(a) is none or (old self).look_up(b) is none {
    fails :unknown_id
  } else {
    succeeds or (fails :kept_apart(mark) and (old self).is_lowest_between(mark, a, b))
  }

  claim if succeeds {
    every mark: Mark { not (old self).stands_between(mark, a, b) }
  }

  claim @has_marks_of(old self)
  claim if fails or a == b or (old self).are_merged(a, b) { identical(self, old self) }
  claim every id: Id { @record(id) == (old self).record(id) }
  claim if succeeds { @look_up(a)?.id == result.survivor }
  claim if succeeds { result.accounts_for(old self, self) }

  // Everyone in the two groups gets the chosen survivor, and nobody else is affected.
  claim if succeeds and (old self).look_up(a) is some(x) and (old self).look_up(b) is some(y) {
    every id: Id {
      was = (old self).look_up(id)
      @look_up(id) == if was == x or was == y { some(choose_survivor(x, y)) } else { was }
    }
  }

  (winner, loser) = @plan_merge(a, b)
  survivor = @profiles[winner].id
  if winner == loser { return Merge { survivor, absorbed: [], absorbed_count: 0 } }

  absorbed = @list_group(loser)
  absorbed_count = @groups.members(loser).size
  @absorb(winner, loser)

  spec before = old self
  proof count_by_positions(
    before.profiles,
    before.groups.members(loser),
    each => is_absorbed(each.id, before, self),
  )
  Merge { survivor, absorbed, absorbed_count }
}

fn Directory.absorb(edit self, winner: Size, loser: Size) {
  proved require winner != loser, @can_absorb(winner, loser)
  claim identical(@profiles, old @profiles) and identical(@positions, old @positions)
  claim every position in 0..@profiles.size {
    was = (old self).survivor_of(position)
    @survivor_of(position) == if was == loser { winner } else { was }
  }

  claim @has_marks_of(old self)

  // The larger group keeps its root, whichever has the survivor. All that's filed by root follows.
  union = @groups.union(winner, loser) else panic("two survivors are in different groups")
  @survivors[union.kept] = winner
  @marks.join(union.kept, union.emptied)
  @rosters.join(union, @groups.members(union.kept), @profiles)
  @leaders.join(union, @profiles)

  proof fit_after_join(old @leaders, @leaders, old @groups, @groups, union, @profiles)
}

// Returns up to `max_listed` identifiers of a survivor's group, beginning with its own.
fn Directory.list_group(self, survivor: Size) -> List<Id> {
  require survivor < @profiles.size
  claim result.size == min(@groups.members(survivor).size, max_listed)
  claim result[0] == @profiles[survivor].id and result.all_distinct(id => id)
  claim every id in result { @look_up(id) == @look_up(@profiles[survivor].id) }

  var ids: List<Id> = [@profiles[survivor].id]
  members = @groups.members(survivor)
  for at, member in members {
    invariant ids.size == at + Int(not members[..at].has(survivor)) and 1 <= ids.size <= max_listed
    invariant ids[0] == @profiles[survivor].id and ids.all_distinct(id => id)
    invariant every id in ids {
      @positions.get(id) is some(position) and (position == survivor or members[..at].has(position))
    }

    if ids.size == max_listed { break }
    if member != survivor { ids.push(@profiles[member].id) }
  }

  ids
}

// Marks a and b as different people, and returns whether that mark is new.
pub fn Directory.keep_apart(edit self, a: Id, b: Id) -> Bool {
  claim identical(self, Directory { ..old self, marks: @marks })
  claim if fails { identical(self, old self) }
  claim if @look_up(a) is none or @look_up(b) is none {
    fails :unknown_id
  } else if @are_merged(a, b) {
    fails :same_person
  } else {
    succeeds and result == not (old self).is_marked(a, b)
  }

  claim if succeeds {
    every x: Id, y: Id {
      @is_marked(x, y) == ((old self).is_marked(x, y) or is_pair(x, y, a, b))
    }
  }

  from = @group_of(a) else fail Refusal.unknown_id
  to = @group_of(b) else fail Refusal.unknown_id
  if from == to { fail Refusal.same_person }
  @marks.add(from, to, Mark { near: a, far: b })
}

// Withdraws the mark on exactly a and b, and returns whether there was one.
pub fn Directory.release(edit self, a: Id, b: Id) -> Bool {
  claim identical(self, Directory { ..old self, marks: @marks })
  claim if @look_up(a) is none or @look_up(b) is none {
    fails :unknown_id and identical(self, old self)
  } else {
    succeeds and result == (old self).is_marked(a, b)
  }

  claim every x: Id, y: Id {
    @is_marked(x, y) == ((old self).is_marked(x, y) and not is_pair(x, y, a, b))
  }

  from = @group_of(a) else fail Refusal.unknown_id
  to = @group_of(b) else fail Refusal.unknown_id
  @marks.remove(from, to, Mark { near: a, far: b })
}

// Whether x and y are a and b, in either order.
pub spec fn is_pair(x: Id, y: Id, a: Id, b: Id) -> Bool {
  (x == a and y == b) or (x == b and y == a)
}

// ## Snapshots

// A snapshot holds only the facts, so the layout in memory can change without a migration.
pub type SnapshotRow = profile(Profile) | absorbed(id: Id, survivor: Id) | apart(Id, Id)

pub SnapshotRow is Bytes

fn Directory.marked_pairs(self) -> List<Pair> {
  claim every pair in result { @is_marked(pair.0, pair.1) }
  claim every a: Id, b: Id {
    if @is_marked(a, b) { result.has((a, b)) or result.has((b, a)) }
  }

  pairs = @marks.pairs()
  prove every pair in pairs { Mark { near: pair.0, far: pair.1 }.is_among(pairs) }
  pairs
}

pub Directory is state_machine.InRows {
  Row = SnapshotRow

  fn each_row(self, save: fn(take SnapshotRow)) {
    for profile in @profiles { save(:profile(profile)) }
    for position, profile in @profiles {
      survivor = @survivor_of(position)
      if survivor != position { save(:absorbed(profile.id, @profiles[survivor].id)) }
    }

    // The marks come last, so that a load files each one once, under its final groups.
    for (a, b) in @marked_pairs() { save(:apart(a, b)) }
  }

  fn restore(edit self, row: SnapshotRow) {
    match row {
      :profile(profile) => @add(profile) catch _ { panic("a snapshot has each identifier once") }
      :absorbed(id, survivor) => {
        _ = @merge(id, survivor) catch _ { panic("a snapshot merges known, unmarked groups") }
      }
      :apart(a, b) => {
        _ = @keep_apart(a, b) catch _ { panic("a snapshot marks known, separate groups") }
      }
    }
  }
}
