// The terms for the claims about the directory, in directory.stet and engine.stet.
part of directory

pub spec fn Directory.are_merged(self, a: Id, b: Id) -> Bool {
  @look_up(a) is not none and @look_up(a) == @look_up(b)
}

pub spec fn Directory.has_groups_of(self, other: Directory) -> Bool {
  every a: Id, b: Id { @are_merged(a, b) == other.are_merged(a, b) }
}

// Whether a mark stands on exactly this pair.
pub spec fn Directory.is_marked(self, a: Id, b: Id) -> Bool {
  @group_of(a) is some(from)
    and @group_of(b) is some(to)
    and @marks.has(from, to, Mark { near: a, far: b })
}

// Whether this mark stands, with its near end in a's group and its far end in b's.
pub spec fn Directory.stands_between(self, mark: Mark, a: Id, b: Id) -> Bool {
  @is_marked(mark.near, mark.far) and @are_merged(mark.near, a) and @are_merged(mark.far, b)
}

pub spec fn Directory.is_lowest_between(self, mark: Mark, a: Id, b: Id) -> Bool {
  @stands_between(mark, a, b)
    and every other: Mark { not (@stands_between(other, a, b) and other.is_before(mark)) }
}

pub spec fn Directory.has_marks_of(self, other: Directory) -> Bool {
  every a: Id, b: Id { @is_marked(a, b) == other.is_marked(a, b) }
}

// Whether x and y are a and b, in either order.
pub spec fn is_pair(x: Id, y: Id, a: Id, b: Id) -> Bool {
  (x == a and y == b) or (x == b and y == a)
}

// Whether both are survivors, the first wins against the second, and no mark is in the way.
spec fn Directory.can_absorb(self, winner: Size, loser: Size) -> Bool {
  winner < @profiles.size
    and loser < @profiles.size
    and @survivor_of(winner) == winner
    and @survivor_of(loser) == loser
    and choose_survivor(@profiles[winner], @profiles[loser]) == @profiles[winner]
    and every mark: Mark {
      not @marks.has(@groups.find(winner), @groups.find(loser), mark)
    }
}

// Whether this is a true account of the identifiers that got a new survivor between `before` and
// `after`. The 15 is the one in README.md, so that a slip in `max_listed` can't change both.
pub spec fn Merge.accounts_for(self, before: Directory, after: Directory) -> Bool {
  @absorbed_count == before.profiles.count(each => is_absorbed(each.id, before, after))
    and @absorbed.size == min(@absorbed_count, 15)
    and @absorbed.all_distinct(id => id)
    and every id in @absorbed {
      is_absorbed(id, before, after)
        and before.look_up(id)?.id == @absorbed[0]
        and after.look_up(id)?.id == @survivor
    }
}

spec fn is_absorbed(id: Id, before: Directory, after: Directory) -> Bool {
  after.look_up(id) != before.look_up(id)
}

// Whether this names id's two survivors if they differ between `before` and `after`, and only then.
pub spec fn Correction.names_survivors(self, id: Id, before: Directory, after: Directory) -> Bool {
  (was, now) = (before.look_up(id)?.id, after.look_up(id)?.id)
  match @succession {
    some(change) => was != now and was == change.former_survivor and now == change.survivor
    none => was == now
  }
}
