// Disjoint sets of the numbers from 0 to size - 1, each named by one of its members, its root.
//
// graph.UnionFind doesn't suit the directory, since it can't list a set, and its `find` edits it,
// which a query may not do. Here every member points straight at its root, so `find` is one read.
// A union moves the smaller set, so no number is moved more than log2(size) times.
must not panic

pub type UnionFind {
  roots: List<Size> = [],
  sets: List<List<Size>> = [],  // A root's entry lists its set, and the other entries are empty.
}
  claim @roots.size == @sets.size
  claim every n, root in @roots {
    root < @roots.size and @roots[root] == root and @sets[root].has(n)
  }
  claim every root, set in @sets {
    every member in set { member < @roots.size and @roots[member] == root }
  }
  claim every set in @sets { set.all_distinct(member => member) }

pub fn UnionFind.new() -> UnionFind { UnionFind {} }

pub fn UnionFind.size(self) -> Size { @roots.size }

pub fn UnionFind.find(self, n: Size) -> Size {
  require n < @size()

  @roots[n]
}

// Returns each number in n's set once, in the order that they came under its root.
pub fn UnionFind.members(self, n: Size) -> [Size] {
  require n < @size()
  claim every member in result { member < @size() and @find(member) == @find(n) }
  claim every other in 0..@size() {
    if @find(other) == @find(n) { result.has(other) }
  }

  claim result.all_distinct(member => member)

  @sets[@roots[n]]
}

// Adds the next number, in a set of its own.
pub fn UnionFind.add(edit self) {
  claim @size() == old @size() + 1 and @find(old @size()) == old @size()
  claim every n in 0..old @size() { @find(n) == (old self).find(n) }

  n = @roots.size
  @roots.push(n)
  @sets.push([n])
}

// What a union did: it moved the members of the root `emptied` to the root `kept`.
pub data Union { kept: Size, emptied: Size, moved: List<Size> }

// Joins the sets of a and b. Returns none if they're one set already.
pub fn UnionFind.union(edit self, a: Size, b: Size) -> Union? {
  require a < @size(), b < @size()
  claim @size() == old @size()
  claim if result is some(union) {
    roots = (old @find(a), old @find(b))
    union.kept != union.emptied
      and (roots == (union.kept, union.emptied) or roots == (union.emptied, union.kept))
      and union.moved == (old self).members(union.emptied)
  } else {
    old @find(a) == old @find(b) and identical(self, old self)
  }

  claim if result is some(union) {
    every n in 0..@size() {
      was = (old self).find(n)
      @find(n) == if was == union.emptied { union.kept } else { was }
    }
  }

  // The kept root's list only grows at its end, which rosters rely on.
  claim if result is some(union) {
    @members(union.kept) == (old self).members(union.kept) + union.moved
  }

  var kept = @roots[a], emptied = @roots[b]
  if kept == emptied { return none }
  if @sets[kept].size < @sets[emptied].size { swap(edit kept, edit emptied) }

  moved = replace(edit @sets[emptied], [])
  for at, member in moved {
    invariant every n, root in @roots {
      root == if moved[..at].has(n) { kept } else { (old @roots)[n] }
    }

    @roots[member] = kept
  }

  @sets[kept].extend(moved)
  Union { kept, emptied, moved }
}
