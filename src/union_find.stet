// Disjoint sets of the numbers from 0 to size - 1, each named by one of its members, its root.
//
// graph.UnionFind doesn't suit the directory, since it can't list a set, and its `find` edits it,
// which a query may not do. Here every member points straight at its root, so `find` is one read.
// A union moves the smaller set, so no number is moved more than log2(size) times.
pub type UnionFind {
  roots: List<Size> = [],
  sets: List<List<Size>> = [],  // A root's entry lists its set, and the other entries are empty.
}

pub fn UnionFind.new() -> UnionFind { UnionFind {} }

pub fn UnionFind.size(self) -> Size { @roots.size }

pub fn UnionFind.find(self, n: Size) -> Size { @roots[n] }

// Returns all the numbers in n's set, in no particular order.
pub fn UnionFind.members(self, n: Size) -> [Size] { @sets[@roots[n]] }

// Adds the next number, in a set of its own.
pub fn UnionFind.add(edit self) {
  n = @roots.size
  @roots.push(n)
  @sets.push([n])
}

// Joins the sets of a and b, and returns the root of the result.
pub fn UnionFind.union(edit self, a: Size, b: Size) -> Size {
  var kept = @roots[a], emptied = @roots[b]
  if kept == emptied { return kept }
  if @sets[kept].size < @sets[emptied].size { swap(edit kept, edit emptied) }

  moved = replace(edit @sets[emptied], [])
  for member in moved { @roots[member] = kept }
  @sets[kept].extend(moved)
  kept
}
