const count = 8

type Number = Int where 0 <= it < count

fn singletons(size: Size) -> UnionFind {
  var sets = UnionFind.new()
  for _ in 0..size { sets.add() }
  sets
}

test "the sets agree with a plain list of labels" (pairs: List<(Number, Number)>) {
  var sets = singletons(count), labels = List.filled_by(count, n => n)
  for (a, b) in pairs {
    before = copy sets
    union = sets.union(a, b)
    expect (union is none) == (labels[a] == labels[b])
    if union is some(done) {
      expect done.kept == sets.find(a) and done.moved == before.members(done.emptied)
    }

    labels = labels.map(label => if label == labels[a] { labels[b] } else { label })

    for n in 0..count {
      expected = List.filled_by(count, m => m).filter(m => labels[m] == labels[n])
      expect sets.members(n).sorted() == expected
      for m in 0..count { expect (sets.find(m) == sets.find(n)) == expected.has(m) }
    }
  }
}

test "the larger set keeps its root, whichever is named first" {
  var sets = singletons(4)
  _ = sets.union(1, 2)
  root = sets.find(1)
  expect sets.union(0, 1) == Union { kept: root, emptied: 0, moved: [0] }
  expect sets.union(1, 3) == Union { kept: root, emptied: 3, moved: [3] }
}
