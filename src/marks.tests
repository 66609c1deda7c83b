import ./profile { Id }

const count = 6

type Number = Int where 0 <= it < count
type Change = add(Number, Number) | remove(Number, Number) | join(Number, Number)

// These are in the order of identifiers, which isn't that of texts.
const ids: List<Id> = ["9", "z", "10", "R-9", "zed", "anna"]

fn mark(near: Number, far: Number) -> Mark { Mark { near: ids[near], far: ids[far] } }

test "the lowest mark agrees with a search of all the pairs" (changes: List<Change>) {
  var marks = Marks.new(), pairs = Set<(Number, Number)>(), groups = List.filled_by(count, n => n)
  for change in changes {
    match change {
      :add(a, b) => if groups[a] != groups[b] {
        expect marks.add(groups[a], groups[b], mark(a, b)) == not pairs.has((a, b))
        pairs.extend([(a, b), (b, a)])
      }
      :remove(a, b) => {
        expect marks.remove(groups[a], groups[b], mark(a, b)) == pairs.has((a, b))
        pairs.retain(pair => pair != (a, b) and pair != (b, a))
      }
      :join(a, b) => if groups[a] != groups[b] and marks.lowest(groups[a], groups[b]) is none {
        marks.join(groups[a], groups[b])
        groups = groups.map(group => if group == groups[b] { groups[a] } else { group })
      }
    }

    for from in 0..count {
      for to in 0..count {
        between = pairs.keys().filter(((a, b)) => groups[a] == from and groups[b] == to)
        expect marks.lowest(from, to) == between.min().map(((a, b)) => mark(a, b))
      }
    }

    listed =
      marks.pairs().flat_map(((a, b)) => [Mark { near: a, far: b }, Mark { near: b, far: a }])
    expect listed.size == pairs.size and Set.of(listed) == Set.of(pairs.map(((a, b)) => mark(a, b)))
  }

  // Marks that have ended leave nothing behind.
  for (a, b) in pairs { _ = marks.remove(groups[a], groups[b], mark(a, b)) }
  expect marks.bundles.is_empty()
}

test "two groups may each see a different mark as the lowest" {
  var marks = Marks.new()
  expect marks.add(0, 1, mark(0, 5)) and marks.add(1, 0, mark(2, 1))
  expect marks.lowest(0, 1) == Mark { near: "9", far: "anna" }
  expect marks.lowest(1, 0) == Mark { near: "10", far: "z" }
}
