// The marks that keep people apart, filed by the two groups that each stands between. So finding
// the mark that blocks a merge never takes a search, however many marks the groups have.
//
// A group is named by its root in the union-find. Each mark is filed twice, once as each of its
// groups sees it, since which mark is lowest depends on which group is named first.
must not panic

import ./bundle { Bundle }
import ./mark { Mark, Pair }

// A group with no marks has no entry, and so costs nothing.
type Bundles = Map<Size, Map<Size, Bundle>>

// Whether the mark is in the bundle from one group to another.
spec fn is_filed(bundles: Bundles, from: Size, to: Size, mark: Mark) -> Bool {
  bundles.get(from) is some(row) and row.get(to) is some(bundle) and bundle.has(mark)
}

// Returns the bundle from one group to another, which is added if there's none.
fn bundle_for(edit bundles: Bundles, from: Size, to: Size) -> edit Bundle {
  bundles.get_or_insert(from, Map()).get_or_insert(to, Bundle.new())
}

// Adds a mark as one group sees it, and returns whether it's new.
fn file(edit bundles: Bundles, from: Size, to: Size, mark: Mark) -> Bool {
  claim result == not is_filed(old bundles, from, to, mark)
  claim every g: Size, h: Size, each: Mark {
    is_filed(bundles, g, h, each)
      == (is_filed(old bundles, g, h, each) or (g == from and h == to and each == mark))
  }

  bundle_for(edit bundles, from, to).add(mark)
}

// Removes a mark as one group sees it, along with whatever that leaves empty.
fn unfile(edit bundles: Bundles, from: Size, to: Size, mark: Mark) -> Bool {
  claim result == is_filed(old bundles, from, to, mark)
  claim every g: Size, h: Size, each: Mark {
    is_filed(bundles, g, h, each)
      == (is_filed(old bundles, g, h, each) and not (g == from and h == to and each == mark))
  }

  edit row = bundles.get(from) else return false
  edit bundle = row.get(to) else return false
  was_there = bundle.remove(mark)
  if bundle.is_empty() { row.swap_remove(to) }
  if row.is_empty() { bundles.swap_remove(from) }
  was_there
}

// Moves the marks from one pair of groups to another.
fn refile(edit bundles: Bundles, source: (Size, Size), target: (Size, Size)) {
  claim every g: Size, h: Size, mark: Mark {
    is_filed(bundles, g, h, mark)
      == ((is_filed(old bundles, g, h, mark) and (g, h) != source)
        or (is_filed(old bundles, source.0, source.1, mark) and (g, h) == target))
  }

  edit row = bundles.get(source.0) else return
  bundle = row.swap_remove(source.1) else return
  bundle_for(edit bundles, target.0, target.1).take_in(bundle)
}

pub type Marks { bundles: Bundles = Map() }
  claim every from: Size, to: Size, mark: Mark {
    if @has(from, to, mark) { from != to and @has(to, from, mark.reversed()) }
  }

pub spec fn Marks.has(self, from: Size, to: Size, mark: Mark) -> Bool {
  opaque

  is_filed(@bundles, from, to, mark)
}

pub fn Marks.new() -> Marks { Marks {} }

// Returns the mark with the lowest identifier in `from`, and then the lowest in `to`.
pub fn Marks.lowest(self, from: Size, to: Size) -> Mark? {
  claim if result is some(mark) { @has(from, to, mark) }
  claim every each: Mark {
    if @has(from, to, each) { result is some(mark) and not each.is_before(mark) }
  }

  (try (try @bundles.get(from)).get(to)).lowest()
}

// Returns each mark's two identifiers, in one order or the other.
pub fn Marks.pairs(self) -> List<Pair> {
  claim every mark: Mark {
    if mark.is_among(result) {
      any from: Size, to: Size { @has(from, to, mark) }
    }
  }

  claim every from: Size, to: Size, mark: Mark {
    if from < to and @has(from, to, mark) { mark.is_among(result) }
  }

  var pairs = List<Pair>()
  for from, row in @bundles {
    invariant every g: Size, h: Size, mark: Mark {
      if g < h and @has(g, h, mark) and not _rest.has(g) { mark.is_among(pairs) }
    }

    list_row(row, from, edit pairs)
  }

  pairs
}

// Lists a group's marks, except those that a lower group lists.
fn list_row(row: Map<Size, Bundle>, group: Size, edit pairs: List<Pair>) {
  from row

  claim every mark: Mark {
    mark.is_among(pairs)
      == (mark.is_among(old pairs) or any to, bundle in row { group < to and bundle.has(mark) })
  }

  for to, bundle in row {
    if group < to { bundle.list(edit pairs) }
  }
}

// A mark where it's filed: the group that sees it, the other group, and the mark.
pub type Filing = (Size, Size, Mark)

// Whether these two file the same mark, as either of its groups sees it.
pub spec fn is_same_mark(a: Filing, b: Filing) -> Bool {
  (from, to, mark) = b
  a == (from, to, mark) or a == (to, from, mark.reversed())
}

// Returns whether the mark is new.
pub fn Marks.add(edit self, from: Size, to: Size, mark: Mark) -> Bool {
  require from != to
  claim result == not (old self).has(from, to, mark)
  claim every g: Size, h: Size, each: Mark {
    @has(g, h, each) == ((old self).has(g, h, each) or is_same_mark((g, h, each), (from, to, mark)))
  }

  is_new = file(edit @bundles, from, to, mark)
  _ = file(edit @bundles, to, from, mark.reversed())
  is_new
}

// Returns whether the mark was there.
pub fn Marks.remove(edit self, from: Size, to: Size, mark: Mark) -> Bool {
  claim result == (old self).has(from, to, mark)
  claim every g: Size, h: Size, each: Mark {
    @has(g, h, each)
      == ((old self).has(g, h, each) and not is_same_mark((g, h, each), (from, to, mark)))
  }

  was_there = unfile(edit @bundles, from, to, mark)
  _ = unfile(edit @bundles, to, from, mark.reversed())
  was_there
}

// Files the marks of the group `emptied` under `kept`, which it has been joined to.
pub fn Marks.join(edit self, kept: Size, emptied: Size) {
  proved require kept != emptied, every mark: Mark { not @has(kept, emptied, mark) }
  claim every g: Size, h: Size, mark: Mark {
    @has(g, h, mark)
      == (g != emptied
        and h != emptied
        and ((old self).has(g, h, mark)
          or (g == kept and (old self).has(emptied, h, mark))
          or (h == kept and (old self).has(g, emptied, mark))))
  }

  others = (@bundles.get(emptied) else return).keys()
  for at, other in others {
    invariant every g: Size, h: Size, mark: Mark {
      is_filed(@bundles, g, h, mark)
        == if others[..at].has(h) and (g == emptied or g == kept) {
          g == kept and ((old self).has(kept, h, mark) or (old self).has(emptied, h, mark))
        } else if others[..at].has(g) and (h == emptied or h == kept) {
          h == kept and ((old self).has(g, kept, mark) or (old self).has(g, emptied, mark))
        } else {
          (old self).has(g, h, mark)
        }
    }

    refile(edit @bundles, (emptied, other), (kept, other))
    refile(edit @bundles, (other, emptied), (other, kept))
  }

  @bundles.swap_remove(emptied)
}
