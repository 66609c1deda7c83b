// The marks from one group to another, in order.
//
// sorted.SortedMap would do, but it counts its entries and panics at 2^48, which no proof can rule
// out here. This keeps the marks in short runs, as that does, and has no count.
must not panic

import ./mark { Mark, Pair }
import ./profile { sort_key }

// A run is split when it reaches this size, which is just before its list would double its room.
const max_run_size = 256

pub type Bundle { runs: List<List<Mark>> = [] }
  claim every run in @runs { not run.is_empty() and is_ascending(run) }
  claim every j in 0..@runs.size, i in 0..j { all_precede(@runs[i], @runs[j]) }

spec fn is_ascending(run: [Mark]) -> Bool {
  every j in 0..run.size, i in 0..j { run[i].is_before(run[j]) }
}

spec fn all_precede(earlier: [Mark], later: [Mark]) -> Bool {
  every a in earlier, b in later { a.is_before(b) }
}

pub spec fn Bundle.has(self, mark: Mark) -> Bool {
  any run in @runs { run.has(mark) }
}

pub fn Bundle.new() -> Bundle { Bundle {} }

pub fn Bundle.is_empty(self) -> Bool { @runs.is_empty() }

fn precedes(a: Mark, b: Mark) -> Bool {
  claim result == a.is_before(b)

  (sort_key(a.near), sort_key(a.far)) < (sort_key(b.near), sort_key(b.far))
}

// Returns the number of the run where the mark is or would go, and its place in that run.
fn Bundle.locate(self, mark: Mark) -> (Size, Size) {
  proved require not @is_empty()
  claim result.0 < @runs.size and result.1 <= @runs[result.0].size
  claim every i in 0..result.0, each in @runs[i] { each.is_before(mark) }
  claim every i in result.0 + 1..@runs.size, each in @runs[i] { mark.is_before(each) }
  claim every i, each in @runs[result.0] { each.is_before(mark) == (i < result.1) }

  // A snapshot's marks come in order, so try the end first.
  last_run = @runs[@runs.size - 1]
  if precedes(last_run[last_run.size - 1], mark) { return (@runs.size - 1, last_run.size) }

  number = @runs[1..].partition_point(run => not precedes(mark, run[0]))
  (number, @runs[number].partition_point(each => precedes(each, mark)))
}

// Returns whether the mark is new.
pub fn Bundle.add(edit self, take mark: Mark) -> Bool {
  claim result == not (old self).has(old mark)
  claim every each: Mark { @has(each) == (each == old mark or (old self).has(each)) }

  if @is_empty() {
    @runs = [[mark]]
    return true
  }

  (number, at) = @locate(mark)
  if @runs[number].get(at) == mark { return false }
  @runs[number].insert(at, mark)
  if @runs[number].size == max_run_size {
    upper_half = @runs[number].split_off(max_run_size / 2)
    @runs[number].shrink_to_fit()  // Marks that come in order, as in a snapshot, never refill it.
    @runs.insert(number + 1, upper_half)
  }

  true
}

// Returns whether the mark was there.
pub fn Bundle.remove(edit self, mark: Mark) -> Bool {
  claim result == (old self).has(mark)
  claim every each: Mark { @has(each) == (each != mark and (old self).has(each)) }

  if @is_empty() { return false }
  (number, at) = @locate(mark)
  if @runs[number].get(at) != mark { return false }
  if @runs[number].size == 1 { @runs.remove(number) } else { @runs[number].remove(at) }
  true
}

pub fn Bundle.lowest(self) -> Mark? {
  claim if result is some(mark) { @has(mark) }
  claim every each: Mark {
    if @has(each) { result is some(mark) and not each.is_before(mark) }
  }

  (try @runs.first())[0]
}

pub fn Bundle.list(self, edit pairs: List<Pair>) {
  from self

  claim every mark: Mark {
    mark.is_among(pairs) == (mark.is_among(old pairs) or @has(mark))
  }

  for run in @runs {
    for mark in run { pairs.push((mark.near, mark.far)) }
  }
}

// Moves the smaller bundle into the larger, so that no mark is moved often.
pub fn Bundle.take_in(edit self, take other: Bundle) {
  claim every each: Mark {
    @has(each) == ((old self).has(each) or (old other).has(each))
  }

  var rest = other
  if @bulk() < rest.bulk() { swap(edit self, edit rest) }
  spec kept = self
  spec runs = rest.runs
  for number, run in take rest.runs {
    invariant every each: Mark {
      @has(each) == (kept.has(each) or any done in runs[..number] { done.has(each) })
    }

    @add_all(run)
  }
}

fn Bundle.add_all(edit self, take marks: List<Mark>) {
  claim every each: Mark {
    @has(each) == ((old self).has(each) or (old marks).has(each))
  }

  for mark in take marks { _ = @add(mark) }
}

// Tells a small bundle from a large one, without counting their marks.
fn Bundle.bulk(self) -> (Size, Size) { (@runs.size, @runs.first()?.size else 0) }
