import random

type Numbers = (Int, Int)

fn mark_of(numbers: Numbers) -> Mark { Mark { near: "{numbers.0}", far: "{numbers.1}" } }

fn draw(edit rng: random.Rng) -> Numbers { (rng.below(40), rng.below(40)) }

// Adds up to several runs' worth of marks, some of them twice, and removes a few on the way.
fn fill(edit rng: random.Rng, edit model: Set<Numbers>) -> Bundle {
  var bundle = Bundle.new()
  for _ in 0..rng.below(if rng.below(3) == 0 { 3 } else { 6 * max_run_size }) {
    (added, removed) = (draw(edit rng), draw(edit rng))
    expect bundle.add(mark_of(added)) == not model.has(added)
    model.add(added)
    expect bundle.remove(mark_of(removed)) == model.has(removed)
    model.swap_remove(removed)
  }

  bundle
}

test "a bundle agrees with a plain set, as its runs split and empty" (seed: u64) {
  var rng = random.new(seed), first = Set<Numbers>(), second = Set<Numbers>()
  var bundle = fill(edit rng, edit first)
  bundle.take_in(fill(edit rng, edit second))
  expect bundle.runs.all(run => run.size < max_run_size)

  expected = first.union(second).keys().sorted().map(mark_of)
  var pairs = List<Pair>()
  bundle.list(edit pairs)
  expect pairs.map(((near, far)) => Mark { near, far }) == expected

  for mark in expected {
    expect bundle.lowest() == mark
    expect bundle.remove(mark)
  }

  expect bundle.is_empty() and bundle.lowest() is none
}
