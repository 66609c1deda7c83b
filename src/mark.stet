// One mark, which says that two identifiers belong to different people. bundle.stet holds those
// between two groups, and marks.stet holds them all.
must not panic

import ./profile { Id, spec_is_below }

// A mark as one group sees it: `near` is in that group, and `far` is in the other.
pub data Mark { near: Id, far: Id }

pub fn Mark.reversed(self) -> Mark { Mark { near: @far, far: @near } }

// Of several marks between two groups, a refusal names the one that comes first.
pub spec fn Mark.is_before(self, other: Mark) -> Bool {
  spec_is_below(@near, other.near) or (@near == other.near and spec_is_below(@far, other.far))
}

// A mark's two identifiers. They're borrowed, so that a snapshot needs little memory.
pub type Pair = (read Id, read Id)

pub spec fn Mark.is_among(self, pairs: [Pair]) -> Bool {
  any pair in pairs { pair.0 == @near and pair.1 == @far }
}
