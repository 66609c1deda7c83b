// Finds a group's survivor again after a correction. A member is a position in `profiles`.
//
// Every client waits meanwhile, so a huge group mustn't be searched whole each time. The positions
// are cut into blocks, and such a group keeps its best member in each block, its *leader* there. A
// correction then searches one block and the leaders. A group has none until it's first corrected.

import ./profile { outranks, Profile }
import ./union_find { UnionFind }

const block_size = 1_024

// One group's leaders, by the number of their block.
type Board = Map<Size, Size>

pub type Leaders { boards: Map<Size, Board> = Map() }  // by the group's root

pub fn Leaders.new() -> Leaders { Leaders {} }

// Call this after the profile at `changed` is corrected. Returns the survivor of its group.
pub fn Leaders.elect(edit self, changed: Size, groups: UnionFind, profiles: [Profile]) -> Size {
  root = groups.find(changed)
  members = groups.members(root)
  if edit @boards.get(root) is some(board) {
    board[changed / block_size] = best_of(neighbors(changed, groups), profiles)
    return best_of(board.values(), profiles)
  }

  if members.size > block_size {
    enter(edit @boards.get_or_insert(root, Map()), members, profiles)
  }

  best_of(members, profiles)
}

// Call this after a union, with the members that it moved from `emptied` to `kept`.
pub fn Leaders.join(edit self, kept: Size, emptied: Size, moved: [Size], profiles: [Profile]) {
  @boards.swap_remove(emptied)
  if edit @boards.get(kept) is some(board) { enter(edit board, moved, profiles) }
}

fn enter(edit board: Board, members: [Size], profiles: [Profile]) {
  for member in members {
    edit leader = board.get_or_insert(member / block_size, member)
    if outranks(profiles[member], profiles[leader]) { leader = member }
  }
}

// Returns those of a member's group that are in its block, including itself.
fn neighbors(member: Size, groups: UnionFind) -> List<Size> {
  start = member / block_size * block_size
  var found = List<Size>()
  for other in start..min(start + block_size, groups.size()) {
    if groups.find(other) == groups.find(member) { found.push(other) }
  }

  found
}

// Returns the candidate that would survive a merge with any of the others.
fn best_of(candidates: [Size], profiles: [Profile]) -> Size {
  var best = candidates[0]
  for each in candidates {
    if outranks(profiles[each], profiles[best]) { best = each }
  }

  best
}
