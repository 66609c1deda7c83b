// Finds a group's survivor again after a correction. A member is a position in `profiles`.
//
// Every client waits meanwhile, so a huge group mustn't be searched whole each time. The positions
// are cut into blocks, and such a group keeps its best member in each block, its *leader* there. A
// correction then searches one block and the leaders. A group has none until it's first corrected.
must not panic

part proofs/boards

import ./profile { outranks, Profile }
import ./union_find { Union, UnionFind }

const block_size = 1_024

// One group's leaders, by the number of their block.
type Board = Map<Size, Size>

pub type Leaders { boards: Map<Size, Board> = Map() }  // by the group's root

// Whether each board has its group's true leaders, but for what a correction at `changed` upset.
pub spec fn Leaders.fit(self, groups: UnionFind, profiles: [Profile], changed: Size?) -> Bool {
  groups.size() == profiles.size and every root, board in @boards {
    root < groups.size()
      and is_drawn_from(board, root, groups)
      and every member in 0..groups.size() {
        if groups.find(member) == root {
          board.get(member / block_size) is some(leader)
            and (changed == member or changed == leader or leads(leader, member, profiles))
        }
      }
  }
}

pub fn Leaders.new() -> Leaders { Leaders {} }

// Call this after the profile at `changed` is corrected. Returns the survivor of its group.
pub fn Leaders.elect(edit self, changed: Size, groups: UnionFind, profiles: [Profile]) -> Size {
  proved require changed < profiles.size, @fit(groups, profiles, changed)
  claim @fit(groups, profiles, none)
  claim result < groups.size() and groups.find(result) == groups.find(changed)
  claim every member in 0..groups.size() {
    if groups.find(member) == groups.find(changed) { leads(result, member, profiles) }
  }

  root = groups.find(changed)
  members = groups.members(root)
  if edit @boards.get(root) is some(board) {
    board[changed / block_size] = best_of(neighbors(changed, groups), profiles)
    return best_of(board.values(), profiles)
  }

  if members.size > block_size {
    enter(edit @boards.get_or_insert(root, Map()), members, profiles)
  }

  best_of(members, profiles)
}

// Call this after a union.
pub fn Leaders.join(edit self, union: Union, profiles: [Profile]) {
  proved require union.kept != union.emptied, every member in union.moved { member < profiles.size }
  proved require every _, board in @boards, _, leader in board { leader < profiles.size }
  claim @are_joined(old self, union, profiles)

  @boards.swap_remove(union.emptied)
  if edit @boards.get(union.kept) is some(board) { enter(edit board, union.moved, profiles) }
}

fn enter(edit board: Board, members: [Size], profiles: [Profile]) {
  proved require every member in members { member < profiles.size }
  proved require every _, leader in board { leader < profiles.size }
  claim has_entered(board, old board, members, profiles)

  for at, member in members {
    invariant has_entered(board, old board, members[..at], profiles)

    edit leader = board.get_or_insert(member / block_size, member)
    if outranks(profiles[member], profiles[leader]) { leader = member }
  }
}

// Returns those of a member's group that are in its block, including itself.
fn neighbors(member: Size, groups: UnionFind) -> List<Size> {
  proved require member < groups.size()
  claim every other: Size {
    result.has(other)
      == (other < groups.size()
        and other / block_size == member / block_size
        and groups.find(other) == groups.find(member))
  }

  start = member / block_size * block_size
  var found = List<Size>()
  for other in start..min(start + block_size, groups.size()) {
    if groups.find(other) == groups.find(member) { found.push(other) }
  }

  found
}

// Returns the candidate that would survive a merge with any of the others.
fn best_of(candidates: [Size], profiles: [Profile]) -> Size {
  proved require not candidates.is_empty(), every each in candidates { each < profiles.size }
  claim candidates.has(result) and every each in candidates { leads(result, each, profiles) }

  var best = candidates[0]
  for each in candidates {
    if outranks(profiles[each], profiles[best]) { best = each }
  }

  best
}
