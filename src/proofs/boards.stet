// The terms for the claims about leaders, and why a merge leaves every board true.
part of leaders

// Whether each leader is in this group, and in the block that it leads.
spec fn is_drawn_from(board: Board, root: Size, groups: UnionFind) -> Bool {
  every block, leader in board {
    leader < groups.size() and groups.find(leader) == root and leader / block_size == block
  }
}

// Whether `leader` would survive a merge with `member`, or is that member.
pub spec fn leads(leader: Size, member: Size, profiles: [Profile]) -> Bool {
  leader < profiles.size
    and member < profiles.size
    and not outranks(profiles[member], profiles[leader])
}

// Whether each leader on `board` is the best of the one that `was` had and the block's `members`.
spec fn has_entered(board: Board, was: Board, members: [Size], profiles: [Profile]) -> Bool {
  (every block, leader in board {
    was.get(block) == leader or (members.has(leader) and leader / block_size == block)
  })
    and (every block, former in was {
      board.get(block) is some(leader) and leads(leader, former, profiles)
    })
    and every member in members {
      board.get(member / block_size) is some(leader) and leads(leader, member, profiles)
    }
}

// Whether the emptied root has lost its board, and its members have entered the kept root's board,
// if there's one.
pub spec fn Leaders.are_joined(self, before: Leaders, union: Union, profiles: [Profile]) -> Bool {
  opaque

  every root, board in @boards {
    root != union.emptied
      and before.boards.get(root) is some(was)
      and if root == union.kept {
        has_entered(board, was, union.moved, profiles)
      } else {
        identical(board, was)
      }
  }
}

pub proof fn fit_after_join(
  before: Leaders,
  after: Leaders,
  old_groups: UnionFind,
  groups: UnionFind,
  union: Union,
  profiles: [Profile],
) {
  require before.fit(old_groups, profiles, none), after.are_joined(before, union, profiles)
  require groups.size() == old_groups.size(),
    every n in union.moved { n < groups.size() and groups.find(n) == union.kept }
  require every n in 0..groups.size() {
    if old_groups.find(n) == union.emptied {
      union.moved.has(n) and groups.find(n) == union.kept
    } else {
      groups.find(n) == old_groups.find(n)
    }
  }

  claim after.fit(groups, profiles, none)
}
