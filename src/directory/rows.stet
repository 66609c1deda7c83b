// Turns the directory into a snapshot's rows, and back. proofs/snapshots.stet proves that this
// loses nothing.
part of directory

// A snapshot holds only the facts, so the layout in memory can change without a migration.
pub type SnapshotRow = profile(Profile) | absorbed(id: Id, survivor: Id) | apart(Id, Id)

pub SnapshotRow is Bytes

fn Directory.marked_pairs(self) -> List<Pair> {
  claim every pair in result { @is_marked(pair.0, pair.1) }
  claim every a: Id, b: Id {
    if @is_marked(a, b) { result.has((a, b)) or result.has((b, a)) }
  }

  pairs = @marks.pairs()
  prove every pair in pairs { Mark { near: pair.0, far: pair.1 }.is_among(pairs) }
  pairs
}

pub Directory is state_machine.InRows {
  Row = SnapshotRow

  fn each_row(self, save: fn(take SnapshotRow)) {
    for profile in @profiles { save(:profile(profile)) }
    for position, profile in @profiles {
      survivor = @survivor_of(position)
      if survivor != position { save(:absorbed(profile.id, @profiles[survivor].id)) }
    }

    // The marks come last, so that a load files each one once, under its final groups.
    for (a, b) in @marked_pairs() { save(:apart(a, b)) }
  }

  fn restore(edit self, row: SnapshotRow) {
    match row {
      :profile(profile) => @add(profile) catch _ { panic("a snapshot has each identifier once") }
      :absorbed(id, survivor) => {
        _ = @merge(id, survivor) catch _ { panic("a snapshot merges known, unmarked groups") }
      }
      :apart(a, b) => {
        _ = @keep_apart(a, b) catch _ { panic("a snapshot marks known, separate groups") }
      }
    }
  }
}
