// Proves that a snapshot loses nothing. The server doesn't call these functions. They call
// `each_row` and `restore` as server/state_machine does, without the disk in between.
part of directory

// Every identifier keeps its record and its survivor, and no other appears. A snapshot that was
// saved here never reaches the panics in `restore`.
pub fn Directory.through_snapshot(self) -> Directory {
  claim never panics
  claim every id: Id {
    result.record(id) == @record(id) and result.look_up(id) == @look_up(id)
  }

  rows = @saved_rows()
  var restored = Directory.new()
  for at, row in rows {
    // The profiles come back in order, only true groups are joined, and no row's merge is undone.
    invariant restored.profiles == @profiles[..min(at, @profiles.size)]
    invariant every id: Id {
      if restored.look_up(id) is some(survivor) { @look_up(survivor.id) == @look_up(id) }
    }

    invariant every done in rows[..at] {
      if done is :absorbed(id, survivor) { restored.are_merged(id, survivor) }
    }

    restored.restore(row)
  }

  // Each identifier is back with its survivor, and nobody in that group can win against it.
  prove every at, profile in @profiles {
    restored.are_merged(profile.id, @profiles[@survivor_of(at)].id)
  }

  prove every profile in @profiles { restored.look_up(profile.id) == @look_up(profile.id) }
  restored
}

// All the profiles, and then a row for each one that isn't its own survivor.
fn Directory.saved_rows(self) -> List<SnapshotRow> {
  claim result.size >= @profiles.size
  claim every at, profile in @profiles { result[at] == :profile(profile) }
  claim every at in @profiles.size..result.size {
    result[at] is :absorbed(id, survivor) and @are_merged(id, survivor)
  }

  claim every at, profile in @profiles {
    survivor = @survivor_of(at)
    survivor == at or result.has(:absorbed(profile.id, @profiles[survivor].id))
  }

  var rows = List<SnapshotRow>()
  @each_row(row => rows.push(row))
  rows
}
