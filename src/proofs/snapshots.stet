// Proves that a snapshot loses nothing. The server doesn't call these functions. They call
// `each_row` and `restore` as server/state_machine does, without the disk in between.
part of directory

// Every identifier keeps its record and its survivor, every mark stands, and no other appears. A
// snapshot that was saved here never reaches the panics in `restore`.
pub fn Directory.through_snapshot(self) -> Directory {
  claim never panics
  claim every id: Id {
    result.record(id) == @record(id) and result.look_up(id) == @look_up(id)
  }

  claim result.has_marks_of(self)

  rows = @saved_rows()
  var restored = Directory.new()
  for at, row in rows[..@profiles.size] {
    invariant restored.profiles == @profiles[..at] and restored.is_within(self)

    restored.restore_profile(row, self)
  }

  links = rows[@profiles.size..]
  for at, row in links {
    // Only true groups are joined, only true marks are made, and no row is undone.
    invariant restored.profiles == @profiles and restored.is_within(self)
    invariant every done in links[..at] { restored.bears_out(done) }

    restored.restore_link(row, self)
  }

  proof is_complete(restored, self, links)
  restored
}

// Whether this row of a merge or a mark is true here.
spec fn Directory.bears_out(self, row: SnapshotRow) -> Bool {
  match row {
    :profile(_) => false
    :absorbed(id, survivor) => @are_merged(id, survivor)
    :apart(a, b) => @is_marked(a, b)
  }
}

// Whether every merge and every mark here is also in `whole`.
spec fn Directory.is_within(self, whole: Directory) -> Bool {
  every a: Id, b: Id {
    (not @are_merged(a, b) or whole.are_merged(a, b))
      and (not @is_marked(a, b) or whole.is_marked(a, b))
  }
}

spec fn Directory.has_merges_in(self, rows: [SnapshotRow]) -> Bool {
  every at, profile in @profiles {
    survivor = @survivor_of(at)
    survivor == at or rows.has(:absorbed(profile.id, @profiles[survivor].id))
  }
}

spec fn Directory.has_marks_in(self, rows: [SnapshotRow]) -> Bool {
  every a: Id, b: Id {
    if @is_marked(a, b) { rows.has(:apart(a, b)) or rows.has(:apart(b, a)) }
  }
}

// The profiles come back in order, each as a group of its own.
fn Directory.restore_profile(edit self, row: SnapshotRow, whole: Directory) {
  proved require @profiles.size < whole.profiles.size, @profiles == whole.profiles[..@profiles.size]
  proved require @is_within(whole), row == :profile(whole.profiles[@profiles.size])
  claim never panics
  claim @profiles == whole.profiles[..old @profiles.size + 1] and @is_within(whole)

  @restore(row)
}

fn Directory.restore_link(edit self, row: SnapshotRow, whole: Directory) {
  proved require @profiles == whole.profiles, @is_within(whole), whole.bears_out(row)
  claim never panics
  claim @profiles == whole.profiles and @is_within(whole) and @bears_out(row)
  claim every earlier: SnapshotRow {
    if (old self).bears_out(earlier) { @bears_out(earlier) }
  }

  prove every id: Id { @record(id) == whole.record(id) }

  // No mark in the whole is inside one of its groups, so no row runs into another.
  prove every a: Id, b: Id {
    if whole.is_marked(a, b) { not whole.are_merged(a, b) }
  }

  prove if row is :absorbed(id, survivor) {
    every mark: Mark { not @stands_between(mark, id, survivor) }
  }

  @restore(row)
}

proof fn is_complete(restored: Directory, whole: Directory, links: [SnapshotRow]) {
  require restored.profiles == whole.profiles, restored.is_within(whole)
  require whole.has_merges_in(links), whole.has_marks_in(links)
  require every row in links { restored.bears_out(row) }
  claim every id: Id {
    restored.record(id) == whole.record(id) and restored.look_up(id) == whole.look_up(id)
  }

  claim restored.has_marks_of(whole)

  // Each identifier is back with its survivor, and nobody in that group can win against it.
  prove every at, profile in whole.profiles {
    restored.are_merged(profile.id, whole.profiles[whole.survivor_of(at)].id)
  }

  prove every profile in whole.profiles {
    restored.look_up(profile.id) is some(survivor) and whole.are_merged(profile.id, survivor.id)
  }

  prove every profile in whole.profiles {
    restored.look_up(profile.id) == whole.look_up(profile.id)
  }
}

// All the profiles, then a row for each one that isn't its own survivor, and one for each mark.
fn Directory.saved_rows(self) -> List<SnapshotRow> {
  claim result.size >= @profiles.size
  claim every at, profile in @profiles { result[at] == :profile(profile) }
  claim every at in @profiles.size..result.size { @bears_out(result[at]) }
  claim every at, profile in @profiles {
    survivor = @survivor_of(at)
    survivor == at or result.has(:absorbed(profile.id, @profiles[survivor].id))
  }

  claim every a: Id, b: Id {
    if @is_marked(a, b) { result.has(:apart(a, b)) or result.has(:apart(b, a)) }
  }

  var rows = List<SnapshotRow>()
  @each_row(row => rows.push(row))
  rows
}
