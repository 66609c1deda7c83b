// All the profiles. Nothing here waits or uses a port.
import bytes { Bytes }
import server/state_machine
import ./profile { Id, Profile }

pub type Directory {
  profiles: List<Profile> = [],  // These are never changed or removed.
  positions: Map<Id, Size> = Map(),
}

pub type Refusal = id_taken

pub fn Directory.new() -> Directory { Directory {} }

pub fn Directory.look_up(self, id: Id) -> Profile? { @profiles[try @positions.get(id)] }

// Adding the very same profile again changes nothing, so that an import can be repeated.
pub fn Directory.add(edit self, profile: Profile) {
  if @positions.get(profile.id) is some(position) {
    if @profiles[position] != profile { fail Refusal.id_taken }
    return
  }

  @positions[profile.id] = @profiles.size
  @profiles.push(profile)
}

// ## Snapshots

// A snapshot holds only the facts, so the layout in memory can change without a migration.
pub type SnapshotRow = profile(Profile)

pub SnapshotRow is Bytes

pub Directory is state_machine.InRows {
  Row = SnapshotRow

  fn each_row(self, save: fn(take SnapshotRow)) {
    for profile in @profiles { save(:profile(profile)) }
  }

  fn restore(edit self, row: SnapshotRow) {
    match row {
      :profile(profile) => @add(profile) catch _ { panic("a snapshot has each identifier once") }
    }
  }
}
