// Why the size of a group's list is the number of identifiers that a merge absorbs.
part of directory

// If a list has the position of each profile that passes a test, once, then its size counts them.
proof fn count_by_positions(profiles: [Profile], positions: [Size], passes: fn(Profile) -> Bool) {
  require positions.all_distinct(at => at), every at in positions { at < profiles.size }
  require every at, profile in profiles { passes(profile) == positions.has(at) }
  claim profiles.count(passes) == positions.size

  count_up_to(profiles, positions, passes, profiles.size)
}

proof fn count_up_to(
  profiles: [Profile],
  positions: [Size],
  passes: fn(Profile) -> Bool,
  end: Int,
) {
  require positions.all_distinct(at => at), 0 <= end <= profiles.size
  require every at, profile in profiles { passes(profile) == positions.has(at) }
  claim profiles[..end].count(passes) == positions.count(at => at < end)
  decreases end

  if end > 0 { count_up_to(profiles, positions, passes, end - 1) }
}
