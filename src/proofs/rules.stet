// Rules that hold of every directory, since they follow from the claims on its type.
part of directory

pub proof fn survivor_finds_itself(directory: Directory, id: Id) {
  claim if directory.look_up(id) is some(survivor) {
    directory.look_up(survivor.id) == survivor and directory.record(survivor.id) == survivor
  }
}

// This says who survives from the groups alone, so the order of the merges can't matter.
pub proof fn earliest_record_survives(directory: Directory, id: Id) {
  claim if directory.look_up(id) is some(survivor) and directory.record(id) is some(own) {
    survivor.recorded <= own.recorded and choose_survivor(survivor, own) == survivor
  }
}

// This holds of every directory, so no chain of merges can get around a mark.
pub proof fn marked_pair_is_apart(directory: Directory, a: Id, b: Id) {
  claim if directory.is_marked(a, b) {
    directory.is_marked(b, a)
      and directory.look_up(a) is some(x)
      and directory.look_up(b) is some(y)
      and x.id != y.id
  }
}
