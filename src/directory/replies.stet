// What the directory's operations return, or fail with.
part of directory

pub type Refusal = id_taken | unknown_id | same_person | kept_apart(Mark)

// This many of the longest identifiers fit in a log's field of 1,000 bytes. With no limit, a huge
// group that's absorbed again and again would fill the log.
const max_listed = 15

// What a merge did. An identifier is absorbed if the merge gave it a new survivor.
pub data Merge {
  survivor: Id,
  absorbed: List<Id>,  // At most `max_listed` of them, beginning with their former survivor.
  absorbed_count: Size,
}

// What a correction did. It has a succession only if it gave its group another survivor.
pub data Correction { old_date: time.Date, succession: Succession? }

pub data Succession { survivor: Id, former_survivor: Id }

// What a merge would do.
pub data Preview { survivor: Id, absorbed_count: Size }

// The size of a whole group, and one page of its identifiers.
pub data Members { size: Size, page: List<Id> }
