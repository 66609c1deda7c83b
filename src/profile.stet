// One imported record of a graduate, and which of two such records survives a merge.
import time

// `recorded` is the date on the source record, and not that of the import.
pub data Profile { id: Id, recorded: time.Date, name: Name }

// ## Names

const max_name_size = 512

// What saved data may hold. Narrowing this could keep an earlier build's data from loading.
pub type Name = Text where is_name(it)

// What a request may give: any Name but an invisible one.
pub type NewName = Name where not is_invisible(it)

fn is_name(text: Str) -> Bool {
  1 <= text.size <= max_name_size
    and not text.chars.any(char => is_barred(char))
    and not is_only_hints(text)
}

// A name is sent back inside a line, so it can't hold a line ending or another control character.
fn is_barred(char: Char) -> Bool { char.is_unsafe_to_print() and not is_direction_hint(char) }

// Unicode's three directional marks, which have nothing to do with the marks that keep people
// apart. Each acts as an invisible letter. Unlike an override, it can't reverse a word's letters.
fn is_direction_hint(char: Char) -> Bool { char is '\u{200e}' | '\u{200f}' | '\u{61c}' }

pub fn is_invisible(text: Str) -> Bool {
  text.chars.all(char => {
    char.is_space()
      or is_direction_hint(char)
      or char is '\u{ad}' | '\u{200b}'..='\u{200d}' | '\u{2060}' | '\u{feff}'
  })
}

// The invisible names that no build has ever saved: those with a direction hint, and nothing else
// but spaces. Earlier builds accepted the others, such as a lone no-break space.
fn is_only_hints(text: Str) -> Bool {
  text.chars.all(char => is_direction_hint(char) or char.is_space())
    and text.chars.any(char => is_direction_hint(char))
}

// ## Identifiers

const max_id_size = 64

pub type Id = Text where is_id(it)

fn is_id(text: Str) -> Bool {
  1 <= text.size <= max_id_size and text.bytes.all(byte => byte is '!'..='~')
}

// A shorter identifier is lower, so that 9 comes before 10. Those of one length go by ASCII order.
pub fn sort_key(id: Id) -> (Size, Str) { (id.size, id[..]) }

pub fn is_below(a: Id, b: Id) -> Bool {
  claim result == spec_is_below(a, b)

  sort_key(a) < sort_key(b)
}

// The same order, for claims. It doesn't call `sort_key`, so that one slip can't change both.
pub spec fn spec_is_below(a: Id, b: Id) -> Bool { a.size < b.size or (a.size == b.size and a < b) }

// ## The survivor

// Whether `a` survives a merge with `b`. The earliest record wins, and then the lowest identifier.
pub fn outranks(a: Profile, b: Profile) -> Bool {
  if a.recorded != b.recorded { return a.recorded < b.recorded }
  is_below(a.id, b.id)
}

pub fn choose_survivor(a: Profile, b: Profile) -> Profile {
  claim result == a or result == b
  claim result.recorded <= a.recorded and result.recorded <= b.recorded
  claim if a.recorded == b.recorded {
    not spec_is_below(a.id, result.id) and not spec_is_below(b.id, result.id)
  }

  if outranks(b, a) { b } else { a }
}

// The directory never holds two different profiles with one identifier.
pub proof fn argument_order_is_ignored(a: Profile, b: Profile) {
  require a.id != b.id or a == b

  claim choose_survivor(a, b) == choose_survivor(b, a)
}

pub proof fn grouping_is_ignored(a: Profile, b: Profile, c: Profile) {
  claim choose_survivor(choose_survivor(a, b), c) == choose_survivor(a, choose_survivor(b, c))
}
