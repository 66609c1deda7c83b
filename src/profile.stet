// One imported record of a graduate.
import time

const max_id_size = 64
const max_name_size = 512

pub type Id = Text where is_id(it)
pub type Name = Text where is_name(it)

// `recorded` is the date on the source record, and not that of the import.
pub data Profile { id: Id, recorded: time.Date, name: Name }

fn is_id(text: Str) -> Bool {
  1 <= text.size <= max_id_size and text.bytes.all(byte => byte is '!'..='~')
}

// A name is sent back inside a line, so it can't hold a line ending or another control character.
fn is_name(text: Str) -> Bool {
  1 <= text.size <= max_name_size and not text.chars.any(char => char.is_unsafe_to_print())
}
