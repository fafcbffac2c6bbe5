// The made-up identifiers that staff choose. They have no capitals, spaces or accents, so that two
// spellings can't register one person twice.

const id_bytes = ascii_set("abcdefghijklmnopqrstuvwxyz0123456789-")

fn is_id(text: Str) -> Bool {
  1 <= text.size <= 40 and text.bytes.all(byte => id_bytes.has(byte))
}

pub type HouseholdId = Text where is_id(it), "must be 1 to 40 small letters, digits or hyphens"
pub type PersonId = Text where is_id(it), "must be 1 to 40 small letters, digits or hyphens"

pub type FoodId = Text where is_id(it), "must be 1 to 40 small letters, digits or hyphens"

expect is_id("h-0042")
expect not is_id(each("", "H-1", "h 1", "h/1", "é", "h".repeat(41)))
