// What things are called.

// A price look-up number, such as 4011 for bananas. A store's own codes may be longer.
pub type Plu = Int where 1 <= it <= 999_999_999_999_999

// What people read, as on a tile.
pub type Name = Text
  where it.char_count() <= 100 and not it.is_blank(), "must be 1 to 100 characters, and not blank"

const slug_bytes = ascii_set("abcdefghijklmnopqrstuvwxyz0123456789-_")

// An id that head office chooses, and that goes in a path.
pub type Slug = Text
  where 1 <= it.size <= 64 and it.bytes.all(byte => slug_bytes.has(byte)),
    "must be 1 to 64 lower-case letters, digits, hyphens or underscores"
