// What things are called.

// A price look-up number, such as 4011 for bananas. A store's own codes may be longer.
pub type Plu = Int where 1 <= it <= 999_999_999_999_999

// What people read, as on a tile.
pub type Name = Text
  where it.char_count() <= 100 and not it.is_blank(), "must be 1 to 100 characters, and not blank"
