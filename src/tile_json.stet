// Writes the JSON of anything that holds a tree of tiles: a menu, a layout or a proposal.
import json { Json }

pub fn encode<T: Json>(value: T) -> Text {
  json.encode_deep(value) catch _ { panic("a menu has too few levels to be too deep for JSON") }
}
