// Tells a damaged save or file from one that's intact.
import json { Json }

// Whether a value that has been decoded is one that the page could have made.
pub trait Checked { is_intact(self) -> Bool }

// This is none if the text is damaged. A name that the page has never written counts, since passing
// over that field would lose what's in it.
pub fn read_intact<T: Json + Owned + Checked>(text: Str) -> T? {
  value = json.decode_strict<T>(text) catch _ { return none }
  if value.is_intact() { value } else { none }
}
