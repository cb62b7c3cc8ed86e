// Comparing the names that people type.
import unicode

// Names that differ only in their capitals or their spaces have the same key.
pub fn name_key(name: Str) -> Text { unicode.name_key(unicode.words(name).join(" ")) }

pub fn is_same_name(first: Str, second: Str) -> Bool { name_key(first) == name_key(second) }

expect is_same_name(" car  PARK", "Car park") and is_same_name("ZOË", "zoë")
expect not is_same_name("Car park", "Carpark")
