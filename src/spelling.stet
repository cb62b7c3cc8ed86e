// Comparing the names that people type.
import unicode

// Names that differ only in their capitals or their spaces have the same key.
pub fn name_key(name: Str) -> Text { unicode.name_key(unicode.words(name).join(" ")) }

pub fn is_same_name(first: Str, second: Str) -> Bool { name_key(first) == name_key(second) }

// Returns the names that are the same as another in the list, as each was typed.
pub fn shared_names(names: [Text]) -> Set<Text> {
  var first_by_key = Map<Text, Text>(), shared = Set<Text>()
  for name in names {
    key = name_key(name)
    if first_by_key.get(key) is some(first) {
      _ = shared.add(first)
      _ = shared.add(name)
    } else {
      first_by_key[key] = name
    }
  }

  shared
}

expect is_same_name(" car  PARK", "Car park") and is_same_name("ZOË", "zoë")
expect not is_same_name("Car park", "Carpark")
