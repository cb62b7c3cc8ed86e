// The rule for every search that someone types: a text matches if it has each of the words, in any
// order and whatever their capitals or accents.
import text_search
import unicode

pub type Search { words: List<Text> }

pub fn Search.new(typed: Str) -> Search {
  Search { words: unicode.words(typed).map(it => Text(it)) }
}

pub fn Search.is_empty(self) -> Bool { @words.is_empty() }

pub fn Search.matches(self, text: Str) -> Bool {
  @words.all(word => text_search.contains(text, word))
}
