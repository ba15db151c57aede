// What was typed after `/`. It matches a text that has all of its words, in any order and case.
import unicode

pub type Query { words: List<Text> }

pub fn Query.new(typed: Str) -> Query {
  Query { words: unicode.lower(typed).words().map(word => copy word) }
}

pub fn Query.is_empty(self) -> Bool { @words.is_empty() }

pub fn Query.matches(self, text: Str) -> Bool {
  lowered = unicode.lower(text)
  @words.all(word => lowered.contains(word))
}

expect Query(" ").is_empty() and Query("").matches("anything")
expect Query("zola ÉMILE").matches("Émile Zola") and not Query("zola emma").matches("Émile Zola")
