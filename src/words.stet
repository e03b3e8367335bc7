// The words that are posted at checkpoints, and how they're compared.
import text_search
import unicode

pub type Word = Text
  where not it.is_blank() and it.char_count() <= 40, "Enter a word of up to 40 characters."

// Words are copied in the rain and typed on phones, so capitals, accents and spaces don't count.
fn spelling(word: Str) -> Text { text_search.fold(unicode.name_key(word)).replace(" ", "") }

pub fn is_match(typed: Str, posted: Str) -> Bool {
  typed_spelling = spelling(typed)
  not typed_spelling.is_empty() and typed_spelling == spelling(posted)
}

expect is_match(" Blue bell ", "BLUEBELL")
  and is_match("arete", "Arête")
  and is_match("ЁЛКА", "ёлка")

expect not is_match("bluebel", "bluebell") and not is_match("raven bluebell", "bluebell")
expect not is_match("", "\u{a0}")
