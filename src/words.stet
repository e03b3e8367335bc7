// The words that are posted at checkpoints, and how a team's are checked against them.
import text_search
import unicode
import ../share/course { CheckpointNumber, Course }
import ../share/detours { Detour }

pub type Word = Text
  where not it.is_blank() and it.char_count() <= 40, "Enter a word of up to 40 characters."

pub type Answer = Text where it.char_count() <= 40, "No word is longer than 40 characters."

// The words are by checkpoint number, so there's no room for a second guess at one.
pub data Sheet { words: Map<Int, Answer>, detour: Detour? = none }

// Returns the numbers of the checkpoints that the sheet proves.
pub fn mark(sheet: Sheet, course: Course, posted: Map<Int, Word>) -> List<CheckpointNumber> {
  claim every checkpoint in course.checkpoints {
    result.has(checkpoint.number)
      == (sheet.words.get(checkpoint.number) is some(answer)
        and posted.get(checkpoint.number) is some(correct)
        and is_match(answer, correct))
  }

  course.checkpoints.map(checkpoint => checkpoint.number).filter(number => {
    sheet.words.get(number) is some(typed)
      and posted.get(number) is some(word)
      and is_match(typed, word)
  })
}

// Words are copied in the rain and typed on phones, so capitals, accents and spaces don't count.
// Nor does a character that can't be seen, which pasted text often has.
pub fn spelling(word: Str) -> Text {
  var letters = ""
  for letter in text_search.fold(unicode.name_key(word)).chars {
    if not letter.is_space() and not unicode.is_default_ignorable(letter) {
      letters.push_char(letter)
    }
  }

  letters
}

pub fn is_match(typed: Str, posted: Str) -> Bool {
  typed_spelling = spelling(typed)
  not typed_spelling.is_empty() and typed_spelling == spelling(posted)
}

expect is_match(" Blue bell ", "BLUEBELL")
  and is_match("arete", "Arête")
  and is_match("ЁЛКА", "ёлка")

expect not is_match("bluebel", "bluebell") and not is_match("raven bluebell", "bluebell")
expect not is_match("", "\u{a0}")
