// The words that are posted at checkpoints, and how a team's are checked against them.
import json { Json }
import server/store
import ../share/course { CheckpointNumber, Course }
import ../share/detours { Detour }
import ../share/reading { spelling }

pub type Word = Text
  where not it.is_blank() and it.char_count() <= 40, "Enter a word of up to 40 characters."

// A checkpoint's words. The second is for a spare sign, and either one proves the checkpoint.
pub data Posted { first: Word, second: Word? = none }

// Whoever may see the first word may see the second.
pub Posted is Json

// An earlier release saved just the first word.
pub Posted is store.Row {
  version = 2
  fn upgrade(take old: Word) -> Posted { Posted { first: old } }
}

pub fn Posted.accepts(self, typed: Str) -> Bool {
  is_match(typed, @first) or (@second is some(second) and is_match(typed, second))
}

// What a team types in one box of its sheet.
pub type Answer = Text where it.char_count() <= 40, "No word is longer than 40 characters."

// The words are by checkpoint number, so there's no room for a second guess at one.
pub data Sheet { words: Map<Int, Answer>, detour: Detour? = none }

// Returns the numbers of the checkpoints that the sheet proves.
pub fn mark(sheet: Sheet, course: Course, posted: Map<Int, Posted>) -> List<CheckpointNumber> {
  claim every checkpoint in course.checkpoints {
    result.has(checkpoint.number)
      == (sheet.words.get(checkpoint.number) is some(answer)
        and posted.get(checkpoint.number) is some(correct)
        and (is_match(answer, correct.first)
          or (correct.second is some(second) and is_match(answer, second))))
  }

  course.checkpoints.map(checkpoint => checkpoint.number).filter(number => {
    sheet.words.get(number) is some(typed)
      and posted.get(number) is some(correct)
      and correct.accepts(typed)
  })
}

pub fn is_match(typed: Str, posted: Str) -> Bool {
  typed_spelling = spelling(typed)
  not typed_spelling.is_empty() and typed_spelling == spelling(posted)
}

expect is_match(" Blue bell ", "BLUEBELL")
  and is_match("arete", "Arête")
  and is_match("ЁЛКА", "ёлка")

expect not is_match("bluebel", "bluebell") and not is_match("raven bluebell", "bluebell")
expect not is_match("", "\u{a0}")
