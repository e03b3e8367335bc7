import unicode
import ../share/course { Checkpoint }

// Each letter, and the ways in which it may be written or typed.
const letters: List<List<Text>> = [
  ["a", "A", "á", "Ä", "a\u{301}"],
  ["e", "E", "ê", "É", "e\u{302}"],
  ["n", "N", "ñ", "Ñ", "n\u{303}"],
]

const gaps: List<Text> = ["", " ", "\t", "\u{a0}", "\u{2009}", "\u{3000}"]

pub type Letter = Int where 0 <= it < 3
pub type Form = Int where 0 <= it < 5
pub type Gap = Int where 0 <= it < 6
pub type Strokes = List<(Letter, Form, Gap)> where it.size <= 3

pub fn written(strokes: Strokes) -> Text {
  strokes.map(((letter, form, gap)) => "{letters[letter][form]}{gaps[gap]}").join("")
}

pub fn plainly(strokes: Strokes) -> Text { strokes.map(it => copy letters[it.0][0]).join("") }

test "two words match just when they have the same letters" (typed: Strokes, posted: Strokes) {
  has_same_letters = typed.map(it => it.0) == posted.map(it => it.0)
  expect is_match(written(typed), written(posted)) == (has_same_letters and typed.size > 0)
}

test "a word matches itself however it's written" (word: Strokes) {
  expect is_match("{written(word)}x", "{plainly(word)}x")
}

test "a sheet proves a checkpoint just when it has the letters of either word" (
  typed: Strokes,
  first: Strokes,
  second: Strokes?,
) {
  cairn = Checkpoint { number: 1, valley_id: "v", name: "Cairn", clue: "", points: 10 }
  var sheet = Sheet { words: Map() }, posted = Map<Int, Posted>()
  sheet.words[1] = "x{written(typed)}"
  posted[1] = Posted { first: "x{written(first)}", second: second.map(it => "x{written(it)}") }
  is_right = plainly(typed) == plainly(first) or plainly(typed) == second.map(it => plainly(it))
  expect mark(sheet, Course { checkpoints: [cairn] }, posted).has(1) == is_right
}

expect is_match(each("blue\tbell", "blue\u{2009}bell"), "bluebell")

// The characters that don't count, by Unicode's own lists and not the app's.
fn uncounted() -> Set<Int> {
  var codes = Set.of([0x2800, 0xfffc])
  for property in ["White_Space", "Default_Ignorable_Code_Point", "Control", "Format"] {
    ranges = unicode.property_ranges(property) else never
    for i in 0..ranges.size by 2 {
      for code in ranges[i]..=ranges[i + 1] { _ = codes.add(code) }
    }
  }

  codes
}

test "no character that can't be seen makes a word wrong, or is a word by itself" {
  for code in uncounted() {
    unseen = Char.of(code) else never
    expect is_match("blue{unseen}bell{unseen}", "bluebell")
    expect is_match("bluebell", "{unseen}bluebell") and not is_match("{unseen}", "{unseen}")
  }
}

// Each pair is one letter, though it's typed as two characters: ê, й, が and 가.
test "a character that doesn't count changes no match, even in the middle of a letter" {
  (start, end) =
    each(("e", "\u{302}"), ("и", "\u{306}"), ("か", "\u{3099}"), ("\u{1100}", "\u{1161}"))
  for code in uncounted() {
    expect spelling("{start}{Char.of(code) else never}{end}") == spelling("{start}{end}")
  }
}

test "every other letter, digit, punctuation mark and symbol counts" {
  left_out = uncounted()
  for code in 0..=0x1ffff {
    letter = Char.of(code) else continue

    // Arabic's tatweel only stretches a word, and is dropped as an accent is.
    if left_out.has(code) or letter == '\u{640}' { continue }
    if unicode.is_letter(letter)
        or unicode.is_digit(letter)
        or unicode.is_punctuation_or_symbol(letter) {
      expect is_match("{letter}", "{letter}") and not is_match("raven{letter}", "raven")
    }
  }
}
