import ../share/course { Checkpoint }

// Each letter, and the ways in which it may be written or typed.
const letters: List<List<Text>> = [
  ["a", "A", "á", "Ä", "a\u{301}"],
  ["e", "E", "ê", "É", "e\u{302}"],
  ["n", "N", "ñ", "Ñ", "n\u{303}"],
]

const gaps: List<Text> = ["", " ", "\t", "\u{a0}", "\u{2009}", "\u{3000}"]

pub type Letter = Int where 0 <= it < 3
pub type Form = Int where 0 <= it < 5
pub type Gap = Int where 0 <= it < 6
pub type Strokes = List<(Letter, Form, Gap)> where it.size <= 3

pub fn written(strokes: Strokes) -> Text {
  strokes.map(((letter, form, gap)) => "{letters[letter][form]}{gaps[gap]}").join("")
}

pub fn plainly(strokes: Strokes) -> Text { strokes.map(it => copy letters[it.0][0]).join("") }

test "two words match just when they have the same letters" (typed: Strokes, posted: Strokes) {
  has_same_letters = typed.map(it => it.0) == posted.map(it => it.0)
  expect is_match(written(typed), written(posted)) == (has_same_letters and typed.size > 0)
}

test "a word matches itself however it's written" (word: Strokes) {
  expect is_match("{written(word)}x", "{plainly(word)}x")
}

test "a sheet proves a checkpoint just when it has the letters of either word" (
  typed: Strokes,
  first: Strokes,
  second: Strokes?,
) {
  cairn = Checkpoint { number: 1, valley_id: "v", name: "Cairn", clue: "", points: 10 }
  var sheet = Sheet { words: Map() }, posted = Map<Int, Posted>()
  sheet.words[1] = "x{written(typed)}"
  posted[1] = Posted { first: "x{written(first)}", second: second.map(it => "x{written(it)}") }
  is_right = plainly(typed) == plainly(first) or plainly(typed) == second.map(it => plainly(it))
  expect mark(sheet, Course { checkpoints: [cairn] }, posted).has(1) == is_right
}

expect is_match(each("blue\tbell", "blue\u{2009}bell"), "bluebell")

test "no character that can't be seen makes a word wrong, or is a word by itself" {
  for code in 0..=0x10ffff {
    unseen = Char.of(code) else continue
    if unseen.is_space() or unicode.is_default_ignorable(unseen) {
      expect is_match("blue{unseen}bell{unseen}", "bluebell")
      expect is_match("bluebell", "{unseen}bluebell") and not is_match("{unseen}", "{unseen}")
    }
  }
}
