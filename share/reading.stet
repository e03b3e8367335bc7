// Whether what someone typed can be read. There are two rules, which differ over an accent with no
// letter: it can be seen, so it may name a valley, but it spells nothing, so it can't name a team.
//
// The types Name, UserName, Word and Reason only ask for Stet's `is_blank` to be false. That's
// weaker than either rule, since it misses most invisible characters. It has to stay so, or what an
// earlier release saved might not open. So the calls apply these rules to what's newly typed.
import text_search
import unicode

// The rule for the name of an event, a valley, a checkpoint or a person, and for whether a box on a
// sheet is filled in: there's more than spaces and invisible characters.
pub fn is_visible(text: Str) -> Bool {
  text.chars.any(it => not it.is_space() and not is_unseen(it))
}

// The stricter rule, for a checkpoint's word, a team's name and a ruling's reason: there's more
// than spaces, invisible characters and accents.
pub fn has_spelling(text: Str) -> Bool { not spelling(text).is_empty() }

expect is_visible("\u{301}") and not has_spelling("\u{301}")
expect not is_visible(each("", " \t", "\u{200b}", "\u{2800}")) and has_spelling(each("é", "?"))

// What's compared of a word or a team's name. Words are copied in the rain and typed on phones, so
// capitals, accents and spaces don't count. Nor does a character that can't be seen. Those and the
// spaces go first, since one could keep apart the two halves of a letter such as й.
pub fn spelling(text: Str) -> Text {
  var letters = ""
  for letter in text.chars {
    if not letter.is_space() and not is_unseen(letter) { letters.push_char(letter) }
  }

  text_search.fold(unicode.name_key(letters))
}

// Pasted text often has these. A tab or a line break is a space, and not one of them. U+2800 is the
// Braille blank, and U+FFFC stands in for a picture.
pub fn is_unseen(letter: Char) -> Bool {
  not letter.is_space()
    and (letter is '\u{2800}' | '\u{fffc}'
      or unicode.category(letter) is :control | :format
      or unicode.is_default_ignorable(letter))
}
