// Characters that can't be seen, which pasted text often has.
import unicode

// A tab or a line break is a space, and not one of these. U+2800 is the Braille blank, and U+FFFC
// stands in for a picture.
pub fn is_unseen(letter: Char) -> Bool {
  not letter.is_space()
    and (letter is '\u{2800}' | '\u{fffc}'
      or unicode.category(letter) is :control | :format
      or unicode.is_default_ignorable(letter))
}

pub fn looks_blank(text: Str) -> Bool { text.chars.all(it => it.is_space() or is_unseen(it)) }
