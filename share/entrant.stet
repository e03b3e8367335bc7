// What's known about a team.
import ./announcement { Name, Terms }

pub type Members = Text where it.char_count() <= 200, "Keep the list to 200 characters."

pub data Entry { name: Name, members: Members = "" }

// What a team is known by, wherever it's named.
pub data Label { key number: Size, name: Name }

pub fn Label.new(number: Size, entry: Entry) -> Label { Label { number, name: entry.name } }

// For a sentence or a title. The number comes first, where nothing in the name can move it, and the
// marks that would reverse the rest of the sentence are left out.
pub fn Label.text(self) -> Text {
  var plain = ""
  for letter in @name.chars {
    if letter is not '\u{202a}'..='\u{202e}' | '\u{2066}'..='\u{2069}' { plain.push_char(letter) }
  }

  "Team {@number} ({plain})"
}

// When a team left and returned, as far as a marshal has recorded it.
pub data Times { left_at: Moment? = none, returned_at: Moment? = none }
  where are_in_order(left_at, returned_at), "A team has to leave before it returns."

pub fn are_in_order(left_at: Moment?, returned_at: Moment?) -> Bool {
  returned = returned_at else return true
  left_at is some(left) and left <= returned
}

// This is none until the team is back.
pub fn Times.time_out(self) -> Duration? { (try @returned_at) - (try @left_at) }

// When its time limit runs out, which is none until the team has left.
pub fn Times.back_by(self, terms: Terms) -> Moment? { (try @left_at) + 1m * terms.time_limit }
