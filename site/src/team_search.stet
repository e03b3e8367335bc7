// Which teams a search finds.
//
// A table's own search looks for each word by itself, in times and scores too. So a screen gives
// its table just the rows that are found here. The table still searches those, and keeps them all,
// since each has what was typed in its `found_by`.
import text_search
import ../../share/reading { is_unseen }

// `texts` are the team's name, and whatever else may be searched.
pub fn finds(typed: Str, number: Size, texts: [Text]) -> Bool {
  wanted = as_read(typed)
  wanted.is_empty()
    or (wanted.strip_prefix("team") else wanted).trim() == "{number}"
    or texts.any(text => as_read(text).contains(wanted))
}

// Leaves out capitals, accents and what can't be seen, and makes each run of spaces one space.
fn as_read(text: Str) -> Text {
  var seen = ""
  for letter in text.chars {
    if letter.is_space() { seen.push(' ') } else if not is_unseen(letter) { seen.push_char(letter) }
  }

  text_search.fold(seen).words().list().join(" ")
}

expect finds(each("", " ", "27 ", " TEAM  27", "Team27", "g t", "cafe", "\u{200b}"), 27, [
  "Bog  Trotters", "Café",
])

expect finds("goats", 1, [each("Go\u{2800}ats", "Go\u{200b}ats")])
  and finds("go\u{1}ats", 1, ["Goats"])

expect not finds(each("2", "270", "+27", "team", "27 bog", "gt", "trotters cafe"), 27, [
  "Bog Trotters", "Café",
])
