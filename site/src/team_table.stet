// A table of teams, for the desk and the standings, and the rule by which it's searched.
import fields
import format { Flat }
import text_search
import extra/data_table { Column }
import ../../share/entrant { Label }
import ../../share/reading { is_unseen }

// This adds the first column, whose field is "team", to the `columns` for T's own fields. A search
// finds a row by its team's number and name, and by the texts that are `also_searched`.
//
// data_table's own search looks for each word by itself, in times and scores too, and can't be
// replaced. So it's given just the rows that `finds` picks. It still searches those, and keeps them
// all, since each has what was typed in its `found_by`. That goes with the first column, which is
// the one that can't be hidden.
pub view TeamTable<T: fields.Fields + Owned + Copy>(
  rows: List<T>,
  id_of: fn(T) -> Text,
  team_of: fn(T) -> Label,
  also_searched: fn(T) -> List<Text>,
  columns: List<Column>,
  cell: view(T, Text),
  label: Str,
  empty: Str,
  ...div,
) {
  var query = data_table.Query {}
  live found = rows.filter_map(row => {
    team = team_of(row)
    if not finds(@query.search, team.number, [team.name] + also_searched(row)) { return none }
    some(Found { team: team.name, found_by: @query.search, row: Flat(copy row) })
  })

  live all_columns =
    [data_table.column("team", "Team", cell_class: "wrap", also_shows: ["found_by"])] + columns
  live table = data_table.table(
    @found,
    it => id_of(it.row.value),
    @all_columns,
    @query,
    on.query: @query = value,
  )

  <data_table.DataTable table={@table} label={label} empty={empty} ...>
    view cell(it, field) { cell(it.row.value, field) }
  </data_table.DataTable>
}

// `Flat` lets a column name the row's fields with no prefix, so none may share a name with these.
data Found<T> { team: Text, found_by: Text, row: Flat<T> }

Found<T: fields.Fields> is fields.Fields

// `texts` are the team's name, and whatever else may be searched.
fn finds(typed: Str, number: Size, texts: [Text]) -> Bool {
  wanted = as_read(typed)
  wanted.is_empty()
    or (wanted.strip_prefix("team") else wanted).trim() == "{number}"
    or texts.any(text => as_read(text).contains(wanted))
}

// Leaves out capitals, accents and what can't be seen, and makes each run of spaces one space.
fn as_read(text: Str) -> Text {
  var seen = ""
  for letter in text.chars {
    if letter.is_space() { seen.push(' ') } else if not is_unseen(letter) { seen.push_char(letter) }
  }

  text_search.fold(seen).words().list().join(" ")
}

expect finds(each("", " ", "27 ", " TEAM  27", "Team27", "g t", "cafe", "\u{200b}"), 27, [
  "Bog  Trotters", "Café",
])

expect finds("goats", 1, [each("Go\u{2800}ats", "Go\u{200b}ats")])
  and finds("go\u{1}ats", 1, ["Goats"])

expect not finds(each("2", "270", "+27", "team", "27 bog", "gt", "trotters cafe"), 27, [
  "Bog Trotters", "Café",
])
