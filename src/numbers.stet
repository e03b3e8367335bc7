// Numbering an event's teams. Any name can be imitated, so a marshal goes by the number.
import server/rules
import ./state { database, State, Team }

// Returns the event's next number, which is then that team's for good.
pub fn take_next(edit db: State, event_id: Str, team_id: Str) -> Size {
  number = Size(db.team_numbers.count_under(event_id) + 1)
  db.team_numbers.insert((event_id, number), team_id)
  number
}

// Gives a number to each team from before teams had them. The order in which they entered wasn't
// saved, so they go by their ids.
pub fn number_saved_teams() {
  unnumbered = database.state().teams.all().to_list().filter(((_, team)) => team.number == 0)
  for event_id in Set.of(unnumbered.map(((key, _)) => key.0)) {
    database.change(rules.no_caller(), (db, _) => number_teams_in(edit db, event_id))
  }
}

fn number_teams_in(edit db: State, event_id: Str) {
  for key in db.teams.keys_in(:under(event_id)) {
    invariant every id: (Text, Text) {
      db.teams.row(id)?.entry == (old db).teams.row(id)?.entry
        and db.teams.row(id)?.times == (old db).teams.row(id)?.times
        and db.teams.row(id)?.hand_in_from == (old db).teams.row(id)?.hand_in_from
    }

    if db.teams.get(key) is some(team) and team.number == 0 {
      number = take_next(edit db, key.0, key.1)
      db.teams.put(key, Team { ..team, number })
    }
  }
}
