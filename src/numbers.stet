// Numbering an event's teams. Any name can be imitated, so a marshal goes by the number.
import ./state { State }

// Returns the event's next number, which is then that team's for good.
pub fn take_next(edit db: State, event_id: Str, team_id: Str) -> Size {
  number = Size(db.team_numbers.count_under(event_id) + 1)
  db.team_numbers.insert((event_id, number), team_id)
  number
}
