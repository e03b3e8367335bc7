// Who may see and do what. Queries and mutations get their rows from these functions, and don't
// test the user themselves.
import calls
import server/backend { User }
import ./roles { Role }
import ./state { Event, State }

pub fn check_organizer(user: User) {
  if user.role < Role.organizer.rank() { fail calls.forbidden("Only an organizer can do that.") }
}

fn may_see(user: User, event: Event) -> Bool {
  event.phase is not :draft or user.role >= Role.organizer.rank()
}

// The events that the user may see, with their ids.
pub fn events(db: State, user: User) -> List<(Text, Event)> {
  db.events.all().to_list().filter(((_, event)) => may_see(user, event))
}
