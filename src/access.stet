// Who may see and do what. Queries and mutations get their rows from these functions, and don't
// test the user themselves.
import calls
import server/backend { User }
import ./roles { Role }
import ./state { Event, State }

pub fn check_organizer(user: User) {
  if user.role < Role.organizer.rank() { fail calls.forbidden("Only an organizer can do that.") }
}

fn may_see(user: User, event: Event) -> Bool {
  event.phase is not :draft or user.role >= Role.organizer.rank()
}

// The events that the user may see, with their ids.
pub fn events(db: State, user: User) -> List<(Text, Event)> {
  db.events.all().to_list().filter(((_, event)) => may_see(user, event))
}

// Someone who may see an event, and the role that they have in it. Only this module can make one,
// so an export can't skip the check, or ask as someone else.
pub check Viewer {
  pub readonly id: Text,
  pub readonly role: Role,
  pub readonly event_id: Text,
  pub readonly event: Event,
}

pub fn viewer(db: State, user: User, event_id: Str) -> Viewer {
  if db.events.get(event_id) is some(event) and may_see(user, event) {
    return Viewer { id: user.id, role: roles.with_rank(user.role), event_id, event }
  }

  fail calls.not_found("There's no such event.")
}

// For a call that only the event's organizers may make.
pub fn organizer(db: State, user: User, event_id: Str) -> Viewer {
  check_organizer(user)
  viewer(db, user, event_id)
}
