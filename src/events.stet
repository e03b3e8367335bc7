// Listing events, and setting them up.
import calls { Edit, Seen }
import server/backend { Tx, User }
import ../share/announcement { Details, Phase }
import ./access
import ./roles { Role }
import ./state { Event, State }

pub data Listing { key id: Text, details: Details, phase: Phase }

// `role` is the one that the user has in this event.
pub data Overview { listing: Listing, role: Role, may_edit: Bool, may_set_course: Bool }

fn Listing.new(id: Str, event: Event) -> Listing {
  Listing { id, details: event.details, phase: event.phase }
}

// Gives the events in the order of their days.
export query list(user: User, db: State) -> List<Listing> {
  access.events(db, user)
    .map(((id, saved)) => Listing(id, saved))
    .sorted_by(listing => listing.details.day.day_number())
}

export query overview(user: User, db: State, event_id: Text) -> Overview {
  viewer = access.viewer_of(db, user, event_id)
  Overview {
    listing: Listing(event_id, viewer.event),
    role: viewer.role,
    may_edit: viewer.role is :organizer,
    may_set_course: viewer.role is :organizer,
  }
}

export mutation create(user: User, edit db: State, edit tx: Tx, details: Details) -> Text {
  access.check_organizer(user)
  id = tx.new_id()
  db.events.insert(id, Event { details })
  id
}

export mutation update(
  user: User,
  edit db: State,
  event_id: Text,
  change: Edit<Details>,
) -> Details {
  event = access.organizer(db, user, event_id).event
  details = change.over(event.details)
  db.events.put(event_id, Event { ..event, details })
  details
}

export mutation delete(user: User, edit db: State, seen: Seen<Listing>) {
  event_id = seen.value.id
  event = access.organizer(db, user, event_id).event
  seen.check_unchanged(Listing(event_id, event))
  for checkpoint in event.course.checkpoints { db.words.remove((event_id, checkpoint.number)) }
  db.events.remove(event_id)
}
