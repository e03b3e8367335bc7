// Listing events, and setting them up.
import calls { Edit, Seen }
import server/backend { Tx, User }
import ../share/announcement { Details, Phase }
import ../share/entrant { Label }
import ./access { Viewer }
import ./names
import ./phases { Progress }
import ./roles { Role }
import ./state { Event, State }

// `own_team` is the user's team, if they've entered one.
pub data Listing { key id: Text, details: Details, phase: Phase, own_team: Label? }

// `role` is the one that the user has in this event.
pub data Overview {
  listing: Listing,
  progress: Progress,
  role: Role,
  may_edit: Bool,
  may_set_course: Bool,
  may_rule: Bool,
}

fn Listing.new(viewer: Viewer) -> Listing {
  Event { details, phase, .. } = viewer.event
  Listing { id: viewer.event_id, details, phase, own_team: viewer.team?.label() }
}

// Gives the events in the order of their days.
export query list(user: User, db: State) -> List<Listing> {
  access.events(db, user)
    .map(viewer => Listing(viewer))
    .sorted_by(listing => listing.details.day.day_number())
}

export query overview(user: User, db: State, event_id: Text) -> Overview {
  viewer = access.viewer_of(db, user, event_id)
  Overview {
    listing: Listing(viewer),
    role: viewer.role,
    progress: phases.progress(db, viewer),
    may_edit: viewer.role is :organizer and viewer.event.phase is not :closed,
    may_set_course: viewer.role is :organizer and not viewer.event.phase.has_started(),
    may_rule: viewer.role is :organizer and viewer.event.phase is :underway,
  }
}

export mutation create(user: User, edit db: State, edit tx: Tx, details: Details) -> Text {
  access.check_organizer(user)
  names.check_visible(details.name)
  id = tx.new_id()
  db.events.insert(id, Event { details })
  id
}

export mutation update(
  user: User,
  edit db: State,
  event_id: Text,
  change: Edit<Details>,
) -> Details {
  viewer = access.organizer(db, user, event_id)
  details = change.over(viewer.event.details)
  names.check_visible(details.name, was: viewer.event.details.name)
  save(edit db, viewer, Event { ..viewer.event, details })
  details
}

// Saves an organizer's edit, unless it's too late for it.
pub fn save(edit db: State, viewer: Viewer, edited: Event) {
  saved = viewer.event
  phases.check_not_closed(saved)
  if saved.phase.has_started()
      and (edited.course != saved.course or edited.details.terms != saved.details.terms) {
    fail calls.invalid("The event is underway, so its course, time limits and penalty are fixed.")
  }

  db.events.put(viewer.event_id, edited)
}

export mutation delete(user: User, edit db: State, seen: Seen<Listing>) {
  event_id = seen.value.id
  viewer = access.organizer(db, user, event_id)
  event = viewer.event
  if event.phase is not :draft { fail calls.invalid("Only a draft can be deleted.") }
  seen.check_unchanged(Listing(viewer))
  _ = db.words.remove_range(:under(event_id))
  _ = db.former_organizers.remove_range(:under(event_id))
  db.events.remove(event_id)
}
