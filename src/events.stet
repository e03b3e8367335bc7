// Listing events, and setting them up.
import server/backend { Tx, User }
import ../share/announcement { Details, Phase }
import ./access
import ./state { Event, State }

pub data Listing { key id: Text, details: Details, phase: Phase }

// Gives the events in the order of their days.
export query list(user: User, db: State) -> List<Listing> {
  access.events(db, user)
    .map(((id, saved)) => Listing { id, details: saved.details, phase: saved.phase })
    .sorted_by(listing => listing.details.day.day_number())
}

export mutation create(user: User, edit db: State, edit tx: Tx, details: Details) -> Text {
  access.check_organizer(user)
  id = tx.new_id()
  db.events.insert(id, Event { details })
  id
}
