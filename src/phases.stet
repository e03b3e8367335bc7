// Moving an event from one phase to the next, and what each phase allows.
import calls { Seen }
import time
import server/backend { Now, User }
import ../share/announcement { Phase }
import ../share/course { Course }
import ./access { Viewer }
import ./state { Event, State }

// What an organizer goes by in moving an event on. `unfinished` counts the teams that have left and
// have no sheet in, and `unstarted` those with no start recorded, whose times may be on paper.
pub data Progress { event_id: Text, phase: Phase, unfinished: Int, unstarted: Int }

pub fn progress(db: State, viewer: Viewer) -> Progress {
  // Teams only matter to the close, so a new entry doesn't get in the way of the start.
  teams = if viewer.event.phase is :underway { access.teams(db, viewer) } else { [] }
  unstarted = teams.count(((_, team)) => team.times.left_at is none)
  unfinished = teams.count(((id, team)) => {
    team.times.left_at is not none and not access.has_sheet(db, viewer, id)
  })

  Progress { event_id: viewer.event_id, phase: viewer.event.phase, unfinished, unstarted }
}

export mutation advance(user: User, now: Now, edit db: State, seen: Seen<Progress>) {
  event_id = seen.value.event_id
  viewer = access.organizer(db, user, event_id)
  event = viewer.event
  phase = event.phase.next() else fail calls.invalid("This event has already closed.")
  seen.check_unchanged(progress(db, viewer))
  if phase is :entries { check_day_is_ahead(event, now) }
  if phase is :underway { check_ready(event.course) }
  db.events.put(event_id, Event { ..event, phase })
}

fn check_ready(course: Course) {
  if course.checkpoints.is_empty() { fail calls.invalid("Add some checkpoints before you start.") }
  if course.valleys.first_where(valley => course.checkpoints_in(valley).is_empty()) is some(bare) {
    fail calls.invalid("{bare.name} has no checkpoints. Add one, or remove the valley.")
  }
}

// The server doesn't know an event's time zone, so its day has passed once it's over everywhere.
pub fn check_day_is_ahead(event: Event, now: Moment) {
  if event.details.day < time.date(now - 12h) {
    fail calls.invalid("This event's day has passed, so it can't take entries.")
  }
}

pub fn check_not_closed(event: Event) {
  if event.phase is :closed {
    fail calls.invalid("This event has closed, so nothing in it can change.")
  }
}

pub fn check_underway(event: Event) {
  check_not_closed(event)
  if event.phase is not :underway {
    fail calls.invalid("The organizer hasn't started this event yet.")
  }
}
