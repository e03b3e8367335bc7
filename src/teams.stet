// Entering a team in an event.
import calls { Edit, Seen }
import server/backend { Now, Tx, User }
import ../share/decisions { Decision }
import ../share/entrant { Entry, Times }
import ../share/reading
import ./access { Viewer }
import ./numbers
import ./on_record
import ./phases
import ./sheets { Breakdown }
import ./state { State, Team }

// `rulings` are those in force on the team.
pub data OwnTeam {
  id: Text,
  number: Size,
  entry: Entry,
  times: Times,
  sheet_due_at: Moment?,
  rulings: List<Decision>,
}

// `refusal` says why the user can't enter a team, if they can't.
pub data TeamPage { team: OwnTeam?, breakdown: Breakdown?, refusal: Text? }

export query mine(user: User, now: Now, db: State, event_id: Text) -> TeamPage {
  claim if on_record.is_announced(db, event_id) { succeeds }

  // A captain whose sheet is in gets their own team's breakdown.
  claim if succeeds {
    (result.breakdown is none) == (on_record.sheet(db, event_id, user.id) is none)
  }

  claim if succeeds and result.breakdown is some(shown) {
    on_record.is_breakdown(db, event_id, user.id, shown)
      and on_record.are_words_for(db, user, event_id, shown.course, shown.correct_words)
  }

  claim if succeeds {
    result.team?.sheet_due_at == on_record.sheet_due_at(db, event_id, user.id)
  }

  claim if succeeds and result.team is some(own) {
    own.rulings == on_record.in_force(db, event_id, user.id)
  }

  viewer = access.viewer_of(db, user, event_id)
  rulings = access.rulings_on(db, viewer, viewer.id)
  var page = TeamPage {
    team: viewer.team.map(it => OwnTeam {
      id: viewer.id,
      number: it.number,
      entry: it.entry,
      times: it.times,
      sheet_due_at: it.sheet_due_at(viewer.event.details.terms),
      rulings,
    }),
    breakdown: sheets.breakdown_of(db, viewer, viewer.id),
    refusal: none,
  }

  check_may_enter(db, viewer, now) catch error { page.refusal = error.message }
  page
}

export mutation enter(user: User, edit db: State, edit tx: Tx, event_id: Text, entry: Entry) {
  viewer = access.viewer_of(db, user, event_id)
  check_may_enter(db, viewer, tx.now)
  access.check_still_hiker(tx, user)
  check_name(db, viewer, entry.name)
  number = numbers.take_next(edit db, event_id, viewer.id)
  db.teams.insert((event_id, viewer.id), Team { entry, number })
}

export mutation update(user: User, edit db: State, event_id: Text, change: Edit<Entry>) -> Entry {
  viewer = access.viewer_of(db, user, event_id)
  saved = viewer.own_team()
  phases.check_not_closed(viewer.event)
  if saved.times.left_at is not none {
    fail calls.invalid("Your team has already left, so its name and walkers can't change.")
  }

  entry = change.over(saved.entry)

  // A name that an earlier release took may stay, even if it would now be refused.
  if entry.name != saved.entry.name { check_name(db, viewer, entry.name) }
  db.teams.put((event_id, viewer.id), Team { ..saved, entry })
  entry
}

export mutation withdraw(user: User, edit db: State, event_id: Text, seen: Seen<Entry>) {
  viewer = access.viewer_of(db, user, event_id)
  saved = viewer.own_team()
  phases.check_not_closed(viewer.event)
  if saved.times.left_at is not none {
    fail calls.invalid("Your team has already left, so it can't be withdrawn.")
  }

  if db.rulings.has((event_id, viewer.id)) {
    fail calls.invalid("There has been a ruling on your team, so it can't be withdrawn.")
  }

  seen.check_unchanged(saved.entry)
  db.teams.remove((event_id, viewer.id))
}

fn check_may_enter(db: State, viewer: Viewer, now: Moment) {
  if viewer.event.phase is :closed { fail calls.invalid("This event has closed.") }
  access.check_hiker(viewer.role)
  if viewer.team is not none { fail calls.invalid("You've already entered a team.") }
  access.check_never_organized(db, viewer)
  phases.check_day_is_ahead(viewer.event, now)
}

// Two teams whose names read the same would be easy to mix up, even with their numbers.
fn check_name(db: State, viewer: Viewer, name: Str) {
  claim succeeds
    == (reading.spelling(name) != ""
      and on_record.is_name_free(db, viewer.event_id, viewer.id, name))

  if not reading.has_spelling(name) {
    fail calls.invalid("Enter a name that can be read.", field: "name")
  }

  wanted = reading.spelling(name)
  for (id, other) in access.teams(db, viewer) {
    if id != viewer.id and reading.spelling(other.entry.name) == wanted {
      fail calls.invalid("Another team has that name.", field: "name")
    }
  }
}
