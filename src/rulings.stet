// Making and revoking rulings, and the record of them.
import calls
import server/backend { Now, User }
import server/private_rows { Private }
import ../share/announcement { Minutes }
import ../share/course { CheckpointNumber }
import ../share/decisions { Decision, Reason }
import ../share/entrant { Label }
import ./access { Viewer }
import ./account
import ./phases
import ./sheets
import ./state { Note, Ruling, State, whole_course }
import ./words

// ## The record

pub data ShownNote { reason: Reason, author: Text, at: Moment }

// `subject` is the team's id, or `whole_course`, for which there's no `team`.
pub data ListedRuling {
  key number: Size,
  subject: Text,
  team: Label?,
  decision: Decision,
  made: ShownNote,
  revoked: ShownNote?,
}

// Gives the rulings oldest first, or none while the record is a secret from the user.
export query list(user: User, db: State, event_id: Text) -> List<ListedRuling>? {
  viewer = access.viewer_of(db, user, event_id)
  if not viewer.sees_everything() { return none }

  on_teams = access.teams(db, viewer).flat_map(((id, team)) => listed(db, viewer, id, team.label()))
  (listed(db, viewer, whole_course, none) + on_teams).sorted_by(it => it.number)
}

fn listed(db: State, viewer: Viewer, subject: Str, team: Label?) -> List<ListedRuling> {
  saved(db, viewer, subject).map(it => ListedRuling {
    number: it.number,
    subject,
    team,
    decision: it.decision,
    made: shown(db, viewer, it.made),
    revoked: it.revoked.map(note => shown(db, viewer, note)),
  })
}

fn saved(db: State, viewer: Viewer, subject: Str) -> List<Ruling> {
  db.rulings.get((viewer.event_id, subject)) else []
}

fn shown(db: State, viewer: Viewer, stored: Private<Note>) -> ShownNote {
  note = access.visible_note(viewer, stored) else panic("a note's owner is its event")
  ShownNote { reason: note.reason, author: account.name_of(db, note.author_id), at: note.at }
}

// ## Making a ruling

export mutation void(
  user: User,
  now: Now,
  edit db: State,
  event_id: Text,
  number: CheckpointNumber,
  reason: Reason,
) {
  viewer = referee(db, user, event_id)
  check_can_score(db, viewer, number)
  record(edit db, viewer, whole_course, :void(number), signed(viewer, now, reason))
}

export mutation allow(
  user: User,
  now: Now,
  edit db: State,
  event_id: Text,
  team_id: Text,
  number: CheckpointNumber,
  reason: Reason,
) {
  viewer = referee(db, user, event_id)
  team = access.team_by_id(db, viewer, team_id).label()
  check_can_score(db, viewer, number)
  (_, found) = access.marked_sheet(db, viewer, team_id)
    else fail calls.invalid("{team.text()} has no sheet in.")
  if found.has(number) {
    fail calls.invalid("{team.text()} has already proved checkpoint {number}.")
  }

  if access.rulings_on(db, viewer, team_id).has(:allow(number)) {
    fail calls.invalid("Checkpoint {number} is already allowed for {team.text()}.")
  }

  record(edit db, viewer, team_id, :allow(number), signed(viewer, now, reason))
}

export mutation credit(
  user: User,
  now: Now,
  edit db: State,
  event_id: Text,
  team_id: Text,
  minutes: Minutes,
  reason: Reason,
) {
  viewer = referee(db, user, event_id)
  team = access.team_by_id(db, viewer, team_id)
  if team.times.returned_at is none { fail calls.invalid("{team.label().text()} isn't back yet.") }
  record(edit db, viewer, team_id, :credit(minutes), signed(viewer, now, reason))
}

export mutation disqualify(
  user: User,
  now: Now,
  edit db: State,
  event_id: Text,
  team_id: Text,
  reason: Reason,
) {
  viewer = referee(db, user, event_id)
  team = access.team_by_id(db, viewer, team_id).label()
  if access.rulings_on(db, viewer, team_id).has(:disqualify) {
    fail calls.invalid("{team.text()} is already disqualified.")
  }

  record(edit db, viewer, team_id, :disqualify, signed(viewer, now, reason))
}

fn referee(db: State, user: User, event_id: Str) -> Viewer {
  viewer = access.organizer(db, user, event_id)
  phases.check_underway(viewer.event)
  viewer
}

fn check_can_score(db: State, viewer: Viewer, number: CheckpointNumber) {
  sheets.check_on_course(viewer.event.course, number)
  if access.void_checkpoints(db, viewer).has(number) {
    fail calls.invalid("Checkpoint {number} is already void.")
  }
}

fn signed(viewer: Viewer, now: Moment, reason: Reason) -> Private<Note> {
  if words.spelling(reason).is_empty() {
    fail calls.invalid("Enter a reason that can be read.", field: "reason")
  }

  Private(viewer.event_id, Note { reason, author_id: viewer.id, at: now.round_down(1s) })
}

fn record(edit db: State, viewer: Viewer, subject: Str, decision: Decision, made: Private<Note>) {
  earlier = db.rulings.all().under(viewer.event_id).map(row => row.read(it => it.size)).sum()
  var rulings = saved(db, viewer, subject)
  rulings.push(Ruling { number: earlier + 1, decision, made })
  db.rulings.put((viewer.event_id, subject), rulings)
}

// ## Revoking one

export mutation revoke(
  user: User,
  now: Now,
  edit db: State,
  event_id: Text,
  subject: Text,
  number: Size,
  reason: Reason,
) {
  viewer = referee(db, user, event_id)
  var rulings = saved(db, viewer, subject)
  at = rulings.find_where(it => it.number == number)
    else fail calls.not_found("There's no such ruling.")
  if rulings[at].revoked is not none {
    fail calls.invalid("Ruling {number} has already been revoked.")
  }

  rulings[at].revoked = signed(viewer, now, reason)
  db.rulings.put((event_id, subject), rulings)
}
