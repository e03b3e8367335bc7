// Making and revoking rulings, and the record of them.
import calls
import server/backend { Now, User }
import server/private_rows { Private }
import ../share/announcement { Minutes }
import ../share/course { CheckpointNumber }
import ../share/decisions { Decision, Reason }
import ../share/entrant { Label }
import ../share/reading
import ./access { Viewer }
import ./account
import ./on_record
import ./phases
import ./roles { Role }
import ./sheets
import ./state { Note, Ruling, State, Team, whole_course }

// ## The record

pub data ShownNote { reason: Reason, author: Text, at: Moment }

// `subject` is the team's id, or `whole_course`, for which there's no `team`.
pub data ListedRuling {
  key number: Size,
  subject: Text,
  team: Label?,
  decision: Decision,
  made: ShownNote,
  revoked: ShownNote?,
}

// Gives the rulings oldest first, or none while the record is a secret from the user.
export query list(user: User, db: State, event_id: Text) -> List<ListedRuling>? {
  claim if on_record.is_announced(db, event_id) { succeeds }
  claim if succeeds {
    (result is not none) == on_record.may_know_secrets(db, user, event_id)
  }

  claim if succeeds and result is some(whole) { is_the_record(db, event_id, whole) }

  viewer = access.viewer_of(db, user, event_id)
  if not viewer.sees_everything() { return none }

  on_teams = gather(db, viewer, access.teams(db, viewer))
  in_order(listed(db, viewer, whole_course, none), on_teams)
}

pub fn gather(db: State, viewer: Viewer, teams: [(Text, Team)]) -> List<List<ListedRuling>> {
  proved require viewer.sees_everything()
  claim result.size == teams.size
  claim every i in 0..teams.size { lists_all(db, viewer.event_id, teams[i].0, result[i]) }

  teams.map(((id, team)) => listed(db, viewer, id, team.label()))
}

// This isn't given the State, so the record depends on nothing that wasn't gathered.
fn in_order(on_course: [ListedRuling], on_teams: [List<ListedRuling>]) -> List<ListedRuling> {
  claim every i in 1..result.size { result[i - 1].number <= result[i].number }
  claim every it in on_course { result.has(it) }
  claim every on_team in on_teams {
    every it in on_team { result.has(it) }
  }

  (on_course + on_teams.flat_map(it => it)).sorted_by(it => it.number)
}

fn listed(db: State, viewer: Viewer, subject: Str, team: Label?) -> List<ListedRuling> {
  proved require viewer.sees_everything()
  claim lists_all(db, viewer.event_id, subject, result)

  saved(db, viewer, subject).map(it => ListedRuling {
    number: it.number,
    subject,
    team,
    decision: it.decision,
    made: shown(db, viewer, it.made),
    revoked: it.revoked.map(note => shown(db, viewer, note)),
  })
}

fn saved(db: State, viewer: Viewer, subject: Str) -> List<Ruling> {
  db.rulings.get((viewer.event_id, subject)) else []
}

fn shown(db: State, viewer: Viewer, stored: Private<Note>) -> ShownNote {
  note = access.visible_note(viewer, stored) else panic("a note's owner is its event")
  ShownNote { reason: note.reason, author: account.name_of(db, note.author_id), at: note.at }
}

// ## Making a ruling

export mutation void(
  user: User,
  now: Now,
  edit db: State,
  event_id: Text,
  number: CheckpointNumber,
  reason: Reason,
) {
  claim succeeds
    == (may_rule(old db, user, event_id, reason) and can_score(old db, event_id, number))
  claim if succeeds {
    is_added(old db, db, event_id, whole_course, :void(number), note_by(user, now, reason))
  }

  viewer = referee(db, user, event_id)
  check_can_score(db, viewer, number)
  record(edit db, viewer, whole_course, :void(number), signed(viewer, now, reason))
}

export mutation allow(
  user: User,
  now: Now,
  edit db: State,
  event_id: Text,
  team_id: Text,
  number: CheckpointNumber,
  reason: Reason,
) {
  claim succeeds
    == (may_rule(old db, user, event_id, reason)
      and can_score(old db, event_id, number)
      and is_unproved(old db, event_id, team_id, number))
  claim if succeeds {
    is_added(old db, db, event_id, team_id, :allow(number), note_by(user, now, reason))
  }

  viewer = referee(db, user, event_id)
  team = access.team_by_id(db, viewer, team_id).label()
  check_can_score(db, viewer, number)
  (_, found) = access.marked_sheet(db, viewer, team_id)
    else fail calls.invalid("{team.text()} has no sheet in.")
  if found.has(number) {
    fail calls.invalid("{team.text()} has already proved checkpoint {number}.")
  }

  if access.rulings_on(db, viewer, team_id).has(:allow(number)) {
    fail calls.invalid("Checkpoint {number} is already allowed for {team.text()}.")
  }

  record(edit db, viewer, team_id, :allow(number), signed(viewer, now, reason))
}

export mutation credit(
  user: User,
  now: Now,
  edit db: State,
  event_id: Text,
  team_id: Text,
  minutes: Minutes,
  reason: Reason,
) {
  claim succeeds
    == (may_rule(old db, user, event_id, reason)
      and on_record.times(old db, event_id, team_id)?.returned_at is not none)
  claim if succeeds {
    is_added(old db, db, event_id, team_id, :credit(minutes), note_by(user, now, reason))
  }

  // So the desk, the recorded times and when a sheet is due stay as they were.
  claim identical(db.teams, (old db).teams)

  viewer = referee(db, user, event_id)
  team = access.team_by_id(db, viewer, team_id)
  if team.times.returned_at is none { fail calls.invalid("{team.label().text()} isn't back yet.") }
  record(edit db, viewer, team_id, :credit(minutes), signed(viewer, now, reason))
}

export mutation disqualify(
  user: User,
  now: Now,
  edit db: State,
  event_id: Text,
  team_id: Text,
  reason: Reason,
) {
  claim succeeds
    == (may_rule(old db, user, event_id, reason)
      and (old db).teams.row((event_id, team_id)) is not none
      and not on_record.is_disqualified(old db, event_id, team_id))
  claim if succeeds {
    is_added(old db, db, event_id, team_id, :disqualify, note_by(user, now, reason))
  }

  viewer = referee(db, user, event_id)
  team = access.team_by_id(db, viewer, team_id).label()
  if access.rulings_on(db, viewer, team_id).has(:disqualify) {
    fail calls.invalid("{team.text()} is already disqualified.")
  }

  record(edit db, viewer, team_id, :disqualify, signed(viewer, now, reason))
}

fn referee(db: State, user: User, event_id: Str) -> Viewer {
  viewer = access.organizer(db, user, event_id)
  phases.check_underway(viewer.event)
  viewer
}

fn check_can_score(db: State, viewer: Viewer, number: CheckpointNumber) {
  sheets.check_on_course(viewer.event.course, number)
  if access.void_checkpoints(db, viewer).has(number) {
    fail calls.invalid("Checkpoint {number} is already void.")
  }
}

fn signed(viewer: Viewer, now: Moment, reason: Reason) -> Private<Note> {
  if not reading.has_spelling(reason) {
    fail calls.invalid("Enter a reason that can be read.", field: "reason")
  }

  Private(viewer.event_id, Note { reason, author_id: viewer.id, at: now.round_down(1s) })
}

fn record(edit db: State, viewer: Viewer, subject: Str, decision: Decision, made: Private<Note>) {
  earlier = db.rulings.all().under(viewer.event_id).map(row => row.read(it => it.size)).sum()
  var rulings = saved(db, viewer, subject)
  rulings.push(Ruling { number: earlier + 1, decision, made })
  db.rulings.put((viewer.event_id, subject), rulings)
}

// ## Revoking one

export mutation revoke(
  user: User,
  now: Now,
  edit db: State,
  event_id: Text,
  subject: Text,
  number: Size,
  reason: Reason,
) {
  spec earlier = on_record.rulings(old db, event_id, subject)
  spec named = earlier.find_where(it => it.number == number)
  claim succeeds
    == (may_rule(old db, user, event_id, reason)
      and named is some(i)
      and earlier[i].revoked is none)
  claim if succeeds and named is some(i) {
    is_revoked(old db, db, event_id, subject, i, note_by(user, now, reason))
  }

  viewer = referee(db, user, event_id)
  var rulings = saved(db, viewer, subject)
  at = rulings.find_where(it => it.number == number)
    else fail calls.not_found("There's no such ruling.")
  if rulings[at].revoked is not none {
    fail calls.invalid("Ruling {number} has already been revoked.")
  }

  rulings[at].revoked = signed(viewer, now, reason)
  db.rulings.put((event_id, subject), rulings)
}

// ## What the claims mean

// Whether each ruling on the course or on one of the event's teams is listed, in order of number.
spec fn is_the_record(db: State, event_id: Str, whole: [ListedRuling]) -> Bool {
  (every i in 1..whole.size { whole[i - 1].number <= whole[i].number })
    and (every subject: Text {
      if subject == whole_course or db.teams.row((event_id, subject)) is not none {
        lists_all(db, event_id, subject, whole)
      }
    })
}

spec fn lists_all(db: State, event_id: Str, subject: Str, listing: [ListedRuling]) -> Bool {
  every ruling in on_record.rulings(db, event_id, subject) {
    any it in listing {
      it.subject == subject and is_listing_of(db, event_id, ruling, it)
    }
  }
}

spec fn is_listing_of(db: State, event_id: Str, ruling: Ruling, it: ListedRuling) -> Bool {
  (it.number, it.decision) == (ruling.number, ruling.decision)
    and is_copy_of(db, event_id, ruling.made, it.made)
    and match (ruling.revoked, it.revoked) {
      (some(stored), some(note)) => is_copy_of(db, event_id, stored, note)
      (none, none) => true
      else => false
    }
}

spec fn is_copy_of(db: State, event_id: Str, stored: Private<Note>, it: ShownNote) -> Bool {
  on_record.note(event_id, stored) is some(note)
    and (it.reason, it.at) == (note.reason, note.at)
    and it.author == (db.names.row(note.author_id) else "")
}

spec fn may_rule(db: State, user: User, event_id: Str, reason: Reason) -> Bool {
  user.role >= Role.organizer.rank()
    and db.teams.row((event_id, user.id)) is none
    and db.events.row(event_id)?.phase is some(:underway)
    and reading.spelling(reason) != ""
}

spec fn can_score(db: State, event_id: Str, number: CheckpointNumber) -> Bool {
  db.events.row(event_id) is some(event)
    and (any it in event.course.checkpoints { it.number == number })
    and not on_record.in_force(db, event_id, whole_course).has(:void(number))
}

// Whether the team's sheet is in, and neither its word nor a ruling proves the checkpoint.
spec fn is_unproved(db: State, event_id: Str, team_id: Str, number: CheckpointNumber) -> Bool {
  db.teams.row((event_id, team_id)) is not none
    and on_record.sheet(db, event_id, team_id) is some(typed)
    and not on_record.is_proved(db, event_id, typed, number)
    and not on_record.in_force(db, event_id, team_id).has(:allow(number))
}

spec fn note_by(user: User, now: Moment, reason: Reason) -> Note {
  Note { reason, author_id: user.id, at: now.round_down(1s) }
}

// Whether the record has gained just this ruling, in force and after the subject's others.
spec fn is_added(
  before: State,
  after: State,
  event_id: Str,
  subject: Str,
  decision: Decision,
  note: Note,
) -> Bool {
  earlier = on_record.rulings(before, event_id, subject)
  later = on_record.rulings(after, event_id, subject)
  after.rulings.differs_only_at(before.rulings, (event_id, subject))
    and later.last() is some(added)
    and later == earlier + [added]
    and added.decision == decision
    and added.revoked is none
    and on_record.note(event_id, added.made) == note
}

// Whether the only change to the record is that the subject's ruling at `i` is revoked.
spec fn is_revoked(
  before: State,
  after: State,
  event_id: Str,
  subject: Str,
  i: Int,
  note: Note,
) -> Bool {
  earlier = on_record.rulings(before, event_id, subject)
  later = on_record.rulings(after, event_id, subject)
  after.rulings.differs_only_at(before.rulings, (event_id, subject))
    and later.size == earlier.size
    and (every j in 0..later.size { j == i or later[j] == earlier[j] })
    and later[i].revoked is some(stored)
    and later[i] == Ruling { ..earlier[i], revoked: stored }
    and on_record.note(event_id, stored) == note
}
