// Who may see and do what. Queries and mutations get their rows from these functions, and don't
// test the user themselves.
import calls
import server/backend { Staff, Tx, User }
import server/members
import server/private_rows { Private }
import ../share/course { CheckpointNumber }
import ../share/decisions { Decision }
import ./on_record
import ./roles { Role }
import ./state { Event, Note, State, Team, whole_course }
import ./words { Posted, Sheet }

pub fn check_organizer(user: User) {
  if user.role < Role.organizer.rank() { fail calls.forbidden("Only an organizer can do that.") }
}

fn may_see(user: User, event: Event) -> Bool {
  event.phase is not :draft or user.role >= Role.organizer.rank()
}

// A Viewer for each event that the user may see.
pub fn events(db: State, user: User) -> List<Viewer> {
  visible = db.events.all().to_list().filter(((_, event)) => may_see(user, event))
  visible.map(((id, _)) => viewer_of(db, user, id))
}

// Someone who may see an event, and the role that they have in it. Only this module can make one,
// so an export can't skip the check, or ask as someone else.
pub check Viewer {
  pub readonly id: Text,
  pub readonly role: Role,
  pub readonly event_id: Text,
  pub readonly event: Event,
  pub readonly team: Team?,
}

pub fn viewer_of(db: State, user: User, event_id: Str) -> Viewer {
  claim if succeeds { result.id == user.id and result.event_id == event_id }
  claim if succeeds { db.events.row(event_id) == result.event }
  claim if succeeds { db.teams.row((event_id, user.id)) == result.team }
  claim if succeeds {
    result.sees_everything() == on_record.may_know_secrets(db, user, event_id)
  }

  claim if succeeds and result.role is :organizer {
    user.role >= Role.organizer.rank() and db.teams.row((event_id, user.id)) is none
  }

  if db.events.get(event_id) is some(event) and may_see(user, event) {
    // A captain is only a hiker in their own event, whatever role they've been given since.
    team = db.teams.get((event_id, user.id))
    role: Role = if team is none { roles.with_rank(user.role) } else { :hiker }
    return Viewer { id: user.id, role, event_id, event, team }
  }

  fail calls.not_found("There's no such event.")
}

// For a call that only the event's organizers may make.
pub fn organizer(db: State, user: User, event_id: Str) -> Viewer {
  check_organizer(user)
  viewer = viewer_of(db, user, event_id)
  viewer.check_impartial()
  viewer
}

// For a call that the event's marshals may make, and its organizers too.
pub fn marshal(db: State, user: User, event_id: Str) -> Viewer {
  if user.role < Role.marshal.rank() { fail calls.forbidden("Only a marshal can do that.") }
  viewer = viewer_of(db, user, event_id)
  viewer.check_impartial()
  viewer
}

fn Viewer.check_impartial(self) {
  if @team is not none {
    fail calls.forbidden("You have a team in this event, so you can't help to run it.")
  }
}

// ## Accounts

// What every change to someone else's account needs. Whoever has it could lock a rival out, or give
// a role to a second account of their own, so it isn't for someone who is still competing.
pub fn over_accounts(db: State, staff: Staff) -> members.Permission {
  claim succeeds == not on_record.is_competing(db, staff.id)

  for (event_id, event) in db.events.all().to_list() {
    if event.phase is not :closed and db.teams.has((event_id, staff.id)) {
      fail calls.forbidden(
        "You have a team in {event.details.name}, so you can't change accounts until it closes."
      )
    }
  }

  members.as_staff(staff)
}

// ## Teams

pub fn check_hiker(role: Role) {
  if role is not :hiker {
    fail calls.forbidden("Organizers and marshals can't enter a team.")
  }
}

// A user's role is from when their request began, and they may have been promoted since.
pub fn check_still_hiker(tx: Tx, user: User) {
  if tx.members.get(user.id) is some(account) { check_hiker(roles.with_rank(account.role)) }
}

pub fn check_never_organized(db: State, viewer: Viewer) {
  if db.former_organizers.has((viewer.event_id, viewer.id)) {
    fail calls.forbidden(
      "You can't enter this event. You've been an organizer since it was created, so you could have read its words."
    )
  }
}

pub fn Viewer.own_team(self) -> Team {
  @team else fail calls.not_found("You have no team in this event.")
}

pub fn team_by_id(db: State, viewer: Viewer, team_id: Str) -> Team {
  db.teams.get((viewer.event_id, team_id))
    else fail calls.not_found("That team isn't in this event. It may have withdrawn.")
}

// The event's teams, with their ids.
pub fn teams(db: State, viewer: Viewer) -> List<(Text, Team)> {
  claim every (id, team) in result { db.teams.row((viewer.event_id, id)) == team }
  claim every id: Text {
    if db.teams.row((viewer.event_id, id)) is not none {
      any it in result { it.0 == id }
    }
  }

  claim result.all_distinct(it => it.0)

  db.teams.all().under(viewer.event_id).to_list().map(((key, team)) => (key.1, team))
}

// ## Secrets

pub fn Viewer.sees_everything(self) -> Bool { @role is :organizer or @event.phase is :closed }

// The correct words by checkpoint number, or none of them if they're still a secret.
pub fn visible_words(db: State, viewer: Viewer) -> Map<Int, Posted> {
  claim result.size == 0 or viewer.role is :organizer or viewer.event.phase is :closed
  claim if viewer.sees_everything() {
    on_record.are_the_words(db, viewer.event_id, viewer.event.course, result)
  }

  if viewer.sees_everything() { posted_words(db, viewer) } else { Map() }
}

// Whether a sheet is in is no secret.
pub fn has_sheet(db: State, viewer: Viewer, team_id: Str) -> Bool {
  db.sheets.has((viewer.event_id, team_id))
}

// A team's sheet and the checkpoints that it proves, if it's in and the viewer may see it.
pub fn marked_sheet(db: State, viewer: Viewer, team_id: Str) -> (Sheet, List<CheckpointNumber>)? {
  claim result is none
    or team_id == viewer.id
    or viewer.role is :organizer
    or viewer.event.phase is :closed
  claim if team_id == viewer.id or viewer.sees_everything() {
    identical(result?.0, on_record.sheet(db, viewer.event_id, team_id))
  }

  claim if result is some((sheet, found)) {
    found == on_record.found(db, viewer.event_id, viewer.event.course, sheet)
  }

  if team_id != viewer.id and not viewer.sees_everything() { return none }
  stored = try db.sheets.get((viewer.event_id, team_id))
  sheet = try stored.read(private_rows.read_as(team_id))?.sheet
  (sheet, words.mark(sheet, viewer.event.course, posted_words(db, viewer)))
}

// This goes by the course and doesn't walk the table, so that a proof can tell which rows it reads.
fn posted_words(db: State, viewer: Viewer) -> Map<Int, Posted> {
  claim on_record.are_the_words(db, viewer.event_id, viewer.event.course, result)

  by_number(viewer.event.course.checkpoints.map(it => {
    (Int(it.number), posted_at(db, viewer.event_id, it.number))
  }))
}

fn by_number(posted: [(Int, Posted)]) -> Map<Int, Posted> { Map.of(posted, it => it) }

fn posted_at(db: State, event_id: Str, number: CheckpointNumber) -> Posted {
  claim on_record.posted(db, event_id, number) == result

  stored = db.words.get((event_id, number)) else panic("every checkpoint has a word")
  stored.read(private_rows.read_as(event_id)) else panic("a word's owner is its event")
}

// ## Rulings

// Which checkpoints are void is no secret.
pub fn void_checkpoints(db: State, viewer: Viewer) -> List<CheckpointNumber> {
  claim result == on_record.void(db, viewer.event_id)

  decisions.voided(in_force(db, viewer, whole_course))
}

// What's in force on a team, if the viewer may know. A marshal or a rival is given nothing.
pub fn rulings_on(db: State, viewer: Viewer, team_id: Str) -> List<Decision> {
  claim if team_id == viewer.id or viewer.sees_everything() {
    result == on_record.in_force(db, viewer.event_id, team_id)
  } else {
    result.is_empty()
  }

  if team_id != viewer.id and not viewer.sees_everything() { return [] }
  in_force(db, viewer, team_id)
}

fn in_force(db: State, viewer: Viewer, subject: Str) -> List<Decision> {
  claim result == on_record.in_force(db, viewer.event_id, subject)

  db.rulings.read((viewer.event_id, subject), rulings => {
    rulings.filter_map(it => if it.revoked is none { some(it.decision) } else { none })
  }) else []
}

// A reason may quote a word, so this is none while those are a secret.
pub fn visible_note(viewer: Viewer, stored: Private<Note>) -> Note? {
  claim result is none or viewer.role is :organizer or viewer.event.phase is :closed
  claim if viewer.sees_everything() { result == on_record.note(viewer.event_id, stored) }

  if not viewer.sees_everything() { return none }
  stored.read(private_rows.read_as(viewer.event_id))
}
