// Proves that no reply depends on a secret that's kept from its caller, by making each call on two
// States that differ only in such secrets. Nothing runs this code. Add each new export to it.
import calls { Edit, Seen }
import server/backend { Now, Tx, User }
import ../share/announcement { Details, Minutes }
import ../share/course { Checkpoint, CheckpointNumber, Course, Valley }
import ../share/decisions { Reason }
import ../share/entrant { Entry }
import ./access { Viewer }
import ./account
import ./courses { CheckpointForm, ValleyForm }
import ./desk { TimesForm, Timing }
import ./events { Listing }
import ./on_record
import ./phases { Progress }
import ./results
import ./rulings
import ./sheets
import ./state { State, whole_course }
import ./teams
import ./words { Sheet }

// Whether two States are the same in all that the user is meant to know. In an event whose secrets
// are kept from them, that's which teams have a sheet in, their own sheet, and which of its words
// are right. It's also which checkpoints are void, what's in force on their own team, and whether a
// ruling has ever named it. The other sheets, the correct words, the reasons and the rest of the
// record can be anything.
spec fn look_alike(a: State, b: State, user: User) -> Bool {
  same_open_rows(a, b)
    and (every key: (Text, Text) {
      if key.1 == user.id or on_record.may_know_secrets(a, user, key.0) {
        identical(a.sheets.row(key), b.sheets.row(key))
      } else {
        (a.sheets.row(key) is none) == (b.sheets.row(key) is none)
      }
    })
    and (every key: (Text, Int) {
      if on_record.may_know_secrets(a, user, key.0) {
        identical(a.words.row(key), b.words.row(key))
      } else if on_record.sheet(a, key.0, user.id) is some(own) {
        on_record.is_proved(a, key.0, own, key.1) == on_record.is_proved(b, key.0, own, key.1)
      }
    })
    and (every key: (Text, Text) {
      if on_record.may_know_secrets(a, user, key.0) {
        identical(a.rulings.row(key), b.rulings.row(key))
      } else if key.1 == user.id or key.1 == whole_course {
        on_record.in_force(a, key.0, key.1) == on_record.in_force(b, key.0, key.1)
          and (key.1 != user.id or (a.rulings.row(key) is none) == (b.rulings.row(key) is none))
      }
    })
}

spec fn same_open_rows(a: State, b: State) -> Bool {
  identical(a.names, b.names)
    and identical(a.events, b.events)
    and identical(a.teams, b.teams)
    and identical(a.team_numbers, b.team_numbers)
    and identical(a.former_organizers, b.former_organizers)
}

// A refusal could give a secret away too, so it's compared like any other reply.
type Outcome<T, E> = replied(T) | refused(E)

fn outcome<T, E>(call: fn() -> T fails E) -> Outcome<T, E> {
  :replied(call() catch refusal { return :refused(refusal) })
}

inline fn same_reply<T, E>(a: State, b: State, ask: fn(State) -> T fails E) -> ProofOnly<Bool> {
  (in_a, in_b) = (outcome(() => ask(a)), outcome(() => ask(b)))
  proof_only(identical(in_a, in_b))
}

// ## Queries

// These four proofs cover every query that takes the State. As one, they'd take too long.
pub type EventQuery = me | event_list | overview | course | desk

pub fn no_event_query_tells(
  a: State,
  b: State,
  user: User,
  event_id: Text,
  asked: EventQuery,
) -> ProofOnly<Bool> fails nothing {
  proved require look_alike(a, b, user)
  claim result

  if outcome(() => access.viewer_of(a, user, event_id)) is :replied(viewer) {
    proof same_rulings(a, b, user, viewer)
  }

  match asked {
    :me => same_reply(a, b, db => account.me(user, db))
    :event_list => same_reply(a, b, db => events.list(user, db))
    :overview => same_reply(a, b, db => events.overview(user, db, event_id))
    :course => same_reply(a, b, db => courses.show(user, db, event_id))
    :desk => same_reply(a, b, db => desk.list(user, db, event_id))
  }
}

pub type SheetQuery = own_team | breakdown(team_id: Text)

pub fn no_sheet_query_tells(
  a: State,
  b: State,
  user: User,
  now: Now,
  event_id: Text,
  asked: SheetQuery,
) -> ProofOnly<Bool> fails nothing {
  proved require look_alike(a, b, user)
  claim result

  if outcome(() => access.viewer_of(a, user, event_id)) is :replied(viewer) {
    proof same_rulings(a, b, user, viewer)
    proof same_breakdown(a, b, user, viewer, user.id)
    if asked is :breakdown(team_id) {
      proof same_breakdown(a, b, user, viewer, team_id)
    }
  }

  match asked {
    :own_team => same_reply(a, b, db => teams.mine(user, now, db, event_id))
    :breakdown(team_id) => same_reply(a, b, db => results.of_team(user, db, event_id, team_id))
  }
}

pub fn no_standings_tell(a: State, b: State, user: User, event_id: Text) -> ProofOnly<Bool>
    fails nothing {
  proved require look_alike(a, b, user)
  claim result

  // The standings are made from these lists alone.
  if outcome(() => access.viewer_of(a, user, event_id)) is :replied(viewer)
      and viewer.sees_everything() {
    (teams_a, teams_b) = (access.teams(a, viewer), access.teams(b, viewer))
    (in_a, in_b) = (results.gather(a, viewer, teams_a), results.gather(b, viewer, teams_b))
    prove identical(teams_a, teams_b)
    prove identical(in_a, in_b)
  }

  same_reply(a, b, db => results.show(user, db, event_id))
}

pub fn no_record_tells(a: State, b: State, user: User, event_id: Text) -> ProofOnly<Bool>
    fails nothing {
  proved require look_alike(a, b, user)
  claim result

  // Apart from the rulings on the course, the record is made from these lists alone.
  if outcome(() => access.viewer_of(a, user, event_id)) is :replied(viewer)
      and viewer.sees_everything() {
    (teams_a, teams_b) = (access.teams(a, viewer), access.teams(b, viewer))
    (in_a, in_b) = (rulings.gather(a, viewer, teams_a), rulings.gather(b, viewer, teams_b))
    prove identical(teams_a, teams_b)
    prove identical(in_a, in_b)
  }

  same_reply(a, b, db => rulings.list(user, db, event_id))
}

// ## Mutations

// Makes the call on a copy of each State. It has to reply in the same way, and leave the same rows
// for everyone to see.
inline fn same_effect<T, E>(
  a: State,
  b: State,
  call: fn(edit State) -> T fails E,
) -> ProofOnly<Bool> {
  ((in_a, after_a), (in_b, after_b)) = (dry_run(a, call), dry_run(b, call))
  proof_only(identical(in_a, in_b) and same_open_rows(after_a, after_b))
}

inline fn dry_run<T, E>(db: State, call: fn(edit State) -> T fails E) -> (Outcome<T, E>, State) {
  var after = copy db
  reply = call(edit after) catch refusal { return (:refused(refusal), copy db) }
  (:replied(reply), after)
}

pub type TeamCall = enter(Entry) | update(Edit<Entry>) | withdraw(Seen<Entry>) | hand_in(Sheet)

pub fn no_team_call_tells(
  a: State,
  b: State,
  user: User,
  tx: Tx,
  id: Text,
  call: TeamCall,
) -> ProofOnly<Bool> fails nothing {
  proved require look_alike(a, b, user)
  claim result

  match call {
    :enter(entry) => same_effect(a, b, db => {
      var own_tx = copy tx

      // allow(lost-edit): This is a dry run.
      teams.enter(user, edit db, edit own_tx, id, entry)
    })
    :update(change) => same_effect(a, b, db => teams.update(user, edit db, id, change))
    :withdraw(seen) => same_effect(a, b, db => teams.withdraw(user, edit db, id, seen))
    :hand_in(sheet) => same_effect(a, b, db => sheets.hand_in(user, tx.now, edit db, id, sheet))
  }
}

pub type DeskCall =
  | send_off(Seen<Timing>)
  | check_in(Seen<Timing>)
  | correct(Text, Edit<TimesForm>)
  | give_more_time(Seen<Timing>)

pub fn no_desk_call_tells(
  a: State,
  b: State,
  user: User,
  now: Now,
  id: Text,
  call: DeskCall,
) -> ProofOnly<Bool> fails nothing {
  proved require look_alike(a, b, user)
  claim result

  match call {
    :send_off(seen) => same_effect(a, b, db => desk.send_off(user, now, edit db, id, seen))
    :check_in(seen) => same_effect(a, b, db => desk.check_in(user, now, edit db, id, seen))
    :correct(team_id, change) =>
      same_effect(a, b, db => desk.correct(user, now, edit db, id, team_id, change))
    :give_more_time(seen) =>
      same_effect(a, b, db => desk.give_more_time(user, now, edit db, id, seen))
  }
}

// These matter since an organizer of one event may be a captain in another.
pub type EventCall =
  | create(Details)
  | update(Edit<Details>)
  | delete(Seen<Listing>)
  | advance(Seen<Progress>)

pub fn no_event_call_tells(
  a: State,
  b: State,
  user: User,
  tx: Tx,
  id: Text,
  call: EventCall,
) -> ProofOnly<Bool> fails nothing {
  proved require look_alike(a, b, user)
  claim result

  match call {
    :create(details) => same_effect(a, b, db => {
      var own_tx = copy tx

      // allow(lost-edit): This is a dry run.
      events.create(user, edit db, edit own_tx, details)
    })
    :update(change) => same_effect(a, b, db => events.update(user, edit db, id, change))
    :delete(seen) => same_effect(a, b, db => events.delete(user, edit db, seen))
    :advance(seen) => same_effect(a, b, db => phases.advance(user, tx.now, edit db, seen))
  }
}

pub type CourseCall =
  | add_valley(ValleyForm)
  | update_valley(Text, Edit<ValleyForm>)
  | remove_valley(Seen<Valley>)
  | add_checkpoint(Text, CheckpointForm)
  | update_checkpoint(CheckpointNumber, Edit<CheckpointForm>)
  | remove_checkpoint(Seen<Checkpoint>)

pub fn no_course_call_tells(
  a: State,
  b: State,
  user: User,
  tx: Tx,
  id: Text,
  call: CourseCall,
) -> ProofOnly<Bool> fails nothing {
  proved require look_alike(a, b, user)
  claim result

  if outcome(() => access.organizer(a, user, id)) is :replied(viewer) {
    (in_a, in_b) = (access.visible_words(a, viewer), access.visible_words(b, viewer))
    prove identical(in_a, in_b)
  }

  match call {
    :add_valley(typed) => same_effect(a, b, db => {
      var own_tx = copy tx

      // allow(lost-edit): This is a dry run.
      courses.add_valley(user, edit db, edit own_tx, id, typed)
    })
    :update_valley(valley_id, change) =>
      same_effect(a, b, db => courses.update_valley(user, edit db, id, valley_id, change))
    :remove_valley(seen) => same_effect(a, b, db => courses.remove_valley(user, edit db, id, seen))
    :add_checkpoint(valley_id, typed) =>
      same_effect(a, b, db => courses.add_checkpoint(user, edit db, id, valley_id, typed))
    :update_checkpoint(number, change) =>
      same_effect(a, b, db => courses.update_checkpoint(user, edit db, id, number, change))
    :remove_checkpoint(seen) =>
      same_effect(a, b, db => courses.remove_checkpoint(user, edit db, id, seen))
  }
}

pub type RulingCall =
  | void(CheckpointNumber)
  | allow(Text, CheckpointNumber)
  | credit(Text, Minutes)
  | disqualify(Text)
  | revoke(Text, Size)

pub fn no_ruling_call_tells(
  a: State,
  b: State,
  user: User,
  now: Now,
  id: Text,
  call: RulingCall,
  reason: Reason,
) -> ProofOnly<Bool> fails nothing {
  proved require look_alike(a, b, user)
  claim result

  match call {
    :void(number) => same_effect(a, b, db => rulings.void(user, now, edit db, id, number, reason))
    :allow(team_id, number) =>
      same_effect(a, b, db => rulings.allow(user, now, edit db, id, team_id, number, reason))
    :credit(team_id, minutes) =>
      same_effect(a, b, db => rulings.credit(user, now, edit db, id, team_id, minutes, reason))
    :disqualify(team_id) =>
      same_effect(a, b, db => rulings.disqualify(user, now, edit db, id, team_id, reason))
    :revoke(subject, number) =>
      same_effect(a, b, db => rulings.revoke(user, now, edit db, id, subject, number, reason))
  }
}

// ## Lemmas

spec fn is_viewer_of(db: State, user: User, viewer: Viewer) -> Bool {
  viewer.id == user.id
    and db.events.row(viewer.event_id) == viewer.event
    and viewer.sees_everything() == on_record.may_know_secrets(db, user, viewer.event_id)
}

proof fn same_marks(a: State, b: State, user: User, event_id: Text, course: Course, team_id: Text) {
  require look_alike(a, b, user),
    team_id == user.id or on_record.may_know_secrets(a, user, event_id)
  claim identical(on_record.sheet(a, event_id, team_id), on_record.sheet(b, event_id, team_id))
  claim if on_record.sheet(a, event_id, team_id) is some(typed) {
    on_record.found(a, event_id, course, typed) == on_record.found(b, event_id, course, typed)
  }

  if on_record.sheet(a, event_id, team_id) is some(typed) {
    prove every it in course.checkpoints {
      on_record.is_proved(a, event_id, typed, it.number)
        == on_record.is_proved(b, event_id, typed, it.number)
    }

    filter_same(
      course.checkpoints.map(it => it.number),
      number => on_record.is_proved(a, event_id, typed, number),
      number => on_record.is_proved(b, event_id, typed, number),
    )
  }
}

proof fn same_rulings(a: State, b: State, user: User, viewer: Viewer) {
  require look_alike(a, b, user), is_viewer_of(a, user, viewer)
  claim identical(access.void_checkpoints(a, viewer), access.void_checkpoints(b, viewer))
  claim identical(access.rulings_on(a, viewer, user.id), access.rulings_on(b, viewer, user.id))
}

proof fn same_breakdown(a: State, b: State, user: User, viewer: Viewer, team_id: Text) {
  require look_alike(a, b, user), is_viewer_of(a, user, viewer)
  claim if sheets.breakdown_of(a, viewer, team_id) returns in_a
      and sheets.breakdown_of(b, viewer, team_id) returns in_b {
    identical(in_a, in_b)
  }

  if team_id == user.id or viewer.sees_everything() {
    same_marks(a, b, user, viewer.event_id, viewer.event.course, team_id)
  }

  prove if access.visible_words(a, viewer) returns in_a
      and access.visible_words(b, viewer) returns in_b {
    identical(in_a, in_b)
  }

  prove if access.marked_sheet(a, viewer, team_id) returns in_a
      and access.marked_sheet(b, viewer, team_id) returns in_b {
    identical(in_a, in_b)
  }
}
