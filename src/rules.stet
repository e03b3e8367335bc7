// The rules about saved data. Each compares the State before a change with the State after it, and
// state.stet applies them all to every change.
import server/private_rows
import server/saved_state { Tx }
import ../share/announcement { Phase }
import ../share/entrant { Times }
import ../share/reading
import ./on_record
import ./roles { Role }
import ./state { Event, Ruling, State, Team, whole_course }
import ./words { Posted }

pub fn own_name(before: State, after: State, tx: Tx) -> Bool {
  tx.role >= Role.marshal.rank()
    or after.names.all_changes(before.names, (id, _, _) => id == tx.user_id)
}

// ## Events

pub fn set_by_organizer(before: State, after: State, tx: Tx) -> Bool {
  after.events.all_changes(before.events, (id, _, _) => is_impartial(before, tx, :organizer, id))
    and after.words.all_changes(
      before.words,
      (key, _, _) => is_impartial(before, tx, :organizer, key.0),
    )
}

// A captain is only a captain in their own event, whatever role they've been given since.
fn is_impartial(db: State, tx: Tx, least: Role, event_id: Str) -> Bool {
  is_captain = db.events.has(event_id) and db.teams.has((event_id, tx.user_id))
  tx.role >= least.rank() and not is_captain
}

pub fn phases_in_order(before: State, after: State) -> Bool {
  after.events.all_changes(before.events, (_, was, now) => match (was?.phase, now?.phase) {
    (none, some(:draft)) | (some(:draft), none) => true
    (some(:draft), some(:entries)) => true
    (some(:entries), some(:underway)) => true
    (some(:underway), some(:closed)) => true
    (old_phase, new_phase) => old_phase == new_phase
  })
}

pub fn scoring_is_fixed(before: State, after: State) -> Bool {
  after.events.all_changes(before.events, (_, was, now) => {
    was?.phase is not some(:underway)
      or (now?.course == was?.course and now?.details.terms == was?.details.terms)
  })
}

pub fn closed_is_final(before: State, after: State) -> Bool {
  after.events.all_changes(before.events, (id, _, _) => phase_of(before, id) != :closed)
    and after.words.all_changes(before.words, (key, _, _) => phase_of(before, key.0) != :closed)
    and after.teams.all_changes(before.teams, (key, was, now) => {
      phase_of(before, key.0) != :closed or only_gets_a_number(was, now)
    })
}

fn only_gets_a_number(was: Team?, now: Team?) -> Bool {
  now is some(team) and was == Team { ..team, number: 0 }
}

fn phase_of(db: State, event_id: Str) -> Phase? { db.events.get(event_id)?.phase }

// A proof starts from any rows at all, so a change is only blamed if the course was whole before
// it. A start tests every saved course, since each is new to it.
pub fn courses_are_whole(before: State, after: State) -> Bool {
  after.events.all_changes(before.events, (id, _, _) => stays_whole(before, after, id))
    and after.words.all_changes(before.words, (key, _, _) => stays_whole(before, after, key.0))
}

fn stays_whole(before: State, after: State, event_id: Str) -> Bool {
  is_course_whole(after, event_id) or not is_course_whole(before, event_id)
}

fn is_course_whole(db: State, event_id: Str) -> Bool {
  claim result == on_record.is_course_whole(db, event_id)

  Event { course, last_number, .. } = db.events.get(event_id) else return true
  Set.of(course.checkpoints.map(it => it.number)).size == course.checkpoints.size
    and course.checkpoints.all(checkpoint => {
      checkpoint.number <= last_number
        and course.valleys.any(valley => valley.id == checkpoint.valley_id)
        and db.words.has((event_id, checkpoint.number))
    })
}

// A valley that was there twice would give its bonus twice.
pub fn valleys_are_distinct(before: State, after: State) -> Bool {
  after.events.all_changes(before.events, (_, was, now) => {
    has_each_valley_once(now) or not has_each_valley_once(was)
  })
}

fn has_each_valley_once(event: Event?) -> Bool {
  claim result == (if event is some(saved) { saved.course.valleys.all_distinct(it => it.id) })

  valleys = event?.course.valleys else return true
  Set.of(valleys.map(it => it.id)).size == valleys.size
}

// This tests each word that's saved, and the words of each checkpoint that's added.
pub fn words_are_distinct(before: State, after: State) -> Bool {
  after.words.all_changes(before.words, (key, _, _) => are_words_unique(after, key.0, key.1))
    and after.events.all_changes(before.events, (id, was, now) => {
      event = now else return true
      event.course.checkpoints.all(it => {
        was?.course.has_checkpoint(it.number) == true or are_words_unique(after, id, it.number)
      })
    })
}

fn are_words_unique(db: State, event_id: Str, number: Int) -> Bool {
  claim result
    == (if db.events.row(event_id) is some(saved)
        and on_record.posted(db, event_id, number) is some(posted) {
          on_record.are_words_free(db, event_id, saved.course, number, posted)
        })

  event = db.events.get(event_id) else return true
  Posted { first, second } = saved_words(db, event_id, number) else return true
  event.course.checkpoints.all(it => {
    if it.number == number { return true }
    other = saved_words(db, event_id, it.number) else return true
    not other.accepts(first) and not (second is some(word) and other.accepts(word))
  })
}

fn saved_words(db: State, event_id: Str, number: Int) -> Posted? {
  stored = try db.words.get((event_id, number))
  stored.read(private_rows.read_as(event_id))
}

// ## Teams

pub fn entered_by_captain(before: State, after: State, tx: Tx) -> Bool {
  after.teams.all_changes(before.teams, (key, was, now) => {
    (now?.entry == was?.entry or key.1 == tx.user_id)
      and (was is not none or tx.role < Role.marshal.rank())
  })
}

pub fn entry_is_fixed(before: State, after: State) -> Bool {
  after.teams.all_changes(before.teams, (_, was, now) => {
    was?.times.left_at is none or now?.entry == was?.entry
  })
}

// `tx.role` is from when the request began, so this goes by the account.
pub fn entered_without_words(before: State, after: State, tx: Tx) -> Bool {
  after.teams.all_changes(before.teams, (key, was, _) => {
    if was is not none { return true }
    is_organizer = tx.members.get(key.1) is some(account) and account.role >= Role.organizer.rank()
    not is_organizer and not after.former_organizers.has(key)
  })
}

pub fn organizers_are_remembered(before: State, after: State) -> Bool {
  after.former_organizers.all_changes(before.former_organizers, (key, _, now) => {
    now is not none or not after.events.has(key.0)
  })
}

pub fn numbers_are_kept(before: State, after: State) -> Bool {
  after.teams.all_changes(before.teams, (_, was, now) => match (was?.number, now?.number) {
    (none, some(number)) => number > 0
    (some(old_number), some(number)) => number == old_number or old_number == 0
    else => true
  })
}

// A number has to be recorded as the team's by the change that gives it, and the record stays.
pub fn numbers_are_unique(before: State, after: State) -> Bool {
  after.team_numbers.all_old_rows(before.team_numbers, _ => false)
    and after.teams.all_changes(before.teams, (key, was, now) => {
      number = now?.number else return true
      if number == 0 or was?.number == number { return true }
      after.team_numbers.get((key.0, number)) == key.1
        and not before.team_numbers.has((key.0, number))
    })
}

pub fn names_are_distinct(before: State, after: State) -> Bool {
  after.teams.all_changes(before.teams, (key, was, now) => {
    name = now?.entry.name else return true
    was?.entry.name == name or is_only_team_named(after, key, name)
  })
}

fn is_only_team_named(db: State, key: (Text, Text), name: Str) -> Bool {
  claim result == on_record.is_name_free(db, key.0, key.1, name)

  wanted = reading.spelling(name)
  for ((_, id), other) in db.teams.all().under(key.0).to_list() {
    if id != key.1 and reading.spelling(other.entry.name) == wanted {
      prove db.teams.row((key.0, id)) == other
      return false
    }
  }

  true
}

pub fn no_name_is_repeated(before: State, after: State) -> Bool {
  after.teams.all_changes(before.teams, (key, was, now) => {
    name = now?.entry.name else return true
    was?.entry.name == name or not has_namesake(after, key, name)
  })
}

fn has_namesake(db: State, key: (Text, Text), name: Str) -> Bool {
  claim result == any id: Text {
    id != key.1 and db.teams.row((key.0, id))?.entry.name == name
  }

  for ((_, id), other) in db.teams.all().under(key.0).to_list() {
    if id != key.1 and other.entry.name == name {
      prove db.teams.row((key.0, id)) == other
      return true
    }
  }

  false
}

// That includes when a team's time for handing in began, so nobody else can make a sheet due later.
// Adding or removing a team that has times counts as changing them.
pub fn timed_by_marshal(before: State, after: State, tx: Tx) -> Bool {
  after.teams.all_changes(before.teams, (key, was, now) => {
    if recorded_times(now) == recorded_times(was) { return true }
    is_impartial(before, tx, :marshal, key.0) and phase_of(before, key.0) == :underway
  })
}

fn recorded_times(team: Team?) -> (Times, Moment?) {
  (team?.times else Times {}, team?.hand_in_start())
}

pub fn times_have_passed(before: State, after: State, tx: Tx) -> Bool {
  after.teams.all_new_values(
    before.teams,
    team => team.times,
    times => {
      (times.left_at else tx.now) <= tx.now and (times.returned_at else tx.now) <= tx.now
    },
  )
}

// ## Sheets

pub fn sheet_is_final(before: State, after: State) -> Bool {
  after.sheets.all_old_rows(before.sheets, _ => false)
}

pub fn handed_in_by_captain(before: State, after: State, tx: Tx) -> Bool {
  after.sheets.all_changes(before.sheets, (key, _, now) => {
    key.1 == tx.user_id and now?.owner == tx.user_id and phase_of(before, key.0) == :underway
  })
}

pub fn handed_in_on_time(before: State, after: State, tx: Tx) -> Bool {
  after.sheets.all_changes(before.sheets, (key, _, _) => {
    before.events.get(key.0) is some(event)
      and before.teams.get(key)?.sheet_due_at(event.details.terms) is some(due_at)
      and tx.now.round_down(1s) <= due_at
  })
}

// A proof starts from any rows at all, so a change to a team is only blamed if this held before it.
pub fn sheet_means_back(before: State, after: State) -> Bool {
  after.sheets.all_changes(before.sheets, (key, _, _) => is_back_or_has_no_sheet(after, key))
    and after.teams.all_changes(before.teams, (key, _, _) => {
      is_back_or_has_no_sheet(after, key) or not is_back_or_has_no_sheet(before, key)
    })
}

fn is_back_or_has_no_sheet(db: State, key: (Text, Text)) -> Bool {
  not db.sheets.has(key) or db.teams.get(key)?.times.returned_at is not none
}

// ## Rulings

pub fn ruled_by_organizer(before: State, after: State, tx: Tx) -> Bool {
  after.rulings.all_changes(before.rulings, (key, _, _) => {
    is_impartial(before, tx, :organizer, key.0) and phase_of(before, key.0) == :underway
  })
}

// A ruling may be revoked if it's in force, and that's all that ever happens to one.
pub fn rulings_are_kept(before: State, after: State) -> Bool {
  after.rulings.all_changes(before.rulings, (_, was, now) => {
    (earlier, later) = (was else [], now else [])
    for i, ruling in earlier {
      kept = later.get(i) else return false
      if kept != ruling and Ruling { ..kept, revoked: none } != ruling { return false }
    }

    true
  })
}

// The record finds a team's rulings by way of the team.
pub fn named_teams_stay(before: State, after: State) -> Bool {
  after.teams.all_changes(
    before.teams,
    (key, _, now) => now is not none or not after.rulings.has(key),
  )
    and after.rulings.all_changes(before.rulings, (key, was, _) => {
      was is not none or key.1 == whole_course or after.teams.has(key)
    })
}
