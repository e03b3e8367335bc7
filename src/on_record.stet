// What the saved rows say, for claims to compare a reply with. None of this is built into the
// server, and it finds each row for itself, so a slip in access.stet can't change it too.
import server/backend { User }
import server/private_rows { Private }
import ../share/course { CheckpointNumber, Course }
import ../share/decisions { Decision }
import ../share/entrant { Times }
import ../share/reading
import ../share/scoring
import ./ranking { Finish }
import ./roles { Role }
import ./sheets { Breakdown }
import ./state { Note, Ruling, State, whole_course }
import ./words { Posted, Sheet }

pub spec fn posted(db: State, event_id: Str, number: Int) -> Posted? {
  stored = try db.words.row((event_id, number))
  stored.read(private_rows.read_as(event_id))
}

pub spec fn sheet(db: State, event_id: Str, team_id: Str) -> Sheet? {
  stored = try db.sheets.row((event_id, team_id))
  stored.read(private_rows.read_as(team_id))?.sheet
}

pub spec fn times(db: State, event_id: Str, team_id: Str) -> Times? {
  db.teams.row((event_id, team_id))?.times
}

// A team that's back with no start saved for its time for handing in counts from its return.
pub spec fn sheet_due_at(db: State, event_id: Str, team_id: Str) -> Moment? {
  team = try db.teams.row((event_id, team_id))
  returned_at = try team.times.returned_at
  hand_in_ends(db, event_id, team.hand_in_from else returned_at)
}

// When the event's time for handing in is over, if it runs from `start`.
pub spec fn hand_in_ends(db: State, event_id: Str, start: Moment) -> Moment? {
  start + 1m * (try db.events.row(event_id)).details.terms.hand_in_time
}

// Anyone who is signed in may ask about an event that's past its draft.
pub spec fn is_announced(db: State, event_id: Str) -> Bool {
  db.events.row(event_id) is some(event) and event.phase is not :draft
}

// Whether the event exists and hasn't closed. It may be a draft.
pub spec fn is_open(db: State, event_id: Str) -> Bool {
  db.events.row(event_id) is some(event) and event.phase is not :closed
}

// Whether they have a team in an event that hasn't closed.
pub spec fn is_competing(db: State, user_id: Str) -> Bool {
  any event_id: Text {
    db.events.row(event_id) is some(event)
      and event.phase is not :closed
      and db.teams.row((event_id, user_id)) is not none
  }
}

// Whether the text matches the checkpoint's first word, or its second if it has one.
pub spec fn is_word_of(db: State, event_id: Str, number: Int, text: Str) -> Bool {
  Posted { first, second } = posted(db, event_id, number) else return false
  words.is_match(text, first) or (second is some(spare) and words.is_match(text, spare))
}

// Whether the sheet has one of the checkpoint's words, at that checkpoint.
pub spec fn is_proved(db: State, event_id: Str, typed: Sheet, number: Int) -> Bool {
  typed.words.get(number) is some(answer) and is_word_of(db, event_id, number, answer)
}

pub spec fn found(db: State, event_id: Str, course: Course, typed: Sheet) -> [CheckpointNumber] {
  course.checkpoints.map(it => it.number).filter(number => is_proved(db, event_id, typed, number))
}

// Whether `shown` has the words of each checkpoint on the course, and nothing else.
pub spec fn are_the_words(
  db: State,
  event_id: Str,
  course: Course,
  shown: Map<Int, Posted>,
) -> Bool {
  (every it in course.checkpoints { shown.get(it.number) == posted(db, event_id, it.number) })
    and (every number, _ in shown {
      any it in course.checkpoints { it.number == number }
    })
}

// Whether all that's changed in the event is that checkpoints with no second word may now have one.
pub spec fn only_gains_second_words(before: State, after: State, event_id: Str) -> Bool {
  before.events.row(event_id) == after.events.row(event_id)
    and identical(before.teams, after.teams)
    and identical(before.sheets, after.sheets)
    and identical(before.rulings, after.rulings)
    and (every number: Int {
      (was, now) = (posted(before, event_id, number), posted(after, event_id, number))
      now == was or (now?.first == was?.first and was?.second is none)
    })
}

// An event's secrets are open to everyone once it has closed, and until then only to an organizer
// who has no team in it.
pub spec fn may_know_secrets(db: State, user: User, event_id: Str) -> Bool {
  db.events.row(event_id)?.phase is some(:closed)
    or (user.role >= Role.organizer.rank() and db.teams.row((event_id, user.id)) is none)
}

// Someone who may know the secrets gets all of the event's words, and anyone else gets none.
pub spec fn are_words_for(
  db: State,
  user: User,
  event_id: Str,
  course: Course,
  shown: Map<Int, Posted>,
) -> Bool {
  if may_know_secrets(db, user, event_id) { return are_the_words(db, event_id, course, shown) }
  shown.size == 0
}

// Whether each checkpoint has a valley, a word, and a number of its own that has been given out.
pub spec fn is_course_whole(db: State, event_id: Str) -> Bool {
  event = db.events.row(event_id) else return true
  event.course.checkpoints.all_distinct(it => it.number)
    and (every it in event.course.checkpoints {
      it.number <= event.last_number
        and (any valley in event.course.valleys { valley.id == it.valley_id })
        and db.words.row((event_id, it.number)) is not none
    })
}

// Whether no other checkpoint on the course has either of the words, as its first or its second.
pub spec fn are_words_free(
  db: State,
  event_id: Str,
  course: Course,
  number: Int,
  wanted: Posted,
) -> Bool {
  every it in course.checkpoints {
    if it.number != number {
      not is_word_of(db, event_id, it.number, wanted.first)
        and not (wanted.second is some(second) and is_word_of(db, event_id, it.number, second))
    }
  }
}

// Whether no other team in the event has a name that's spelled the same.
pub spec fn is_name_free(db: State, event_id: Str, team_id: Str, name: Str) -> Bool {
  every id: Text {
    if id != team_id and db.teams.row((event_id, id)) is some(other) {
      reading.spelling(other.entry.name) != reading.spelling(name)
    }
  }
}

// ## Rulings

pub spec fn rulings(db: State, event_id: Str, subject: Str) -> List<Ruling> {
  db.rulings.row((event_id, subject)) else []
}

// What has been ruled, and not revoked.
pub spec fn in_force(db: State, event_id: Str, subject: Str) -> [Decision] {
  rulings(db, event_id, subject)
    .filter_map(it => if it.revoked is none { some(it.decision) } else { none })
}

pub spec fn void(db: State, event_id: Str) -> [CheckpointNumber] {
  decisions.voided(in_force(db, event_id, whole_course))
}

pub spec fn note(event_id: Str, stored: Private<Note>) -> Note? {
  stored.read(private_rows.read_as(event_id))
}

// ## Breakdowns

// Whether every part of `shown` but the correct words comes from that team's rows in that event.
pub spec fn is_breakdown(db: State, event_id: Str, team_id: Str, shown: Breakdown) -> Bool {
  event = db.events.row(event_id) else return false
  team = db.teams.row((event_id, team_id)) else return false
  left_at = team.times.left_at else return false
  returned_at = team.times.returned_at else return false
  course = decisions.course_left(event.course, void(db, event_id))

  (shown.number, shown.entry) == (team.number, team.entry)
    and (shown.times, shown.time_out) == (team.times, returned_at - left_at)
    and (shown.course, shown.terms) == (event.course, event.details.terms)
    and identical(sheet(db, event_id, team_id), some(shown.sheet))
    and shown.found == found(db, event_id, event.course, shown.sheet)
    and shown.void == void(db, event_id)
    and shown.rulings == in_force(db, event_id, team_id)
    and shown.counted == decisions.counted(course, shown.found, shown.rulings)
    and shown.time_taken == decisions.time_taken(shown.time_out, shown.rulings)
    and shown.score == scoring.score(course, shown.terms, shown.counted, shown.time_taken)
}

// ## Standings

pub spec fn is_disqualified(db: State, event_id: Str, team_id: Str) -> Bool {
  in_force(db, event_id, team_id).has(:disqualify)
}

pub spec fn is_placed(db: State, event_id: Str, team_id: Str) -> Bool {
  sheet(db, event_id, team_id) is not none and not is_disqualified(db, event_id, team_id)
}

// Whether each team that has a sheet in and isn't disqualified is there just once, and no other is.
pub spec fn are_the_finishes(db: State, event_id: Str, shown: [Finish]) -> Bool {
  (every it in shown {
    is_placed(db, event_id, it.team_id) and is_finish(db, event_id, it)
  })
    and shown.all_distinct(it => it.team_id)
    and (every id: Text {
      if db.teams.row((event_id, id)) is not none and is_placed(db, event_id, id) {
        any it in shown { it.team_id == id }
      }
    })
}

// Whether a line of the standings has the number, entry, time and score of the team that it names.
pub spec fn is_finish(db: State, event_id: Str, shown: Finish) -> Bool {
  event = db.events.row(event_id) else return false
  team = db.teams.row((event_id, shown.team_id)) else return false
  typed = sheet(db, event_id, shown.team_id) else return false
  left_at = team.times.left_at else return false
  returned_at = team.times.returned_at else return false
  ruled = in_force(db, event_id, shown.team_id)
  course = decisions.course_left(event.course, void(db, event_id))
  counted = decisions.counted(course, found(db, event_id, event.course, typed), ruled)

  (shown.number, shown.entry) == (team.number, team.entry)
    and shown.time_taken == decisions.time_taken(returned_at - left_at, ruled)
    and shown.score == scoring.score(course, event.details.terms, counted, shown.time_taken)
}
