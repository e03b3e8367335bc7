// Handing in a sheet of words, and what it scored.
import calls
import time
import server/backend { Now, User }
import server/private_rows { Private }
import ../share/announcement { Terms }
import ../share/course { CheckpointNumber, Course }
import ../share/decisions { Decision }
import ../share/entrant { Entry, Times }
import ../share/scoring { Score }
import ./access { Viewer }
import ./on_record
import ./phases
import ./state { State, Submission }
import ./words { Posted, Sheet }

// `found` is the checkpoints whose words are right, and `counted` those that score, given the ones
// that are `void` and the `rulings` in force on the team. `time_out` is as it was recorded, and
// `time_taken` is what counts. `correct_words` is empty for someone who may not see them.
pub data Breakdown {
  number: Size,
  entry: Entry,
  times: Times,
  time_out: time.Seconds,
  course: Course,
  terms: Terms,
  sheet: Sheet,
  found: List<CheckpointNumber>,
  void: List<CheckpointNumber>,
  rulings: List<Decision>,
  counted: List<CheckpointNumber>,
  time_taken: time.Seconds,
  score: Score,
  correct_words: Map<Int, Posted>,
}

// No refusal here depends on the correct words, so a team can't use one to test a guess.
export mutation hand_in(user: User, now: Now, edit db: State, event_id: Text, sheet: Sheet) {
  // What's saved is what the captain sent.
  claim if succeeds {
    identical(on_record.sheet(db, event_id, user.id), some(sheet))
  }

  // Until the close, a first sheet is taken just when its team is back and it isn't overdue.
  claim succeeds == is_owed_a_sheet(old db, event_id, user.id, sheet, now)

  viewer = access.viewer_of(db, user, event_id)
  team = viewer.own_team()
  if access.has_sheet(db, viewer, viewer.id) {
    fail calls.invalid("Your team has already handed in its sheet.")
  }

  phases.check_underway(viewer.event)
  due_at = team.sheet_due_at(viewer.event.details.terms)
    else fail calls.invalid("Check in with a marshal before you hand in your sheet.")
  if now.round_down(1s) > due_at {
    fail calls.invalid("Your sheet is overdue. See a marshal, who can give you more time.")
  }

  check_fits(viewer.event.course, sheet)
  db.sheets.insert((event_id, viewer.id), Private(viewer.id, Submission {
    sheet,
    handed_in_at: now,
  }))
}

spec fn is_owed_a_sheet(db: State, event_id: Str, team_id: Str, sheet: Sheet, now: Moment) -> Bool {
  event = db.events.row(event_id) else return false
  event.phase is :underway
    and on_record.sheet_due_at(db, event_id, team_id) is some(due_at)
    and now.round_down(1s) <= due_at
    and db.sheets.row((event_id, team_id)) is none
    and fits(event.course, sheet)
}

spec fn fits(course: Course, sheet: Sheet) -> Bool {
  (every number, _ in sheet.words {
    any it in course.checkpoints { it.number == number }
  })
    and (if sheet.detour is some(detour) {
      any it in course.checkpoints { it.number == detour.number }
    })
}

fn check_fits(course: Course, sheet: Sheet) {
  claim succeeds == fits(course, sheet)

  for number, _ in sheet.words { check_on_course(course, number) }
  if sheet.detour is some(detour) { check_on_course(course, detour.number) }
}

pub fn check_on_course(course: Course, number: Int) {
  if not course.has_checkpoint(number) {
    fail calls.invalid("There's no checkpoint {number} on this course.")
  }
}

// Returns none if the team has no sheet in, or the viewer may not see it. A score is never saved,
// so it follows any correction to a time or a word, and the rulings in force.
pub fn breakdown_of(db: State, viewer: Viewer, team_id: Str) -> Breakdown? {
  proved require db.events.row(viewer.event_id) == viewer.event
  claim if result is some(shown) { on_record.is_breakdown(db, viewer.event_id, team_id, shown) }

  (sheet, found) = try access.marked_sheet(db, viewer, team_id)
  team = db.teams.get((viewer.event_id, team_id)) else panic("a team whose sheet is in is back")
  time_out = team.times.time_out() else panic("a team whose sheet is in is back")
  terms = viewer.event.details.terms
  (void, rulings) = (access.void_checkpoints(db, viewer), access.rulings_on(db, viewer, team_id))
  course_left = decisions.course_left(viewer.event.course, void)
  counted = decisions.counted(course_left, found, rulings)
  time_taken = decisions.time_taken(time_out, rulings)
  Breakdown {
    number: team.number,
    entry: team.entry,
    times: team.times,
    time_out,
    course: viewer.event.course,
    terms,
    score: scoring.score(course_left, terms, counted, time_taken),
    sheet,
    found,
    void,
    rulings,
    counted,
    time_taken,
    correct_words: access.visible_words(db, viewer),
  }
}
