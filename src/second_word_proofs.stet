// Proves that giving a checkpoint a second word lowers no team's total. Nothing runs this code.
import ../share/announcement { Terms }
import ../share/course { Course }
import ../share/decisions { Decision }
import ../share/scoring
import ./on_record
import ./ranking { Finish }
import ./sheets { Breakdown }
import ./state { State }
import ./words { Sheet }

// Giving checkpoints second words lowers no total on a breakdown.
pub proof fn second_word_never_lowers(
  before: State,
  after: State,
  event_id: Text,
  team_id: Text,
  was: Breakdown,
  now: Breakdown,
) {
  require on_record.only_gains_second_words(before, after, event_id),
    on_record.is_breakdown(before, event_id, team_id, was),
    on_record.is_breakdown(after, event_id, team_id, now)
  claim now.score.total >= was.score.total

  scores_no_less(
    before, after, event_id, was.course, was.terms, was.sheet, was.rulings, was.time_taken,
  )
}

// Nor does it lower one in the standings.
pub proof fn second_word_never_lowers_finish(
  before: State,
  after: State,
  event_id: Text,
  was: Finish,
  now: Finish,
) {
  require on_record.only_gains_second_words(before, after, event_id),
    on_record.is_finish(before, event_id, was),
    on_record.is_finish(after, event_id, now),
    now.team_id == was.team_id
  claim now.score.total >= was.score.total

  if before.events.row(event_id) is some(event)
      and on_record.sheet(before, event_id, was.team_id) is some(typed) {
    ruled = on_record.in_force(before, event_id, was.team_id)
    scores_no_less(
      before, after, event_id, event.course, event.details.terms, typed, ruled, was.time_taken,
    )
  }
}

proof fn scores_no_less(
  before: State,
  after: State,
  event_id: Text,
  course: Course,
  terms: Terms,
  typed: Sheet,
  ruled: [Decision],
  time_taken: Duration,
) {
  require on_record.only_gains_second_words(before, after, event_id)

  spec left = decisions.course_left(course, on_record.void(before, event_id))
  spec fewer = decisions.counted(left, on_record.found(before, event_id, course, typed), ruled)
  spec more = decisions.counted(left, on_record.found(after, event_id, course, typed), ruled)
  claim scoring.score(left, terms, more, time_taken).total
    >= scoring.score(left, terms, fewer, time_taken).total

  scoring.more_never_scores_less(left, terms, fewer, more, time_taken)
}
