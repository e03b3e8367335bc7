// What an organizer can rule, and what the rulings in force do to a team's day. They decide the
// course that's left, the checkpoints that count and the time taken, which scoring.stet scores.
import ./announcement { Minutes, Terms }
import ./course { CheckpointNumber, Course }
import ./scoring

pub type Reason = Text
  where not it.is_blank() and it.char_count() <= 200, "Enter a reason of up to 200 characters."

// Voiding a checkpoint is a ruling on the course, and the others are on one team.
pub type Decision = void(CheckpointNumber) | allow(CheckpointNumber) | credit(Minutes) | disqualify

pub fn voided(in_force: [Decision]) -> List<CheckpointNumber> {
  claim every number: CheckpointNumber { result.has(number) == in_force.has(:void(number)) }

  in_force.filter_map(it => if it is :void(number) { some(number) } else { none })
}

// A valley whose checkpoints are all void is left empty, and so gives no bonus.
pub fn course_left(course: Course, void: [CheckpointNumber]) -> Course {
  claim result.valleys == course.valleys
  claim result.checkpoints == course.checkpoints.filter(it => not void.has(it.number))

  Course { ..course, checkpoints: course.checkpoints.filter(it => not void.has(it.number)) }
}

// The checkpoints that count for a team: those that it `found`, by a right word, or was allowed.
pub fn counted(
  course: Course,
  found: [CheckpointNumber],
  in_force: [Decision],
) -> List<CheckpointNumber> {
  claim every number: CheckpointNumber {
    result.has(number)
      == (course.has_checkpoint(number) and (found.has(number) or in_force.has(:allow(number))))
  }

  course.checkpoints
    .map(it => it.number)
    .filter(number => found.has(number) or in_force.has(:allow(number)))
}

pub fn minutes_credited(in_force: [Decision]) -> Int {
  in_force.sum(it => if it is :credit(minutes) { Int(minutes) } else { 0 })
}

pub fn time_taken(time_out: Duration, in_force: [Decision]) -> Duration {
  spec credited = in_force.sum(it => if it is :credit(minutes) { Int(minutes) } else { 0 })
  claim result.micros() == max(0, time_out.micros() - credited * 60_000_000)

  // No ruling adds to a team's time.
  claim 0s <= result <= max(0s, time_out)

  credit = 1m * minutes_credited(in_force)
  if credit < time_out { time_out - credit } else { 0s }
}

// A void checkpoint counts for nobody, even with the right word, or if it was allowed.
pub proof fn void_counts_for_nobody(
  course: Course,
  on_course: [Decision],
  on_team: [Decision],
  found: [CheckpointNumber],
  number: CheckpointNumber,
) {
  require on_course.has(:void(number))
  claim not counted(course_left(course, voided(on_course)), found, on_team).has(number)
}

// With no rulings in force, the words and the times alone give the score.
pub proof fn no_rulings_change_nothing(
  course: Course,
  terms: Terms,
  found: [CheckpointNumber],
  time_out: Duration,
) {
  require time_out >= 0s
  claim course_left(course, voided([])) == course and time_taken(time_out, []) == time_out
  claim scoring.score(course, terms, counted(course, found, []), time_out)
    == scoring.score(course, terms, found, time_out)
}
