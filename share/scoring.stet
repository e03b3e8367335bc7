// How a team's day is scored, once decisions.stet has applied the rulings. `counted` is always the
// numbers of the checkpoints that it proved or was allowed, and `time_taken` is less any credits.
import ./announcement { Terms }
import ./course { CheckpointNumber, Course, Valley }

const minute_micros = 60_000_000

pub data Score { points: Int, bonus: Int, late_minutes: Int, penalty: Int, total: Int }

pub fn score(
  course: Course,
  terms: Terms,
  counted: [CheckpointNumber],
  time_taken: Duration,
) -> Score {
  claim result.points == checkpoint_points(course, counted)
  claim result.bonus == valley_bonuses(course, counted)
  claim result.late_minutes == minutes_late(terms, time_taken)
  claim result.penalty == result.late_minutes * terms.penalty
  claim result.total == max(0, result.points + result.bonus - result.penalty)

  // No team ends up owing points, gains by being late, or loses any when it's back in time.
  claim 0 <= result.total <= result.points + result.bonus
  claim if time_taken.micros() <= terms.time_limit * 60_000_000 {
    result.total == result.points + result.bonus
  }

  (points, bonus) = (checkpoint_points(course, counted), valley_bonuses(course, counted))
  late_minutes = minutes_late(terms, time_taken)
  penalty = late_minutes * terms.penalty
  Score { points, bonus, late_minutes, penalty, total: max(0, points + bonus - penalty) }
}

pub fn minutes_late(terms: Terms, time_taken: Duration) -> Int {
  // This is the fewest whole minutes that would have had to be added to the limit.
  claim result >= 0 and time_taken.micros() <= (terms.time_limit + result) * 60_000_000
  claim result == 0 or time_taken.micros() > (terms.time_limit + result - 1) * 60_000_000

  overrun = time_taken.micros() - terms.time_limit * minute_micros
  if overrun > 0 { overrun.ceil_div(minute_micros) } else { 0 }
}

// This goes through the course and not through `counted`, so no checkpoint can count twice.
pub fn checkpoint_points(course: Course, counted: [CheckpointNumber]) -> Int {
  claim result
    == course.checkpoints.sum(it => if counted.has(it.number) { Int(it.points) } else { 0 })

  var points = 0
  for checkpoint in course.checkpoints {
    if counted.has(checkpoint.number) { points += checkpoint.points }
  }

  points
}

pub fn valley_bonuses(course: Course, counted: [CheckpointNumber]) -> Int {
  claim result
    == course.valleys.sum(it => if is_complete(course, it, counted) { Int(it.bonus) } else { 0 })

  var bonus = 0
  for valley in course.valleys {
    if is_complete(course, valley, counted) { bonus += valley.bonus }
  }

  bonus
}

// A valley with no checkpoints isn't complete, or every team would get its bonus for nothing.
pub fn is_complete(course: Course, valley: Valley, counted: [CheckpointNumber]) -> Bool {
  claim result
    == ((any it in course.checkpoints { it.valley_id == valley.id })
      and (every it in course.checkpoints {
        if it.valley_id == valley.id { counted.has(it.number) }
      }))

  needed = course.checkpoints_in(valley)
  not needed.is_empty() and needed.all(checkpoint => counted.has(checkpoint.number))
}

// The score for finding everything and being back in time.
pub fn best_total(course: Course) -> Int {
  everything = course.checkpoints.map(checkpoint => checkpoint.number)
  checkpoint_points(course, everything) + valley_bonuses(course, everything)
}

// Claiming a checkpoint a second time changes nothing.
pub proof fn scores_once(
  course: Course,
  once: [CheckpointNumber],
  twice: [CheckpointNumber],
  number: CheckpointNumber,
) {
  require once.has(number) and twice == once + [number]
  claim checkpoint_points(course, twice) == checkpoint_points(course, once)
  claim valley_bonuses(course, twice) == valley_bonuses(course, once)
}

// Counting more checkpoints never lowers a total.
pub proof fn more_never_scores_less(
  course: Course,
  terms: Terms,
  fewer: [CheckpointNumber],
  more: [CheckpointNumber],
  time_taken: Duration,
) {
  require every number: CheckpointNumber {
    if fewer.has(number) { more.has(number) }
  }

  claim score(course, terms, more, time_taken).total
    >= score(course, terms, fewer, time_taken).total
}
