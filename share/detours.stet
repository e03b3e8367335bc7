// Whether going for one more checkpoint paid off.
import ./announcement { Minutes, Terms }
import ./course { CheckpointNumber, Course }
import ./scoring { Score }

// `minutes` is the team's own estimate of how much longer the checkpoint made its day.
pub data Detour { number: CheckpointNumber, minutes: Minutes }

// What the team would have scored by skipping the checkpoint and coming back that much sooner.
pub fn score_without(
  detour: Detour,
  course: Course,
  terms: Terms,
  found: [CheckpointNumber],
  time_out: Duration,
) -> Score {
  others = found.filter(number => number != detour.number)
  scoring.score(course, terms, others, time_out - 1m * detour.minutes)
}
