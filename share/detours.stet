// Whether going for one more checkpoint paid off.
import ./announcement { Minutes, Terms }
import ./course { CheckpointNumber, Course }
import ./decisions { Decision }
import ./scoring { Score }

// `minutes` is the team's own estimate of how much longer the checkpoint made its day.
pub data Detour { number: CheckpointNumber, minutes: Minutes }

pub type Payoff = paid_off | no_difference | cost_points

// `skipped` is what the team would have scored by leaving the checkpoint out, and coming back that
// much sooner. `earned` is the points and bonus that the detour brought, and `lost` is the penalty
// that it added. `gain` needn't be their difference, since a total stops at zero.
pub data Verdict {
  payoff: Payoff,
  walked: Score,
  skipped: Score,
  gain: Int,
  earned: Int,
  lost: Int,
}

// Gives none if the detour is longer than the whole walk. That goes by the time out as it was
// recorded, while the scores go by the time taken, which is less any credit in `rulings`.
pub fn weigh(
  detour: Detour,
  course: Course,
  terms: Terms,
  counted: [CheckpointNumber],
  time_out: Duration,
  rulings: [Decision],
) -> Verdict? {
  claim (result is none) == (detour.minutes * 60_000_000 > time_out.micros())
  claim if result is some(verdict) {
    verdict == compare(detour, course, terms, counted, decisions.time_taken(time_out, rulings))
  }

  if 1m * detour.minutes > time_out { return none }
  compare(detour, course, terms, counted, decisions.time_taken(time_out, rulings))
}

fn compare(
  detour: Detour,
  course: Course,
  terms: Terms,
  counted: [CheckpointNumber],
  time_taken: Duration,
) -> Verdict {
  spec others = counted.filter(number => number != detour.number)
  claim result.walked == scoring.score(course, terms, counted, time_taken)
  claim result.skipped == scoring.score(course, terms, others, time_taken - 1m * detour.minutes)
  claim result.gain == result.walked.total - result.skipped.total
  claim (result.payoff is :paid_off) == (result.gain > 0)
  claim (result.payoff is :cost_points) == (result.gain < 0)
  claim result.earned
    == result.walked.points + result.walked.bonus - result.skipped.points - result.skipped.bonus
  claim result.lost == result.walked.penalty - result.skipped.penalty

  // A team is never told that a checkpoint that didn't count paid off, or that a detour cost points
  // when it was back in time. Nor is a detour blamed for more minutes than it took.
  claim if not counted.has(detour.number) { result.earned == 0 and result.payoff is not :paid_off }
  claim if time_taken <= 1m * terms.time_limit {
    result.lost == 0 and result.payoff is not :cost_points
  }

  claim 0 <= result.lost <= detour.minutes * terms.penalty
  claim result.earned >= 0 and -result.lost <= result.gain <= result.earned

  kept = counted.filter(number => number != detour.number)
  walked = scoring.score(course, terms, counted, time_taken)
  skipped = scoring.score(course, terms, kept, time_taken - 1m * detour.minutes)
  gain = walked.total - skipped.total
  Verdict {
    payoff: if gain > 0 { :paid_off } else if gain < 0 { :cost_points } else { :no_difference },
    walked,
    skipped,
    gain,
    earned: walked.points + walked.bonus - skipped.points - skipped.bonus,
    lost: walked.penalty - skipped.penalty,
  }
}
