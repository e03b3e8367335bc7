// A team's score, and where each point came from.
import icons { Icon }
import ../../share/course { Checkpoint, CheckpointNumber, Valley }
import ../../share/decisions
import ../../share/scoring
import ../../src/sheets { Breakdown }
import ./detour_card { DetourCard }
import ./posted_words { PostedWords }
import ./ruling_marks { VoidBadge }
import ./wording

pub view ScoreCard(breakdown: Breakdown, may_allow: Bool = false, on.allow: CheckpointNumber) {
  <Sum breakdown={breakdown}/>
  <DetourCard breakdown={breakdown}/>
  <div class="tiles">
    for valley in breakdown.course.valleys {
      <MarkedValley
        breakdown={breakdown}
        valley={valley}
        may_allow={may_allow}
        on.allow={on.allow(value)}
      />
    }
  </div>
}

view Sum(breakdown: Breakdown) {
  Breakdown { score, counted, times, terms, time_out, time_taken, .. } = breakdown
  course = decisions.course_left(breakdown.course, breakdown.void)
  complete = course.valleys.count(valley => scoring.is_complete(course, valley, counted))
  possible = course.valleys.count(valley => not course.checkpoints_in(valley).is_empty())

  <dl class="stats">
    <div>
      <dt>"Checkpoints"</dt>
      <dd>"{score.points}"</dd>
      <dd>"{counted.size} of {course.checkpoints.size} proved"</dd>
    </div>
    <div>
      <dt>"Valley bonuses"</dt>
      <dd>{wording.signed(score.bonus)}</dd>
      <dd>"{complete} of {possible} complete"</dd>
    </div>
    <div>
      <dt>"Late penalty"</dt>
      <dd class.danger={score.penalty > 0}>{wording.signed(-score.penalty)}</dd>
      <dd>
        if score.late_minutes == 0 {
          "Back in time"
        } else {
          "{score.late_minutes} min late × {terms.penalty}"
        }
      </dd>
    </div>
    <div class="total">
      <dt>"Total"</dt>
      <dd>"{score.total}"</dd>
      <dd>
        if score.penalty > score.points + score.bonus {
          "A total stops at zero"
        } else {
          "of a possible {scoring.best_total(course)}"
        }
      </dd>
    </div>
  </dl>

  (left, back) = (wording.time_of_day(times.left_at), wording.time_of_day(times.returned_at))
  credit = decisions.minutes_credited(breakdown.rulings)

  <p class="muted">
    "Out for {wording.stopwatch(time_out)}, from {left} to {back}."
    if credit > 0 {
      " Less a credit of {wording.minutes(credit)}, the time taken is {wording.stopwatch(time_taken)}."
    }
  </p>
}

view MarkedValley(
  breakdown: Breakdown,
  valley: Valley,
  may_allow: Bool,
  on.allow: CheckpointNumber,
) {
  live checkpoints = breakdown.course.checkpoints_in(valley)
  live needed = @checkpoints.filter(checkpoint => not breakdown.void.has(checkpoint.number))
  live missing = @needed.count(checkpoint => not breakdown.counted.has(checkpoint.number))

  <div class="card marked">
    <div class="row">
      <h3>{valley.name}</h3>
      if @needed.is_empty() {
        <span class="badge">"All void, no bonus"</span>
      } else if @missing == 0 {
        <span class="badge success">"Complete, +{valley.bonus}"</span>
      } else if valley.bonus > 0 {
        <span class="badge">"{@missing} short of +{valley.bonus}"</span>
      }
    </div>
    <ul class="list">
      for checkpoint in @checkpoints {
        <MarkedLine
          breakdown={breakdown}
          checkpoint={checkpoint}
          may_allow={may_allow}
          on.allow={on.allow(checkpoint.number)}
        />
      }
    </ul>
  </div>
}

view MarkedLine(breakdown: Breakdown, checkpoint: Checkpoint, may_allow: Bool, on.allow) {
  live is_found = breakdown.found.has(checkpoint.number)
  live is_void = breakdown.void.has(checkpoint.number)
  live is_counted = breakdown.counted.has(checkpoint.number)
  live is_allowed = @is_counted and breakdown.rulings.has(:allow(checkpoint.number))

  <li>
    <span class="marker" class.punched={@is_counted}>"{checkpoint.number}"</span>
    <div class="place">
      {checkpoint.name}
      if @is_void { " "<VoidBadge/> }
      match breakdown.sheet.words.get(checkpoint.number) {
        none if @is_allowed => <small class="success">
          <Icon name={icons.gavel}/>"Left blank, and allowed"
        </small>
        none => <small>"Left blank"</small>
        some(typed) if @is_void => <small>"“{typed}” doesn't count"</small>
        some(typed) if @is_allowed => <small class="success">
          <Icon name={icons.gavel}/>"“{typed}” was allowed"
        </small>
        some(typed) if @is_found => <small class="success">
          <Icon name={icons.check}/>"“{typed}” is right"
        </small>
        some(typed) => <small class="danger">
          <Icon name={icons.x}/>"“{typed}” isn't the word"
        </small>
      }
      if not @is_found and breakdown.correct_words.get(checkpoint.number) is some(posted) {
        <small>"The sign said " <PostedWords posted={posted}/></small>
      }
    </div>
    if may_allow and not @is_counted and not @is_void {
      <button
        class="screen-only"
        aria-label="Allow checkpoint {checkpoint.number}"
        on.click={on.allow()}
      >
        "Allow"
      </button>
    }
    <b class="earned" class.muted={not @is_counted}>
      if @is_counted { "+{checkpoint.points}" } else { "0" }
    </b>
  </li>
}
