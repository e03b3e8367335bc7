// A team's score, and where each point came from.
import icons { Icon }
import ../../share/course { Checkpoint, Valley }
import ../../share/scoring
import ../../src/sheets { Breakdown }
import ./detour_card { DetourCard }
import ./wording

pub view ScoreCard(breakdown: Breakdown) {
  <Sum breakdown={breakdown}/>
  <DetourCard breakdown={breakdown}/>
  <div class="tiles">
    for valley in breakdown.course.valleys { <MarkedValley breakdown={breakdown} valley={valley}/> }
  </div>
}

view Sum(breakdown: Breakdown) {
  Breakdown { score, course, found, times, terms, time_out, .. } = breakdown
  complete = course.valleys.count(valley => scoring.is_complete(course, valley, found))

  <dl class="stats">
    <div>
      <dt>"Checkpoints"</dt>
      <dd>"{score.points}"</dd>
      <dd>"{found.size} of {course.checkpoints.size} proved"</dd>
    </div>
    <div>
      <dt>"Valley bonuses"</dt>
      <dd>{wording.signed(score.bonus)}</dd>
      <dd>"{complete} of {course.valleys.size} complete"</dd>
    </div>
    <div>
      <dt>"Late penalty"</dt>
      <dd class.danger={score.penalty > 0}>{wording.signed(-score.penalty)}</dd>
      <dd>
        if score.late_minutes == 0 {
          "Back in time"
        } else {
          "{score.late_minutes} min late × {terms.penalty}"
        }
      </dd>
    </div>
    <div class="total">
      <dt>"Total"</dt>
      <dd>"{score.total}"</dd>
      <dd>
        if score.penalty > score.points + score.bonus {
          "A total stops at zero"
        } else {
          "of a possible {scoring.best_total(course)}"
        }
      </dd>
    </div>
  </dl>

  (left, back) = (wording.time_of_day(times.left_at), wording.time_of_day(times.returned_at))

  <p class="muted">"Out for {wording.stopwatch(time_out)}, from {left} to {back}."</p>
}

view MarkedValley(breakdown: Breakdown, valley: Valley) {
  live checkpoints = breakdown.course.checkpoints_in(valley)
  live missing = @checkpoints.count(checkpoint => not breakdown.found.has(checkpoint.number))

  <div class="card marked">
    <div class="row">
      <h3>{valley.name}</h3>
      if @missing == 0 {
        <span class="badge success">"Complete, +{valley.bonus}"</span>
      } else if valley.bonus > 0 {
        <span class="badge">"{@missing} short of +{valley.bonus}"</span>
      }
    </div>
    <ul class="list">
      for checkpoint in @checkpoints {
        <MarkedLine breakdown={breakdown} checkpoint={checkpoint}/>
      }
    </ul>
  </div>
}

view MarkedLine(breakdown: Breakdown, checkpoint: Checkpoint) {
  live is_found = breakdown.found.has(checkpoint.number)

  <li>
    <span class="marker" class.punched={@is_found}>"{checkpoint.number}"</span>
    <div class="place">
      {checkpoint.name}
      match breakdown.sheet.words.get(checkpoint.number) {
        none => <small>"Left blank"</small>
        some(typed) if @is_found => <small class="success">
          <Icon name={icons.check}/>"“{typed}” is right"
        </small>
        some(typed) => <small class="danger">
          <Icon name={icons.x}/>"“{typed}” isn't the word"
        </small>
      }
      if not @is_found and breakdown.correct_words.get(checkpoint.number) is some(word) {
        <small>"The sign said " <span class="word">{word}</span></small>
      }
    </div>
    <b class="earned" class.muted={not @is_found}>
      if @is_found { "+{checkpoint.points}" } else { "0" }
    </b>
  </li>
}
