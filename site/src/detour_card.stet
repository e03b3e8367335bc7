// Says whether a team's last detour paid off, and lets them weigh up any other.
import ../../share/announcement { Minutes }
import ../../share/course { CheckpointNumber }
import ../../share/decisions
import ../../share/detours { Detour, Verdict }
import ../../src/sheets { Breakdown }
import ./checkpoint_options { CheckpointOptions }
import ./layout { Field }
import ./wording

pub view DetourCard(breakdown: Breakdown) {
  var number: CheckpointNumber? = breakdown.sheet.detour?.number
  var minutes: Minutes? = breakdown.sheet.detour?.minutes

  <div class="card detour">
    <div class="stack">
      <hgroup>
        <h2>"Did that last detour pay off?"</h2>
        <p>"Try any checkpoint and any time. It won't change the score."</p>
      </hgroup>
      <div class="pair" data-never-store="">
        <label>
          "Last checkpoint"
          <select value={edit @number}>
            <CheckpointOptions course={breakdown.course} void={breakdown.void}/>
          </select>
        </label>
        <Field label="Minutes that it added" type="number" min="1" value={edit @minutes}/>
      </div>
    </div>
    if @number is some(number) and @minutes is some(minutes) {
      Breakdown { terms, counted, time_out, rulings, .. } = breakdown
      course = decisions.course_left(breakdown.course, breakdown.void)
      match detours.weigh(Detour { number, minutes }, course, terms, counted, time_out, rulings) {
        some(verdict) => <VerdictPanel verdict={verdict}/>
        none => <p class="empty" role="status">"A detour can't be longer than the whole walk."</p>
      }
    } else {
      <p class="empty">"Choose a checkpoint, and say roughly how many minutes it added."</p>
    }
  </div>
}

view VerdictPanel(verdict: Verdict) {
  Verdict { payoff, walked, skipped, gain, earned, lost } = verdict
  longest = max(walked.total, skipped.total)

  <div class="stack verdict" role="status">
    match payoff {
      :paid_off => <h3 class="success">"Yes, it gained {wording.points(gain)}."</h3>
      :cost_points => <h3 class="danger">"No, it cost {wording.points(-gain)}."</h3>
      :no_difference => <h3>"It made no difference."</h3>
    }
    <Bar label="As walked" total={walked.total} longest={longest}/>
    <Bar label="Skipping it" total={skipped.total} longest={longest}/>
    <p class="muted">
      "It earned {wording.points(earned)}"
      if walked.bonus > skipped.bonus { " with its valley's bonus" }
      ", and added {lost} to the late penalty."
      if gain != earned - lost { " A total stops at zero, so not all of that counts." }
    </p>
  </div>
}

view Bar(label: Str, total: Int, longest: Int) {
  <div class="comparison">
    <span>{label}</span>
    <div class="track">
      <div
        class="fill"
        class.best={total == longest}
        style.width="{total * 100 / max(1, longest)}%"
      ></div>
    </div>
    <b>"{total}"</b>
  </div>
}
