// What a team sees before it leaves, and while it's out.
import ../../share/announcement { Terms }
import ../../share/entrant { Times }
import ./ticking
import ./wording

pub view TeamClock(times: Times, terms: Terms) {
  <div class="card team-clock">
    if times.due_at(terms) is some(due_at) {
      time_left = due_at - ticking.now
      <p class="muted">"You left at {wording.time_of_day(times.left_at)}"</p>
      <p class="figure" class.danger={time_left < 0s} role="timer">
        {wording.countdown(time_left)}
      </p>
      <progress
        aria-label="Time used"
        max={terms.time_limit * 60}
        value={terms.time_limit * 60 - time_left.seconds()}
      ></progress>
      <p>
        "Check in with a marshal by {wording.time_of_day(due_at)}, and then type your words here."
      </p>
    } else {
      <p class="muted">"You're entered"</p>
      <p class="figure">{wording.stopwatch(1m * terms.time_limit)}</p>
      <p>"Your clock starts when a marshal sends you off."</p>
    }
  </div>
}
