// What a team sees before it leaves, while it's out, and until its sheet is in.
import ../../share/announcement { Terms }
import ../../share/entrant { Times }
import ./ticking
import ./wording

pub view TeamClock(times: Times, terms: Terms) {
  <div class="card team-clock">
    if times.back_by(terms) is some(back_by) {
      time_left = back_by - ticking.now
      <p class="muted">"You left at {wording.time_of_day(times.left_at)}"</p>
      <p class="figure" class.danger={time_left < 0s} role="timer">
        {wording.countdown(time_left)}
      </p>
      <progress
        aria-label="Time used"
        max={terms.time_limit * 60}
        value={terms.time_limit * 60 - time_left.seconds()}
      ></progress>
      <p>
        "Check in with a marshal by {wording.time_of_day(back_by)}, and then type your words here."
      </p>
    } else {
      <p class="muted">"You're entered"</p>
      <p class="figure">{wording.stopwatch(1m * terms.time_limit)}</p>
      <p>"Your clock starts when a marshal sends you off."</p>
    }
  </div>
}

// The device's clock may be wrong, so this never stops a captain from trying to hand in.
pub view SheetClock(due_at: Moment) {
  live time_left = due_at - ticking.now

  <p class="alert sheet-clock" class.danger={@time_left < 0s}>
    if @time_left < 0s {
      "Your sheet was due at {wording.time_of_day(due_at)}. See a marshal for more time."
    } else {
      "Your sheet is due at {wording.time_of_day(due_at)}, with {wording.countdown(@time_left)}."
    }
  </p>
}
