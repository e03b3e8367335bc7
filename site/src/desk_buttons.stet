// What a marshal can do for one team.
import calls
import icons { Icon }
import locale
import time { Date, TimeOfDay }
import ../../src/desk { Timing }
import ./layout { Field, FormButtons, FormDialog }
import ./ticking

// These send the team as it's drawn. With `deciding_on`, a marshal would have to press twice to
// check in a team that another had sent off, while its clock ran.
pub view DeskButtons(event_id: Text, timing: Timing) {
  live name = timing.entry.name
  var is_correcting = false

  // Both buttons keep their places, so that a double tap on the first can't press the second.
  <div class="row desk-buttons">
    <button
      aria-label="Send off {@name}"
      disabled={timing.times.left_at is not none}
      on.click={await Server.desk.send_off(event_id, calls.Seen.of(timing))}
    >
      "Send off"
    </button>
    <button
      aria-label="Check in {@name}"
      disabled={timing.times.left_at is none or timing.times.returned_at is not none}
      on.click={await Server.desk.check_in(event_id, calls.Seen.of(timing))}
    >
      "Check in"
    </button>
    <button
      class="ghost icon"
      aria-label="Correct the times of {@name}"
      on.click={@is_correcting = true}
    >
      <Icon name={icons.pencil}/>
    </button>
  </div>
  if @is_correcting {
    <CorrectionDialog event_id={event_id} timing={timing} on.close={@is_correcting = false}/>
  }
}

view CorrectionDialog(event_id: Text, timing: Timing, on.close) {
  live decision = calls.deciding_on(timing)

  fn save(left_day: Date, left_time: TimeOfDay?, back_day: Date, back_time: TimeOfDay?) {
    (left_at, returned_at) = (moment_of(left_day, left_time), moment_of(back_day, back_time))
    await Server.desk.correct(event_id, @decision.seen, left_at, returned_at)
    await on.close()
  }

  (left, back) = (timing.times.left_at, timing.times.returned_at)

  <FormDialog title="The times of {timing.entry.name}" on.close={on.close()}>
    <form data-never-store="" on.submit={await save(form)}>
      <div class="pair">
        <Field
          label="Left on"
          name="left_day"
          type="date"
          value={day_text(left else ticking.now)}
          required
        />
        <Field label="Left at" name="left_time" type="time" step="1" value={time_text(left)}/>
      </div>
      <div class="pair">
        <Field
          label="Returned on"
          name="back_day"
          type="date"
          value={day_text(back else ticking.now)}
          required
        />
        <Field label="Returned at" name="back_time" type="time" step="1" value={time_text(back)}/>
      </div>
      <p class="muted">"Clear a time if it was recorded by mistake."</p>
      <FormButtons submit="Save times" on.cancel={on.close()}/>
    </form>
  </FormDialog>
}

fn moment_of(day: Date, of_day: TimeOfDay?) -> Moment? {
  locale.moment_at(day, try of_day) else fail calls.invalid("There's no such time on that day.")
}

fn day_text(at: Moment) -> Text { "{time.date(on_wall_clock(at))}" }

fn time_text(at: Moment?) -> Text {
  if at is some(moment) { "{time.time_of_day(on_wall_clock(moment))}" } else { "" }
}

// Shifts a moment so that its date and time in UTC are the ones that this device would show.
fn on_wall_clock(at: Moment) -> Moment { at + (locale.utc_offset(at) else 0s) }
