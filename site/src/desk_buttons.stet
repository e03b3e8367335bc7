// What a marshal can do for one team.
import calls
import editing { Draft }
import icons { Icon }
import ../../src/desk { TimesForm, Timing }
import ./labels { Labeled }
import ./late_presses { send_timed }
import ./layout { Field, FormButtons, FormDialog }
import ./loading

pub view DeskButtons(event_id: Text, timing: Timing, owes_sheet: Bool) {
  // allow(unchecked-edit): One press has to check in a team that another marshal sent off.
  live seen = calls.Seen.of(timing)
  live name = timing.label().text()
  var is_correcting = false

  // The buttons keep their places, so that a double tap on one can't press the next.
  <div class="row desk-buttons">
    <button
      aria-label="Send off {@name}"
      disabled={not loading.has_script or timing.times.left_at is not none}
      on.click={
        await send_timed("Send off", @name, () => await Server.desk.send_off(event_id, @seen))
      }
    >
      "Send off"
    </button>
    <button
      aria-label="Check in {@name}"
      disabled={
        not loading.has_script
          or timing.times.left_at is none
          or timing.times.returned_at is not none
      }
      on.click={
        await send_timed("Check in", @name, () => await Server.desk.check_in(event_id, @seen))
      }
    >
      "Check in"
    </button>
    <button
      aria-label="More time for {@name}"
      disabled={not owes_sheet}
      on.click={await Server.desk.give_more_time(event_id, @seen)}
    >
      "More time"
    </button>
    <button
      class="ghost icon"
      aria-label="Correct the times of {@name}"
      on.click={@is_correcting = true}
    >
      <Icon name={icons.pencil}/>
    </button>
  </div>
  if @is_correcting {
    <CorrectionDialog
      event_id={event_id}
      timing={timing}
      name={@name}
      on.close={@is_correcting = false}
    />
  }
}

view CorrectionDialog(event_id: Text, timing: Timing, name: Text, on.close) {
  live times = timing.times
  var draft = Draft.of(TimesForm { left_at: @times.left_at, returned_at: @times.returned_at })

  <FormDialog title="The times of {name}" on.close={on.close()}>
    <form
      edits={edit @draft}
      key={timing.team_id}
      on.submit={
        await Server.desk.correct(event_id, timing.team_id, form)
        on.close()
      }
    >
      <Field label="Left at" type="datetime-local" step="1" value={edit @draft.left_at}/>
      <Field label="Returned at" type="datetime-local" step="1" value={edit @draft.returned_at}/>
      <p class="muted">"Clear a time if it was recorded by mistake."</p>
      <FormButtons submit="Save times" on.cancel={on.close()}/>
    </form>
  </FormDialog>
}
