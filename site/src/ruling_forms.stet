// The forms that make a ruling, and revoke one.
import text_search
import widgets/combobox
import widgets/toasts
import ../../share/course { CheckpointNumber }
import ../../share/entrant { Label }
import ../../src/courses
import ../../src/desk
import ../../src/rulings { ListedRuling }
import ./checkpoint_options { CheckpointOptions }
import ./labels { Labeled }
import ./layout { Field, FormButtons, FormDialog }
import ./wording

pub table Kind | title: Str           | submit: Str     | effect: Str {
  void         | "Void a checkpoint"  | "Void it"       | "It will score for nobody, and its valley's bonus won't need it."
  allow        | "Allow a checkpoint" | "Allow it"      | "It will count as proved for this team, whatever was typed."
  credit       | "Credit time"        | "Credit it"     | "It comes off this team's time, for the penalty and for ties."
  disqualify   | "Disqualify a team"  | "Disqualify it" | "It will get no place, but can still be timed and hand in."
}

// A line of a team's sheet that didn't score.
pub data Missed { team_id: Text, team: Label, number: CheckpointNumber, typed: Text? }

// The form asks for the team and the checkpoint, unless they're `given` from a sheet.
pub view RulingDialog(event_id: Text, kind: Kind, given: Missed? = none, on.close) {
  <FormDialog title={kind.title} on.close={on.close()}>
    // A reason may quote a word, and a team may use this device later.
    // allow(unchecked-edit): This adds a ruling, and replaces nothing.
    <form
      data-never-store=""
      on.submit={
        match kind {
          :void => await Server.rulings.void(event_id, form)
          :allow => await Server.rulings.allow(event_id, form)
          :credit => await Server.rulings.credit(event_id, form)
          :disqualify => await Server.rulings.disqualify(event_id, form)
        }
        toasts.show("The ruling is on the record.", kind: :success)
        on.close()
      }
    >
      if given is some(missed) {
        <MissedFields missed={missed}/>
      } else {
        if kind is not :void { <TeamField event_id={event_id}/> }
        if kind is :void | :allow { <CheckpointField event_id={event_id}/> }
      }
      if kind is :credit {
        <Field label="Minutes" name="minutes" inputmode="numeric" required/>
      }
      <ReasonField/>
      <p class="muted">{kind.effect}</p>
      <FormButtons submit={kind.submit} on.cancel={on.close()}/>
    </form>
  </FormDialog>
}

view MissedFields(missed: Missed) {
  <div>
    <p><b>"Checkpoint {missed.number}, for {missed.team.text()}"</b></p>
    <p>
      if missed.typed is some(typed) {
        "They typed " <bdi class="word">{typed}</bdi>
      } else {
        "They left it blank."
      }
    </p>
  </div>
  <input type="hidden" name="team_id" value={missed.team_id}/>
  <input type="hidden" name="number" value={missed.number}/>
}

view TeamField(event_id: Text) {
  var typed = ""
  live teams = Server.desk.list(event_id)
  live options =
    @teams?.map(it => combobox.Option { value: it.timing.team_id, label: it.timing.label().text() })

  live matches = @options?.filter(it => text_search.contains(it.label, @typed))

  <div class="team-field">
    <label>
      "Team"
      <combobox.SearchableSelect
        name="team_id"
        options={@matches}
        placeholder="Its number or its name"
        no_options="No team matches."
        required
        on.search={@typed = value}
      />
    </label>
  </div>
}

view CheckpointField(event_id: Text) {
  live shown = Server.courses.show(event_id)

  <div>
    <label>
      "Checkpoint"
      <select name="number" required>
        if @shown is some(shown) {
          <CheckpointOptions course={shown.course} void={shown.void}/>
        }
      </select>
    </label>
  </div>
}

view ReasonField() {
  <div>
    <label>
      "Reason"
      <input name="reason" autocomplete="off" required/>
      <small>"Only organizers see this until the close, and then everyone does."</small>
    </label>
  </div>
}

pub view RevokeDialog(event_id: Text, ruling: ListedRuling, on.close) {
  <FormDialog title="Revoke ruling {ruling.number}" on.close={on.close()}>
    <form
      data-never-store=""
      on.submit={
        await Server.rulings.revoke(event_id, ruling.subject, ruling.number, form)
        on.close()
      }
    >
      <p>
        <b>
          {wording.ruling(ruling.decision)}
          if ruling.team is some(team) { ": {team.text()}" }
        </b>
      </p>
      <ReasonField/>
      <p class="muted">"It will stay on the record, marked as revoked."</p>
      <FormButtons submit="Revoke it" on.cancel={on.close()}/>
    </form>
  </FormDialog>
}
