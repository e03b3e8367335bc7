// Entering a team, changing its entry, and withdrawing it.
import calls
import editing { Draft }
import widgets/dialog
import ../../share/entrant { Entry }
import ../../src/events { Listing }
import ../../src/teams { OwnTeam }
import ./labels { Labeled }
import ./layout { Field, FormButtons, FormDialog }
import ./team_name { TeamName }

pub view EntryForm(event_id: Text) {
  var draft = Draft<Entry>.blank()

  <form
    class="card short-form"
    edits={edit @draft}
    key={event_id}
    on.submit={await Server.teams.enter(event_id, form)}
  >
    <hgroup>
      <h2>"Enter a team"</h2>
      <p>
        "As its captain, you'll type in its words at the finish. The others don't need accounts."
      </p>
    </hgroup>
    <EntryFields entry={edit @draft}/>
    <button class="primary">"Enter this event"</button>
  </form>
}

pub view TeamHeading(listing: Listing, team: OwnTeam) {
  live decision = calls.deciding_on(team.entry)
  var is_editing = false

  fn withdraw() {
    if await dialog.confirm(
      "Withdraw {team.label().text()}?",
      accept: "Withdraw us",
      is_destructive: true,
    ) {
      await Server.teams.withdraw(listing.id, @decision.seen)
    }
  }

  <header>
    <hgroup>
      <h2><TeamName team={team.label()}/></h2><p>{team.entry.members}</p>
    </hgroup>
    if listing.phase is not :closed and team.times.left_at is none {
      if team.rulings.is_empty() { <button on.click={await withdraw()}>"Withdraw"</button> }
      <button on.click={@is_editing = true}>"Edit team"</button>
    }
  </header>
  if @is_editing {
    <EntryDialog event_id={listing.id} entry={team.entry} on.close={@is_editing = false}/>
  }
}

view EntryDialog(event_id: Text, entry: Entry, on.close) {
  var draft = Draft.of(entry)

  <FormDialog title="Your team" on.close={on.close()}>
    <form
      edits={edit @draft}
      key={event_id}
      on.submit={
        await Server.teams.update(event_id, form)
        on.close()
      }
    >
      <EntryFields entry={edit @draft}/>
      <FormButtons submit="Save" on.cancel={on.close()}/>
    </form>
  </FormDialog>
}

view EntryFields(edit entry: Draft<Entry>) {
  <Field label="Team name" value={edit @entry.name} required/>
  <Field
    label="Who is walking"
    placeholder="So that the marshals know who is out"
    value={edit @entry.members}
  />
}
