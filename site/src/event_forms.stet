// The forms for an event's details.
import editing { Draft }
import router
import ../../share/announcement { Details }
import ../../src/events { Listing }
import ./layout { Field, FormButtons, FormDialog }

pub view NewEventDialog(on.close) {
  var draft = Draft<Details>.blank()

  <FormDialog title="A new event" on.close={on.close()}>
    <form
      edits={edit @draft}
      key="new-event"
      on.submit={
        id = await Server.events.create(form)
        router.push("/events/{id}")
      }
    >
      <EventFields details={edit @draft}/>
      <FormButtons submit="Create event" on.cancel={on.close()}/>
    </form>
  </FormDialog>
}

pub view EditEventDialog(listing: Listing, on.close) {
  var draft = Draft.of(listing.details)

  <FormDialog title="The event's details" on.close={on.close()}>
    <form
      edits={edit @draft}
      key={listing.id}
      on.submit={
        await Server.events.update(listing.id, form)
        on.close()
      }
    >
      <EventFields details={edit @draft} has_started={listing.phase.has_started()}/>
      <FormButtons submit="Save" on.cancel={on.close()}/>
    </form>
  </FormDialog>
}

view EventFields(edit details: Draft<Details>, has_started: Bool = false) {
  <Field label="Name" value={edit @details.name} required/>
  <Field label="Day" type="date" value={edit @details.day} required/>
  <div class="pair">
    <Field
      label="Time limit, in minutes"
      inputmode="numeric"
      value={edit @details.terms.time_limit}
      disabled={has_started}
      required
    />
    <Field
      label="Points lost per late minute"
      inputmode="numeric"
      value={edit @details.terms.penalty}
      disabled={has_started}
      required
    />
    <Field
      label="Minutes for handing in"
      inputmode="numeric"
      value={edit @details.terms.hand_in_time}
      disabled={has_started}
      required
    />
  </div>
  <div>
    <label>
      "Briefing"
      <textarea
        placeholder="Where to meet, and what to bring"
        value={edit @details.briefing}
      ></textarea>
    </label>
  </div>
}
