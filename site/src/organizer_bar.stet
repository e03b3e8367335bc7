// What an organizer can do to an event as a whole.
import calls
import router
import widgets/dialog
import ../../src/events { Listing, Overview }
import ../../src/phases { Progress }
import ./event_forms { EditEventDialog }

pub view OrganizerBar(overview: Overview) {
  live listing = overview.listing
  var is_editing = false

  step = next_step(overview.progress) else return

  <div class="card row callout screen-only">
    <p>{step.status}</p>
    if @listing.phase is :draft { <DeleteButton listing={@listing}/> }
    <button on.click={@is_editing = true}>"Edit details"</button>
    <StepButton progress={overview.progress} step={step}/>
  </div>
  if @is_editing {
    <EditEventDialog listing={@listing} on.close={@is_editing = false}/>
  }
}

data Step { status: Text, button: Text, warning: Text, accept: Text }

fn next_step(progress: Progress) -> Step? {
  match progress.phase {
    :draft => Step {
      status: "Only organizers can see this draft. Set its course, and then open entries.",
      button: "Open entries",
      warning: "Everyone will see the event and its course, but not the words. It can't be deleted after this.",
      accept: "Open them",
    }
    :entries => Step {
      status: "Teams can enter. Start the event on the day, so that marshals can send them off.",
      button: "Start the event",
      warning: "The course, the time limits and the penalty can't change after this.",
      accept: "Start it",
    }
    :underway => Step {
      status: "The course is fixed, but you can still correct a word, or add a second for a spare sign.",
      button: "Close the event",
      warning: closing_warning(progress),
      accept: "Close it",
    }
    :closed => none
  }
}

fn closing_warning(progress: Progress) -> Text {
  Progress { unfinished, unstarted, .. } = progress
  var warning = ""
  if unfinished > 0 {
    warning.add("Still waiting for a sheet from {teams(unfinished)} that set out. ")
  }

  if unstarted > 0 { warning.add("No start is recorded for {teams(unstarted)}. ") }
  if not warning.is_empty() { warning.add("If you close now, they get no score. ") }
  "{warning}Everyone will see the words and the sheets, and this can't be undone."
}

fn teams(count: Int) -> Text { count.with_noun("team", "teams") }

view StepButton(progress: Progress, step: Step) {
  live decision = calls.deciding_on(progress)

  fn advance() {
    if await dialog.confirm("{step.button}?", detail: step.warning, accept: step.accept) {
      await Server.phases.advance(@decision.seen)
    }
  }

  <button class="primary" on.click={await advance()}>{step.button}</button>
}

view DeleteButton(listing: Listing) {
  live decision = calls.deciding_on(listing)

  fn delete() {
    if await dialog.confirm("Delete this draft?", accept: "Delete it", is_destructive: true) {
      await Server.events.delete(@decision.seen)
      router.replace("/")
    }
  }

  <button class="ghost" on.click={await delete()}>"Delete draft"</button>
}
