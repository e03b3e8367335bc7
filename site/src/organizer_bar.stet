// What an organizer can do to an event as a whole.
import calls
import router
import widgets/dialog
import ../../src/events { Listing }
import ./event_forms { EditEventDialog }

pub view OrganizerBar(listing: Listing) {
  live decision = calls.deciding_on(listing)
  var is_editing = false

  fn delete() {
    if await dialog.confirm(
      "Delete this draft and its course?",
      accept: "Delete it",
      is_destructive: true,
    ) {
      await Server.events.delete(@decision.seen)
      router.replace("/")
    }
  }

  <div class="card row callout screen-only">
    <button class="ghost" on.click={await delete()}>"Delete draft"</button>
    <button on.click={@is_editing = true}>"Edit details"</button>
  </div>
  if @is_editing {
    <EditEventDialog listing={listing} on.close={@is_editing = false}/>
  }
}
