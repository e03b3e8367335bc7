// An event's first screen.
import ../../src/events
import ./event_header { EventHeader }
import ./layout { Shell }
import ./organizer_bar { OrganizerBar }

view CourseScreen(event_id: Text) at "/events/{event_id}" in Shell {
  live overview = await Server.events.overview(event_id)
  live briefing = @overview.listing.details.briefing

  <EventHeader overview={@overview}/>
  if @overview.role is :organizer { <OrganizerBar listing={@overview.listing}/> }
  if not @briefing.is_blank() { <p class="briefing">{@briefing}</p> }
}
