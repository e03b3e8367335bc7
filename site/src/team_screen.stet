// A captain's screen, which follows their team through the event.
import ../../src/events
import ../../src/teams
import ./entry_forms { EntryForm, TeamHeading }
import ./event_header { EventHeader }
import ./layout { Shell }

view TeamScreen(event_id: Text) at "/events/{event_id}/team" in Shell {
  live overview = await Server.events.overview(event_id)
  live mine = await Server.teams.mine(event_id)

  <EventHeader overview={@overview}/>
  if @mine.team is some(team) {
    <TeamHeading listing={@overview.listing} team={team}/>
  } else if @mine.refusal is some(refusal) {
    <p class="empty">{refusal}</p>
  } else {
    <EntryForm event_id={event_id}/>
  }
}
