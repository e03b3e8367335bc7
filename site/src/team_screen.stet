// A captain's screen, which follows their team through the event.
import drafts
import ../../src/courses
import ../../src/events
import ../../src/teams
import ./entry_forms { EntryForm, TeamHeading }
import ./event_header { EventHeader }
import ./layout { Shell }
import ./loading
import ./ruling_marks { TeamRulings }
import ./score_card { ScoreCard }
import ./sheet_form { SheetForm }
import ./team_clock { SheetClock, TeamClock }

view TeamScreen(event_id: Text) at "/events/{event_id}/team" in Shell {
  live overview = await Server.events.overview(event_id)
  live shown = await Server.courses.show(event_id)
  live mine = await Server.teams.mine(event_id)

  <EventHeader overview={@overview}/>
  if @mine.team is some(team) {
    <TeamHeading listing={@overview.listing} team={team}/>
    <TeamRulings rulings={team.rulings}/>
    if @mine.breakdown is some(breakdown) {
      <ScoreCard breakdown={breakdown}/>
    } else if @overview.listing.phase is :closed {
      <p class="empty">"The event closed before your sheet was in, so your team has no score."</p>
    } else if team.sheet_due_at is some(due_at) {
      <SheetClock due_at={due_at}/>
      if loading.has_script {
        <SheetForm event_id={event_id} course={@shown.course} void={@shown.void}/>
      } else {
        <p class="empty">"Loading your sheet…"</p>
      }
    } else {
      <TeamClock times={team.times} terms={@overview.listing.details.terms}/>
    }

    // Once a sheet is in, what's left of its draft is of no use.
    if @mine.breakdown is none { <drafts.UnsavedDrafts/> }
  } else if @mine.refusal is some(refusal) {
    <p class="empty">{refusal}</p>
  } else {
    <EntryForm event_id={event_id}/>
  }
}
