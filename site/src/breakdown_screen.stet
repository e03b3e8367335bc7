// Any team's breakdown, which the standings link to. An organizer can allow a checkpoint from it.
import icons { Icon }
import ../../share/course { CheckpointNumber }
import ../../src/events
import ../../src/results
import ./event_header { EventHeader }
import ./labels { Labeled }
import ./layout { Shell }
import ./ruling_forms { Missed, RulingDialog }
import ./ruling_marks { TeamRulings }
import ./score_card { ScoreCard }
import ./team_name { TeamName }

view BreakdownScreen(
  event_id: Text,
  team_id: Text,
) at "/events/{event_id}/results/{team_id}" in Shell {
  live overview = await Server.events.overview(event_id)
  live breakdown = await Server.results.of_team(event_id, team_id)
  var allowing: CheckpointNumber? = none

  <EventHeader overview={@overview}/>
  <header>
    <hgroup>
      <h2><TeamName team={@breakdown.label()}/></h2>
      <p>{@breakdown.entry.members}</p>
    </hgroup>
    <a class="button ghost" href="/events/{event_id}/results">
      <Icon name={icons.arrow_left}/>"All teams"
    </a>
  </header>
  <TeamRulings rulings={@breakdown.rulings}/>
  <ScoreCard breakdown={@breakdown} may_allow={@overview.may_rule} on.allow={@allowing = value}/>
  if @allowing is some(number) {
    <RulingDialog
      event_id={event_id}
      kind={:allow}
      given={Missed {
        team_id,
        team: @breakdown.label(),
        number,
        typed: @breakdown.sheet.words.get(number),
      }}
      on.close={@allowing = none}
    />
  }
}
