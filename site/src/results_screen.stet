// An event's results: the podium, the standings, and the teams that have no place.
import fields
import icons { Icon }
import extra/data_table
import ../../share/entrant { Label }
import ../../share/scoring { Score }
import ../../src/events
import ../../src/ranking { Finish, Standing }
import ../../src/results { Disqualified }
import ./event_header { EventHeader }
import ./labels { Labeled }
import ./layout { Shell }
import ./team_name { TeamName }
import ./team_table { TeamTable }
import ./wording

view ResultsScreen(event_id: Text) at "/events/{event_id}/results" in Shell {
  live overview = await Server.events.overview(event_id)
  live shown = await Server.results.show(event_id)

  <EventHeader overview={@overview}/>
  if @shown is some(shown) {
    if @overview.listing.phase is :closed {
      <Podium standings={shown.standings.filter(standing => standing.place <= 3)}/>
    } else {
      <p class="alert">
        "These are provisional. Only organizers can see them until the event closes."
      </p>
    }
    empty = if shown.disqualified.any(it => it.has_sheet) {
      "No team has a place."
    } else {
      "No sheet has been handed in."
    }
    <Standings event_id={event_id} standings={shown.standings} empty={empty}/>
    if not shown.unplaced.is_empty() {
      <p class="row muted unplaced">
        "No sheet from"
        for team in shown.unplaced { " "<TeamName team={team}/> }
      </p>
    }
    if not shown.disqualified.is_empty() {
      <DisqualifiedTeams event_id={event_id} teams={shown.disqualified}/>
    }
  } else {
    <div class="empty">
      <Icon name={icons.lock}/>
      <p>"The standings, the sheets and the words will be here when the event closes."</p>
    </div>
  }
}

view DisqualifiedTeams(event_id: Text, teams: List<Disqualified>) {
  <p class="row muted disqualified">
    "Disqualified"
    for listed in teams {
      Disqualified { team_id, team, has_sheet } = listed
      " "
      if has_sheet {
        <a href="/events/{event_id}/results/{team_id}">
          <TeamName team={team}/>
        </a>
      } else {
        <TeamName team={team}/>
      }
    }
  </p>
}

view Podium(standings: List<Standing>) {
  <div class="tiles">
    for standing in standings key standing.finish.team_id {
      <div class="card podium">
        <span class="medal place-{standing.place}">"{standing.place}"</span>
        <div>
          <h3><TeamName team={standing.finish.label()}/></h3>
          <p class="muted">{wording.points(standing.finish.score.total)}</p>
        </div>
      </div>
    }
  </div>
}

data Row {
  id: Text,
  place: Int,
  label: Label,
  time_taken: Duration,
  points: Int,
  bonus: Int,
  penalty: Int,
  total: Int,
}

Row is fields.Fields

fn Row.new(standing: Standing) -> Row {
  Finish { team_id, score, time_taken, .. } = standing.finish
  Score { points, bonus, penalty, total, .. } = score
  Row {
    id: team_id,
    place: standing.place,
    label: standing.finish.label(),
    time_taken,
    points,
    bonus,
    penalty,
    total,
  }
}

view Standings(event_id: Text, standings: List<Standing>, empty: Text) {
  live columns = [
    data_table.column("time_taken", "Time taken", numeric: true),
    data_table.column("points", "Checkpoints"),
    data_table.column("bonus", "Bonuses"),
    data_table.column("penalty", "Penalty"),
    data_table.column("total", "Total", cell_class: "card-top"),
  ]
  live rows = standings.map(standing => Row(standing))

  <TeamTable
    rows={@rows}
    id_of={row => row.id}
    team_of={row => row.label}
    also_searched={_ => []}
    columns={@columns}
    label="Standings"
    empty={empty}
  >
    view cell(row, field) {
      match field {
        "team" => <a class="row-link" href="/events/{event_id}/results/{row.id}">
          "{row.place}. "<TeamName team={row.label}/>
        </a>
        "time_taken" => "{wording.stopwatch(row.time_taken)}"
        "points" => "{row.points}"
        "bonus" => "{wording.signed(row.bonus)}"
        "penalty" => "{wording.signed(-row.penalty)}"
        else => <b>"{row.total}"</b>
      }
    }
  </TeamTable>
}
