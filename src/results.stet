// The standings, and any team's breakdown.
import calls
import time
import server/backend { User }
import ../share/entrant { Entry }
import ../share/scoring { Score }
import ./access
import ./sheets { Breakdown }
import ./state { State }

pub data Finish { team_id: Text, entry: Entry, score: Score, time_out: time.Seconds }
pub data Standing { place: Int, finish: Finish }

// `unplaced` has the names of the teams with no sheet in.
pub data Results { standings: List<Standing>, unplaced: List<Text> }

// Returns none while the results are a secret from the user.
export query show(user: User, db: State, event_id: Text) -> Results? {
  viewer = access.viewer_of(db, user, event_id)
  if not viewer.sees_everything() { return none }

  var finishes = List<Finish>(), unplaced = List<Text>()
  for (team_id, team) in access.teams(db, viewer) {
    match sheets.breakdown_of(db, viewer, team_id) {
      some(Breakdown { entry, score, time_out, .. }) =>
        finishes.push(Finish { team_id, entry, score, time_out })
      none => unplaced.push(team.entry.name)
    }
  }

  Results { standings: rank(finishes), unplaced: unplaced.sorted() }
}

export query of_team(user: User, db: State, event_id: Text, team_id: Text) -> Breakdown {
  viewer = access.viewer_of(db, user, event_id)
  if not viewer.sees_everything() {
    fail calls.forbidden("Sheets are secret until the event closes.")
  }

  sheets.breakdown_of(db, viewer, team_id) else fail calls.not_found("That team has no sheet in.")
}

// Teams that are level share a place, and the next place is then skipped.
fn rank(finishes: [Finish]) -> List<Standing> {
  finishes
    .map(finish => Standing { place: 1 + finishes.count(other => beats(other, finish)), finish })
    .sorted_by(standing => (standing.place, standing.finish.entry.name[..]))
}

fn beats(a: Finish, b: Finish) -> Bool {
  a.score.total > b.score.total or (a.score.total == b.score.total and a.time_out < b.time_out)
}
