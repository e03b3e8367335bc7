// The queries for an event's results, and for any team's breakdown.
import calls
import server/backend { User }
import ../share/entrant { Label }
import ./access { Viewer }
import ./on_record
import ./ranking { Finish, Standing, are_ranked, rank }
import ./sheets { Breakdown }
import ./state { State, Team }

pub data Disqualified { key team_id: Text, team: Label, has_sheet: Bool }

// `unplaced` has the teams with no sheet in, apart from those that are `disqualified`.
pub data Results {
  standings: List<Standing>,
  unplaced: List<Label>,
  disqualified: List<Disqualified>,
}

// Where a team goes in the results.
pub type Listed = placed(Finish) | unplaced(Label) | disqualified(Disqualified)

fn Listed.finish(self) -> Finish? {
  if self is :placed(finish) { finish } else { none }
}

// Returns none while the results are a secret from the user.
export query show(user: User, db: State, event_id: Text) -> Results? {
  claim if on_record.is_announced(db, event_id) { succeeds }
  claim if succeeds {
    (result is not none) == on_record.may_know_secrets(db, user, event_id)
  }

  claim if succeeds and result is some(shown) { are_ranked(shown.standings) }
  claim if succeeds and result is some(shown) {
    on_record.are_the_finishes(db, event_id, shown.standings.map(it => it.finish))
  }

  claim if succeeds and result is some(shown) {
    every id: Text {
      (any it in shown.disqualified { it.team_id == id })
        == (db.teams.row((event_id, id)) is not none
          and on_record.is_disqualified(db, event_id, id))
    }
  }

  viewer = access.viewer_of(db, user, event_id)
  if not viewer.sees_everything() { return none }

  teams = access.teams(db, viewer)
  gathered = gather(db, viewer, teams)
  proof none_is_repeated(teams.map(it => it.0), gathered)
  prove on_record.are_the_finishes(db, event_id, gathered.filter_map(it => it.finish()))
  tabulate(gathered)
}

pub fn gather(db: State, viewer: Viewer, teams: [(Text, Team)]) -> List<Listed> {
  proved require db.events.row(viewer.event_id) == viewer.event and viewer.sees_everything()

  teams.map(((id, team)) => listing_of(db, viewer, id, team.label()))
}

fn listing_of(db: State, viewer: Viewer, team_id: Str, team: Label) -> Listed {
  proved require db.events.row(viewer.event_id) == viewer.event and viewer.sees_everything()
  claim (result is :placed(_)) == on_record.is_placed(db, viewer.event_id, team_id)
  claim (result is :disqualified(_)) == on_record.is_disqualified(db, viewer.event_id, team_id)
  claim if result is :disqualified(it) { it.team_id == team_id }
  claim if result is :placed(it) {
    it.team_id == team_id and on_record.is_finish(db, viewer.event_id, it)
  }

  if access.rulings_on(db, viewer, team_id).has(:disqualify) {
    has_sheet = access.has_sheet(db, viewer, team_id)
    return :disqualified(Disqualified { team_id, team, has_sheet })
  }

  Breakdown { number, entry, score, time_taken, .. } =
    sheets.breakdown_of(db, viewer, team_id) else return :unplaced(team)
  :placed(Finish { team_id, number, entry, score, time_taken })
}

// This isn't given the State, so the results depend on nothing that wasn't gathered.
fn tabulate(teams: [Listed]) -> Results {
  claim is_permutation(result.standings.map(it => it.finish), teams.filter_map(it => it.finish()))
  claim are_ranked(result.standings)

  unplaced = teams.filter_map(it => if it is :unplaced(team) { some(team) } else { none })
  disqualified = teams.filter_map(it => if it is :disqualified(team) { some(team) } else { none })
  Results {
    standings: rank(teams.filter_map(it => it.finish())),
    unplaced: unplaced.sorted_by(it => it.name[..]),
    disqualified: disqualified.sorted_by(it => it.team.name[..]),
  }
}

export query of_team(user: User, db: State, event_id: Text, team_id: Text) -> Breakdown {
  claim succeeds
    == (on_record.may_know_secrets(db, user, event_id)
      and db.events.row(event_id) is not none
      and on_record.sheet(db, event_id, team_id) is not none)
  claim if succeeds {
    on_record.is_breakdown(db, event_id, team_id, result)
      and on_record.are_the_words(db, event_id, result.course, result.correct_words)
  }

  viewer = access.viewer_of(db, user, event_id)
  if not viewer.sees_everything() {
    fail calls.forbidden("Sheets are secret until the event closes.")
  }

  sheets.breakdown_of(db, viewer, team_id) else fail calls.not_found("That team has no sheet in.")
}

proof fn none_is_repeated(ids: [Text], gathered: [Listed]) {
  require ids.size == gathered.size, ids.all_distinct(id => id)
  require every i, it in gathered {
    if it is :placed(finish) { finish.team_id == ids[i] }
  }

  claim every finish in gathered.filter_map(it => it.finish()) { ids.has(finish.team_id) }
  claim gathered.filter_map(it => it.finish()).all_distinct(it => it.team_id)

  if ids.size > 0 {
    none_is_repeated(ids[..ids.size - 1], gathered[..ids.size - 1])
  }
}
