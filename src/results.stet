// The standings, and any team's breakdown.
import calls
import time
import server/backend { User }
import ../share/announcement { Terms }
import ../share/course { Course }
import ../share/decisions { Decision }
import ../share/entrant { Entry, Label }
import ../share/scoring { Score }
import ./access { Viewer }
import ./on_record
import ./sheets { Breakdown }
import ./state { State, Team }
import ./words { Sheet }

pub data Finish {
  team_id: Text,
  number: Size,
  entry: Entry,
  score: Score,
  time_taken: time.Seconds,
}

pub data Standing { place: Int, finish: Finish }

pub data Disqualified { key team_id: Text, team: Label, has_sheet: Bool }

// `unplaced` has the teams with no sheet in, apart from those that are `disqualified`.
pub data Results {
  standings: List<Standing>,
  unplaced: List<Label>,
  disqualified: List<Disqualified>,
}

// Where a team goes in the results.
pub type Listed = placed(Finish) | unplaced(Label) | disqualified(Disqualified)

fn Listed.finish(self) -> Finish? {
  if self is :placed(finish) { finish } else { none }
}

// Returns none while the results are a secret from the user.
export query show(user: User, db: State, event_id: Text) -> Results? {
  claim if on_record.is_announced(db, event_id) { succeeds }
  claim if succeeds {
    (result is not none) == on_record.may_know_secrets(db, user, event_id)
  }

  claim if succeeds and result is some(shown) { are_ranked(shown.standings) }
  claim if succeeds and result is some(shown) {
    on_record.are_the_finishes(db, event_id, shown.standings.map(it => it.finish))
  }

  claim if succeeds and result is some(shown) {
    every id: Text {
      (any it in shown.disqualified { it.team_id == id })
        == (db.teams.row((event_id, id)) is not none
          and on_record.is_disqualified(db, event_id, id))
    }
  }

  viewer = access.viewer_of(db, user, event_id)
  if not viewer.sees_everything() { return none }

  teams = access.teams(db, viewer)
  gathered = gather(db, viewer, teams)
  proof none_is_repeated(teams.map(it => it.0), gathered)
  prove on_record.are_the_finishes(db, event_id, gathered.filter_map(it => it.finish()))
  tabulate(gathered)
}

pub fn gather(db: State, viewer: Viewer, teams: [(Text, Team)]) -> List<Listed> {
  proved require db.events.row(viewer.event_id) == viewer.event and viewer.sees_everything()

  teams.map(((id, team)) => listing_of(db, viewer, id, team.label()))
}

fn listing_of(db: State, viewer: Viewer, team_id: Str, team: Label) -> Listed {
  proved require db.events.row(viewer.event_id) == viewer.event and viewer.sees_everything()
  claim (result is :placed(_)) == on_record.is_placed(db, viewer.event_id, team_id)
  claim (result is :disqualified(_)) == on_record.is_disqualified(db, viewer.event_id, team_id)
  claim if result is :disqualified(it) { it.team_id == team_id }
  claim if result is :placed(it) {
    it.team_id == team_id and on_record.is_finish(db, viewer.event_id, it)
  }

  if access.rulings_on(db, viewer, team_id).has(:disqualify) {
    has_sheet = access.has_sheet(db, viewer, team_id)
    return :disqualified(Disqualified { team_id, team, has_sheet })
  }

  Breakdown { number, entry, score, time_taken, .. } =
    sheets.breakdown_of(db, viewer, team_id) else return :unplaced(team)
  :placed(Finish { team_id, number, entry, score, time_taken })
}

// This isn't given the State, so the results depend on nothing that wasn't gathered.
fn tabulate(teams: [Listed]) -> Results {
  claim is_permutation(result.standings.map(it => it.finish), teams.filter_map(it => it.finish()))
  claim are_ranked(result.standings)

  unplaced = teams.filter_map(it => if it is :unplaced(team) { some(team) } else { none })
  disqualified = teams.filter_map(it => if it is :disqualified(team) { some(team) } else { none })
  Results {
    standings: rank(teams.filter_map(it => it.finish())),
    unplaced: unplaced.sorted_by(it => it.name[..]),
    disqualified: disqualified.sorted_by(it => it.team.name[..]),
  }
}

export query of_team(user: User, db: State, event_id: Text, team_id: Text) -> Breakdown {
  claim succeeds
    == (on_record.may_know_secrets(db, user, event_id)
      and db.events.row(event_id) is not none
      and on_record.sheet(db, event_id, team_id) is not none)
  claim if succeeds {
    on_record.is_breakdown(db, event_id, team_id, result)
      and on_record.are_the_words(db, event_id, result.course, result.correct_words)
  }

  viewer = access.viewer_of(db, user, event_id)
  if not viewer.sees_everything() {
    fail calls.forbidden("Sheets are secret until the event closes.")
  }

  sheets.breakdown_of(db, viewer, team_id) else fail calls.not_found("That team has no sheet in.")
}

// Teams that are level share a place, and the next place is then skipped.
fn rank(finishes: [Finish]) -> List<Standing> {
  claim is_permutation(result.map(standing => standing.finish), finishes)
  claim are_ranked(result)

  standings = finishes
    .map(finish => Standing { place: 1 + finishes.count(other => beats(other, finish)), finish })
    .sorted_by(standing => (standing.place, standing.finish.entry.name[..]))
  prove every it in standings { it.place == 1 + count_ahead(finishes, it.finish) }
  prove every it in standings { finishes.has(it.finish) }
  prove every it in standings {
    standings.count(other => is_ahead(other.finish, it.finish)) == count_ahead(finishes, it.finish)
  } by {
    counts_finishes(standings, finishes, it.finish)
  }

  prove every a in standings {
    every b in standings { (a.place < b.place) == is_ahead(a.finish, b.finish) }
  } by {
    fewer_are_ahead(finishes, a.finish, b.finish)
    fewer_are_ahead(finishes, b.finish, a.finish)
  }

  standings
}

fn beats(a: Finish, b: Finish) -> Bool {
  a.score.total > b.score.total or (a.score.total == b.score.total and a.time_taken < b.time_taken)
}

// ## The rule for places

// The list is in order of place, and a team's place is one more than the number ahead of it. So
// nobody has a better place than a team that they aren't ahead of, and level teams share one.
spec fn are_ranked(standings: [Standing]) -> Bool {
  (every i in 1..standings.size { standings[i - 1].place <= standings[i].place })
    and (every it in standings {
      it.place == 1 + standings.count(other => is_ahead(other.finish, it.finish))
    })
    and (every a in standings {
      every b in standings { (a.place < b.place) == is_ahead(a.finish, b.finish) }
    })
}

// This doesn't call `beats`, or a slip there would change the rule along with the code.
spec fn is_ahead(a: Finish, b: Finish) -> Bool {
  if a.score.total == b.score.total { return a.time_taken < b.time_taken }
  a.score.total > b.score.total
}

spec fn count_ahead(finishes: [Finish], finish: Finish) -> Int {
  finishes.count(other => is_ahead(other, finish))
}

proof fn counts_finishes(standings: [Standing], finishes: [Finish], finish: Finish) {
  require is_permutation(standings.map(it => it.finish), finishes)
  claim standings.count(it => is_ahead(it.finish, finish)) == count_ahead(finishes, finish)

  prove count_ahead(standings.map(it => it.finish), finish) == count_ahead(finishes, finish)
}

// Whoever is ahead of `a` is ahead of `b` too, and so is `a` itself.
proof fn fewer_are_ahead(finishes: [Finish], a: Finish, b: Finish) {
  claim if not is_ahead(b, a) { count_ahead(finishes, a) <= count_ahead(finishes, b) }
  claim if is_ahead(a, b) and finishes.has(a) {
    count_ahead(finishes, a) < count_ahead(finishes, b)
  }

  if finishes.size > 0 { fewer_are_ahead(finishes[1..], a, b) }
}

proof fn none_is_repeated(ids: [Text], gathered: [Listed]) {
  require ids.size == gathered.size, ids.all_distinct(id => id)
  require every i, it in gathered {
    if it is :placed(finish) { finish.team_id == ids[i] }
  }

  claim every finish in gathered.filter_map(it => it.finish()) { ids.has(finish.team_id) }
  claim gathered.filter_map(it => it.finish()).all_distinct(it => it.team_id)

  if ids.size > 0 {
    none_is_repeated(ids[..ids.size - 1], gathered[..ids.size - 1])
  }
}

// ## Second words

// Giving checkpoints second words lowers no total on a breakdown.
pub proof fn second_word_never_lowers(
  before: State,
  after: State,
  event_id: Text,
  team_id: Text,
  was: Breakdown,
  now: Breakdown,
) {
  require on_record.only_gains_second_words(before, after, event_id),
    on_record.is_breakdown(before, event_id, team_id, was),
    on_record.is_breakdown(after, event_id, team_id, now)
  claim now.score.total >= was.score.total

  scores_no_less(
    before, after, event_id, was.course, was.terms, was.sheet, was.rulings, was.time_taken,
  )
}

// Nor does it lower one in the standings.
pub proof fn second_word_never_lowers_finish(
  before: State,
  after: State,
  event_id: Text,
  was: Finish,
  now: Finish,
) {
  require on_record.only_gains_second_words(before, after, event_id),
    on_record.is_finish(before, event_id, was),
    on_record.is_finish(after, event_id, now),
    now.team_id == was.team_id
  claim now.score.total >= was.score.total

  if before.events.row(event_id) is some(event)
      and on_record.sheet(before, event_id, was.team_id) is some(typed) {
    ruled = on_record.in_force(before, event_id, was.team_id)
    scores_no_less(
      before, after, event_id, event.course, event.details.terms, typed, ruled, was.time_taken,
    )
  }
}

proof fn scores_no_less(
  before: State,
  after: State,
  event_id: Text,
  course: Course,
  terms: Terms,
  typed: Sheet,
  ruled: [Decision],
  time_taken: Duration,
) {
  require on_record.only_gains_second_words(before, after, event_id)

  spec left = decisions.course_left(course, on_record.void(before, event_id))
  spec fewer = decisions.counted(left, on_record.found(before, event_id, course, typed), ruled)
  spec more = decisions.counted(left, on_record.found(after, event_id, course, typed), ruled)
  claim scoring.score(left, terms, more, time_taken).total
    >= scoring.score(left, terms, fewer, time_taken).total

  scoring.more_never_scores_less(left, terms, fewer, more, time_taken)
}
