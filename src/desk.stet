// The marshals' desk, which records when each team leaves and returns. Times are kept to the
// second, as they're shown, so that anyone can check a penalty.
import calls { Edit, Seen }
import server/backend { Now, User }
import ../share/entrant { Entry, Times }
import ./access
import ./on_record
import ./phases
import ./state { State, Team }

// A team as a marshal saw it. Several may share the desk, so the one who presses second is told,
// and doesn't replace the first one's time.
pub data Timing { key team_id: Text, number: Size, entry: Entry, times: Times }

fn Timing.new(team_id: Str, team: Team) -> Timing {
  Timing { team_id, number: team.number, entry: team.entry, times: team.times }
}

pub data ListedTeam { timing: Timing, has_sheet: Bool, sheet_due_at: Moment? }

// Gives the teams in the order of their numbers.
export query list(user: User, db: State, event_id: Text) -> List<ListedTeam> {
  viewer = access.marshal(db, user, event_id)
  access.teams(db, viewer).sorted_by(((_, team)) => team.number).map(((id, team)) => ListedTeam {
    timing: Timing(id, team),
    has_sheet: access.has_sheet(db, viewer, id),
    sheet_due_at: team.sheet_due_at(viewer.event.details.terms),
  })
}

// Returns the time that was saved.
export mutation send_off(
  user: User,
  now: Now,
  edit db: State,
  event_id: Text,
  seen: Seen<Timing>,
) -> Moment {
  claim if succeeds {
    on_record.times(db, event_id, seen.value.team_id) is some(saved)
      and saved.left_at == now.round_down(1s)
      and saved.left_at == result
      and saved.returned_at is none
  }

  team_id = seen.value.team_id
  team = team_to_time(db, user, event_id, team_id)
  if team.times.left_at is not none {
    fail calls.invalid("{team.label().text()} has already left.")
  }

  seen.check_unchanged(Timing(team_id, team))
  db.teams.put((event_id, team_id), with_times(team, checked_times(now, none), now))
  now.round_down(1s)
}

// Returns the time that was saved.
export mutation check_in(
  user: User,
  now: Now,
  edit db: State,
  event_id: Text,
  seen: Seen<Timing>,
) -> Moment {
  claim if succeeds {
    on_record.times(db, event_id, seen.value.team_id) is some(saved)
      and saved.returned_at == now.round_down(1s)
      and saved.returned_at == result
      and saved.left_at == seen.value.times.left_at.map(it => it.round_down(1s))
  }

  claim if succeeds { has_full_time(db, event_id, seen.value.team_id, now) }

  team_id = seen.value.team_id
  team = team_to_time(db, user, event_id, team_id)
  if team.times.returned_at is not none {
    fail calls.invalid("{team.label().text()} is already back.")
  }

  seen.check_unchanged(Timing(team_id, team))
  db.teams.put((event_id, team_id), with_times(team, checked_times(team.times.left_at, now), now))
  now.round_down(1s)
}

// What a marshal types, which may be out of order.
pub data TimesForm { left_at: Moment? = none, returned_at: Moment? = none }

fn TimesForm.new(times: Times) -> TimesForm {
  TimesForm { left_at: times.left_at, returned_at: times.returned_at }
}

// For a time that was noted on paper, or a button that was pressed by mistake.
export mutation correct(
  user: User,
  now: Now,
  edit db: State,
  event_id: Text,
  team_id: Text,
  change: Edit<TimesForm>,
) -> TimesForm {
  // Typing in a return starts the time for handing in, and correcting one doesn't move it.
  claim if succeeds and result.returned_at is not none {
    match on_record.sheet_due_at(old db, event_id, team_id) {
      none => has_full_time(db, event_id, team_id, now)
      due_at => on_record.sheet_due_at(db, event_id, team_id) == due_at
    }
  }

  team = team_to_time(db, user, event_id, team_id)
  TimesForm { left_at, returned_at } = change.over(TimesForm(team.times))
  times = checked_times(left_at, returned_at)
  if (times.left_at else now) > now or (times.returned_at else now) > now {
    fail calls.invalid("That time hasn't come yet.")
  }

  if returned_at is none and db.sheets.has((event_id, team_id)) {
    fail calls.invalid(
      "{team.label().text()} has handed in its sheet, so it needs a time of return."
    )
  }

  db.teams.put((event_id, team_id), with_times(team, times, now))
  TimesForm(times)
}

// For a team whose phone has gone flat. Its whole time for handing in runs again from now.
export mutation give_more_time(
  user: User,
  now: Now,
  edit db: State,
  event_id: Text,
  seen: Seen<Timing>,
) {
  claim if succeeds { has_full_time(db, event_id, seen.value.team_id, now) }
  claim if succeeds { (old db).sheets.row((event_id, seen.value.team_id)) is none }

  // So no score changes.
  claim on_record.times(db, event_id, seen.value.team_id)
    == on_record.times(old db, event_id, seen.value.team_id)

  team_id = seen.value.team_id
  team = team_to_time(db, user, event_id, team_id)
  if team.times.returned_at is none { fail calls.invalid("{team.label().text()} isn't back yet.") }
  if db.sheets.has((event_id, team_id)) {
    fail calls.invalid("{team.label().text()} has already handed in its sheet.")
  }

  seen.check_unchanged(Timing(team_id, team))
  db.teams.put((event_id, team_id), Team { ..team, hand_in_from: now.round_down(1s) })
}

fn team_to_time(db: State, user: User, event_id: Str, team_id: Str) -> Team {
  viewer = access.marshal(db, user, event_id)
  phases.check_underway(viewer.event)
  access.team_by_id(db, viewer, team_id)
}

// The time for handing in starts when a return is first recorded, and ends if that's taken back.
fn with_times(team: Team, times: Times, now: Moment) -> Team {
  if times.returned_at is none { return Team { ..team, times, hand_in_from: none } }
  Team { ..team, times, hand_in_from: team.hand_in_start() else now.round_down(1s) }
}

// Whether the team's time for handing in runs from this second.
spec fn has_full_time(db: State, event_id: Str, team_id: Str, now: Moment) -> Bool {
  on_record.sheet_due_at(db, event_id, team_id) is some(due_at)
    and on_record.hand_in_ends(db, event_id, now.round_down(1s)) == due_at
}

fn checked_times(left: Moment?, returned: Moment?) -> Times {
  left_at = left.map(it => it.round_down(1s))
  returned_at = returned.map(it => it.round_down(1s))
  if not entrant.are_in_order(left_at, returned_at) {
    fail calls.invalid("A team has to leave before it returns.")
  }

  Times { left_at, returned_at }
}
