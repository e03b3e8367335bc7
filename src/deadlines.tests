// When a sheet is due, and who can change that.
import time
import server/scenarios { TestClient, wait }
import ./account { signed_in }
import ./desk
import ./fixtures {
  correction, entered, leaves, returns, sheet_of, short_round, timing_of, underway, walked,
}
import ./main { play }
import ./sheets
import ./teams

with scenarios

// A time on the day that a scene starts.
fn at(time_of_day: Str) -> Moment {
  time.parse("2027-03-01T{time_of_day}Z") else panic("not a time")
}

fn wait_until(time_of_day: Str) { wait(at(time_of_day) - Clock.now(), jumps: 5) }

fn due_at(captain: TestClient, event: Str) -> Moment? {
  captain.send(Server.teams.mine(event)).team?.sheet_due_at
}

fn set_times(event: Str, team: Str, left_at: Moment?, returned_at: Moment?) {
  _ = signed_in("admin").send(correction(event, timing_of(event, team), left_at, returned_at))
}

// Hands in both words, and returns the team's total.
fn hand_in(captain: TestClient, event: Str) -> Int? {
  captain.send(Server.sheets.hand_in(event, sheet_of("heather curlew")))
  captain.send(Server.teams.mine(event)).breakdown?.score.total
}

test "a team can't check in, go back out for more words, and hand them in" {
  play(() => {
    event = underway()
    ann = walked(event, "ann", "Goats", 2h)
    wait(1h)
    expect ann.send(Server.sheets.hand_in(event, sheet_of("bracken dipper raven"))) fails e
      and e.message.contains("See a marshal")
    expect ann.send(Server.teams.mine(event)).breakdown is none
  })
}

test "a sheet is taken to the end of the second when it's due, by its own event's terms" {
  (minutes, late_by) = (each(1, 240), each(900ms, 1s))
  play(() => {
    event = short_round(hand_in_time: minutes)
    ann = entered(event, "ann", "Goats")
    leaves(event, "Goats")
    wait_until("09:30:00.700")
    returns(event, "Goats")
    due = at("09:30:00") + 1m * minutes
    expect due_at(ann, event) == due
    wait(due + late_by - Clock.now(), jumps: 5)
    if late_by < 1s {
      expect hand_in(ann, event) == 130
    } else {
      expect hand_in(ann, event) fails e and e.message.starts_with("Your sheet is overdue.")
    }
  })
}

test "the time runs from when a return is typed in, and correcting that doesn't move it" {
  play(() => {
    event = short_round()
    ann = entered(event, "ann", "Goats")
    wait_until("15:00:00")
    set_times(event, "Goats", at("10:00:00"), at("13:02:30"))
    expect due_at(ann, event) == at("15:15:00")
    wait_until("15:05:00")
    set_times(event, "Goats", at("10:00:00"), at("13:01:30"))
    expect due_at(ann, event) == at("15:15:00")
    wait_until("15:10:00")
    expect hand_in(ann, event) == 126
  })
}

test "a check-in that's taken back and made again starts the time afresh" {
  is_typed = each(true, false)
  play(() => {
    event = short_round()
    ann = entered(event, "ann", "Goats")
    set_times(event, "Goats", at("08:00:00"), at("09:00:00"))
    wait_until("09:20:00")
    set_times(event, "Goats", at("08:00:00"), none)
    expect due_at(ann, event) is none
    wait_until("09:30:00")
    if is_typed {
      set_times(event, "Goats", at("08:00:00"), at("09:00:00"))
    } else {
      returns(event, "Goats")
    }

    expect due_at(ann, event) == at("09:45:00")
  })
}
