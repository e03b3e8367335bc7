// When a sheet is due, and who can change that.
import calls { ExportCall }
import tasks
import test_tabs { css }
import server/scenarios { TestClient, kill, start, wait }
import ./account { signed_in }
import ./desk
import ./fixtures {
  breakdown_for, entered, hand_in_by_form, leaves, move_on, returns, set_times, sheet_of,
  short_round, timing_of, today_at, total_of, underway, walked,
}
import ./main { play }
import ./people { id_of, invited }
import ./results
import ./roles { Role }
import ./sheets
import ./teams

with scenarios

fn wait_until(time_of_day: Str) { wait(today_at(time_of_day) - Clock.now(), jumps: 5) }

fn sheet_due_at(captain: TestClient, event: Str) -> Moment? {
  captain.send(Server.teams.mine(event)).team?.sheet_due_at
}

fn more_time(event: Str, team: Str) -> ExportCall<()> {
  Server.desk.give_more_time(event, timing_of(event, team))
}

// Returns the team's total.
fn hand_in_both_words(captain: TestClient, event: Str) -> Int? {
  captain.send(Server.sheets.hand_in(event, sheet_of("heather curlew")))
  total_of(captain, event)
}

test "a team can't check in, go back out for more words, and hand them in" {
  play(() => {
    event = underway()
    ann = walked(event, "ann", "Goats", 2h)
    wait(1h)
    expect ann.send(Server.sheets.hand_in(event, sheet_of("bracken dipper raven"))) fails e
      and e.message.contains("See a marshal")
    expect breakdown_for(ann, event) is none
  })
}

test "a sheet is taken to the end of the second when it's due, by its own event's terms" {
  (minutes, late_by) = (each(1, 240), each(900ms, 1s))
  play(() => {
    event = short_round(hand_in_time: minutes)
    ann = entered(event, "ann", "Goats")
    leaves(event, "Goats")
    wait_until("09:30:00.700")
    returns(event, "Goats")
    due = today_at("09:30:00") + 1m * minutes
    expect sheet_due_at(ann, event) == due
    wait(due + late_by - Clock.now(), jumps: 5)
    if late_by < 1s {
      expect hand_in_both_words(ann, event) == 130
    } else {
      expect hand_in_both_words(ann, event) fails e
        and e.message.starts_with("Your sheet is overdue.")
    }
  })
}

test "the time runs from when a return is typed in, and correcting that doesn't move it" {
  play(() => {
    event = short_round()
    ann = entered(event, "ann", "Goats")
    wait_until("15:00:00")
    set_times(event, "Goats", today_at("10:00:00"), today_at("13:02:30"))
    expect sheet_due_at(ann, event) == today_at("15:15:00")
    wait_until("15:05:00")
    set_times(event, "Goats", today_at("10:00:00"), today_at("13:01:30"))
    expect sheet_due_at(ann, event) == today_at("15:15:00")
    wait_until("15:10:00")
    expect hand_in_both_words(ann, event) == 126
  })
}

test "a check-in that's taken back and made again starts the time afresh" {
  is_typed = each(true, false)
  play(() => {
    event = short_round()
    ann = entered(event, "ann", "Goats")
    set_times(event, "Goats", today_at("08:00:00"), today_at("09:00:00"))
    wait_until("09:20:00")
    set_times(event, "Goats", today_at("08:00:00"), none)
    expect sheet_due_at(ann, event) is none
    wait_until("09:30:00")
    if is_typed {
      set_times(event, "Goats", today_at("08:00:00"), today_at("09:00:00"))
    } else {
      returns(event, "Goats")
    }

    expect sheet_due_at(ann, event) == today_at("09:45:00")
  })
}

test "more time can be given as often as it's needed, and changes no score" {
  play(() => {
    (event, (mia, _)) = (short_round(), invited("mia", :marshal))
    ann = entered(event, "ann", "Goats")
    set_times(event, "Goats", today_at("05:00:00"), today_at("08:01:00"))
    for (asked, due) in [("09:10:00", "09:25:00"), ("09:40:00", "09:55:00")] {
      wait_until(asked)
      mia.send(more_time(event, "Goats"))
      expect sheet_due_at(ann, event) == today_at(due)
    }

    expect hand_in_both_words(ann, event) == 128
  })
}

test "no more time for a captain who asks, a team that's out or done, or a closed event" {
  play(() => {
    (olga, event) = (signed_in("admin"), short_round())
    (ann, bo) = (walked(event, "ann", "Goats", 2h), walked(event, "bo", "Hares", 2h))
    (_, due) = (entered(event, "cy", "Stoats"), sheet_due_at(ann, event))
    leaves(event, "Stoats")
    _ = hand_in_both_words(bo, event)
    wait(1m)
    for role in Role.all {
      olga.send(Server.people.set_role(id_of(olga, "ann"), role))
      expect ann.send(more_time(event, "Goats")) fails e and e.kind is :forbidden
    }

    expect olga.send(more_time(event, "Stoats")) fails e
      and e.message == "Team 3 (Stoats) isn't back yet."
    expect olga.send(more_time(event, "Hares")) fails e
      and e.message == "Team 2 (Hares) has already handed in its sheet."
    move_on(event)
    expect olga.send(more_time(event, "Goats")) fails e
      and e.message.starts_with("This event has closed")
    expect sheet_due_at(ann, event) == due
  })
}

test "an overdue sheet that's sent as two marshals give more time is in just if it was taken" {
  play(() => {
    event = short_round()
    ann = walked(event, "ann", "Goats", 2h)
    (mia, max) = (invited("mia", :marshal).0, invited("max", :marshal).0)
    wait_until("09:30:00")
    giving = more_time(event, "Goats")
    requests = [
      ann.new_call(Server.sheets.hand_in(event, sheet_of("heather"))),
      mia.new_call(giving),
      max.new_call(giving),
    ]

    replies = simulate(only: [], () => tasks.map_index(3, i => requests[i].send()))
    is_in = breakdown_for(ann, event) is not none
    expect if is_in { replies[0].status() == 200 } else { replies[0].contains("is overdue") }
    expect replies[1..].any(reply => reply.status() == 200)
    expect replies[1..].all(
      it => it.status() == 200 or (is_in and it.contains("already handed in"))
    )
  })
}

// ## Through the page

test "a sheet that's a second late is refused and kept, and taken once a marshal gives more time"
    with test_tabs {
  set_time_limit(2m)
  play(() => {
    (event, (mia, _)) = (short_round(), invited("mia", :marshal))
    (ann, bo) = (entered(event, "ann", "Goats"), entered(event, "bo", "Hares"))
    wait_until("10:00:00")
    for team in ["Goats", "Hares"] { leaves(event, team) }
    wait_until("12:59:00")
    for team in ["Goats", "Hares"] { returns(event, team) }

    wait_until("13:13:30")
    (rival, tab) = (ann.open_tab("/events/{event}/team"), bo.open_tab("/events/{event}/team"))
    desk = mia.open_tab("/events/{event}/desk")
    tab.type("Maiden Castle", "heather")
    tab.type("Burnmoor Tarn", "curlew")
    wait_until("13:14:00.100")
    for captain in [rival, tab] {
      expect captain.is_visible("Your sheet is due at 1:14:00 PM, with 0:00:00 left.")
    }

    expect desk.texts(css("td .badge")) == ["Back", "Back"]
    expect hand_in_both_words(ann, event) == 130
    wait_until("13:14:01")
    hand_in_by_form(tab)
    expect tab.is_visible("Your sheet is overdue. See a marshal, who can give you more time.")
    tab.reload()
    expect (tab.value("Maiden Castle"), tab.value("Burnmoor Tarn")) == ("heather", "curlew")
    expect tab.is_visible("Your sheet was due at 1:14:00 PM. See a marshal for more time.")
    desk.reload()
    expect desk.texts(css("td .badge")) == ["Sheet in", "Sheet overdue"]
    expect desk.texts(css(".stats dd")) == ["0", "0", "0", "0", "1", "1"]
    expect desk.is_disabled("More time for Team 1 (Goats)")

    wait_until("13:40:00")
    desk.click("More time for Team 2 (Hares)")
    expect desk.texts(css("td .badge")) == ["Sheet in", "Back"]
    expect desk.is_visible("Sheet due 1:55:00 PM")
    kill()
    start([])
    wait_until("13:50:00")
    tab.reload()
    expect tab.has_text(css(".sheet-clock"), "is due at 1:55:00 PM")
    hand_in_by_form(tab)
    standings = signed_in("admin").send(Server.results.show(event))?.standings else never
    expect standings.map(it => (it.place, it.finish.score.total, it.finish.time_taken))
      == [(1, 130, 2h + 59m), (1, 130, 2h + 59m)]
  })
}
