import calls { Seen }
import test_tabs { css }
import server/scenarios
import ./account { signed_in }
import ./events
import ./fixtures {
  disqualifying, entered, finished, leaves, move_on, returns, rule, sheet_of, timing_of, underway,
  walked,
}
import ./main { play }
import ./people { invited }
import ./phases

with scenarios

test "teams are placed by total and then by time, and the close shows every sheet" with test_tabs {
  set_time_limit(2m)
  play(() => {
    (event, other_event) = (underway(), underway())
    _ = finished(other_event, "Owls", 1h, "bracken")
    goats = finished(event, "Goats", 2h, "- - raven")
    _ = finished(event, "Voles", 30m, "bracken")
    _ = finished(event, "Hares", 3h + 61s, "bracken dipper raven yew")
    _ = finished(event, "Stoats", 1h, "- - raven")
    _ = finished(event, "Foxes", 2h, "- - raven")
    _ = entered(event, "ann", "Snails")
    tab = goats.open_tab("/events/{event}/results")
    expect tab.has_text(css("main"), "will be here when the event closes")

    office = signed_in("admin").open_tab("/events/{event}/results")
    expect office.has_text(css("main"), "These are provisional.")
    expect office.count(css(".row-link")) == 5 and office.count(css(".podium")) == 0

    move_on(event)
    tab.reload()
    expect tab.texts(css(".row-link")) == [
      "1. Team 3 Hares", "2. Team 4 Stoats", "3. Team 5 Foxes", "3. Team 1 Goats",
      "5. Team 2 Voles",
    ]
    expect tab.texts(css("td"))[..6] == ["1. Team 3 Hares", "3:01:01", "70", "+30", "−4", "96"]
    expect tab.texts(css(".podium p")) == ["96 points", "40 points", "40 points", "40 points"]
    expect tab.texts(css(".medal")) == ["1", "2", "3", "3"]
    expect tab.texts(css(".unplaced .team-name")) == ["Team 6 Snails"]
    tab.click("1. Team 3 Hares")
    expect tab.is_visible("“yew” isn't the word") and tab.is_visible("The sign said juniper")
  })
}

test "the teams with no sheet, and the disqualified, are each listed by name" with test_tabs {
  play(() => {
    event = underway()
    for team in ["Voles", "Owls", "Newts", "Snails", "Hares"] {
      _ = entered(event, team.lower_ascii(), team)
    }

    for team in ["Snails", "Hares"] { rule(disqualifying(event, team)) }
    tab = signed_in("admin").open_tab("/events/{event}/results")
    expect tab.texts(css(".unplaced .team-number")) == ["Team 3", "Team 2", "Team 1"]
    expect tab.texts(css(".disqualified .team-number")) == ["Team 5", "Team 4"]
  })
}

test "before the close, only an organizer can ask for the standings or a rival's sheet" {
  play(() => {
    event = underway()
    (_, hares) = (finished(event, "Goats", 2h, "bracken"), finished(event, "Hares", 2h, "-"))
    asking = Server.results.of_team(event, timing_of(event, "Goats").value.team_id)
    for outsider in [hares, invited("mia", :marshal).0] {
      expect outsider.send(Server.results.show(event)) is none
      expect outsider.send(asking) fails e
        and e.message == "Sheets are secret until the event closes."
    }

    expect signed_in("admin").send(asking).score.total == 10
  })
}

test "an organizer is warned of the teams that a close would leave out" with test_tabs {
  set_time_limit(2m)
  play(() => {
    (olga, event) = (signed_in("admin"), underway())
    _ = (finished(event, "Goats", 2h, "bracken"), walked(event, "bo", "Hares", 2h))
    _ = (entered(event, "cy", "Stoats"), entered(event, "di", "Snails"))
    closing = Server.phases.advance(Seen.of(olga.send(Server.events.overview(event)).progress))
    leaves(event, "Stoats")
    expect olga.send(closing) fails e and e.code == "changed_elsewhere"

    tab = olga.open_tab("/events/{event}/desk")
    expect tab.texts(css("td .badge")) == ["Sheet in", "Back", "On the hill", "Waiting"]
    tab.click("Course")
    tab.click("Close the event")
    expect tab.has_text(css("dialog"), "Still waiting for a sheet from 2 teams")
  })
}

test "an organizer is warned of a team whose times are still on paper" with test_tabs {
  play(() => {
    event = underway()
    _ = (finished(event, "Goats", 2h, "bracken"), entered(event, "bo", "Hares"))
    tab = signed_in("admin").open_tab("/events/{event}")
    tab.click("Close the event")
    expect tab.has_text(css("dialog"), "No start is recorded for 1 team")
  })
}

type Stage = waiting | out | back | sheet_in

test "the warning before a close counts every team that will get no place" with test_tabs {
  set_time_limit(2m)
  stages = [each(Stage.all), each(Stage.all)]
  play(() => {
    (olga, event) = (signed_in("admin"), underway())
    for i, stage in stages {
      (team, captain) = ("Team {i}", entered(event, "captain{i}", "Team {i}"))
      if stage is not :waiting { leaves(event, team) }
      if stage is :back | :sheet_in { returns(event, team) }
      if stage is :sheet_in {
        captain.send(Server.sheets.hand_in(event, sheet_of("bracken")))
      }
    }

    tab = olga.open_tab("/events/{event}")
    tab.click("Close the event")
    warned_of = tab.texts(css("dialog")).join(" ").words().list().sum(word => word.to_int() else 0)
    tab.click("Close it")
    expect olga.send(Server.results.show(event))?.unplaced.size == warned_of
  })
}
