import tasks
import test_tabs { css }
import server/scenarios { wait }
import ./account { joined, signed_in }
import ./fixtures {
  correction, drafted, entered, leaves, move_on, returns, timing_of, today_at, underway,
}
import ./main { play }
import ./people { invited }
import ./teams

with scenarios

test "of two marshals who check a team in at once, the second is told that it's back" {
  play(() => {
    event = underway()
    _ = entered(event, "ann", "Goats")
    marshals = [invited("mia", :marshal).0, invited("max", :marshal).0]
    leaves(event, "Goats")
    pressing = Server.desk.check_in(event, timing_of(event, "Goats"))
    simulate(only: [], () => {
      replies = tasks.map_index(2, i => marshals[i].post_call(pressing))
      expect replies.count(reply => reply.status() == 200) == 1
      expect replies.any(reply => reply.contains("Team 1 (Goats) is already back."))
    })
  })
}

test "a time can't be in the future or out of order, or replace one that the marshal hasn't seen" {
  play(() => {
    (olga, event) = (signed_in("admin"), underway())
    _ = entered(event, "ann", "Goats")
    (seen, now) = (timing_of(event, "Goats"), Clock.now())
    for (call, message) in [
      (correction(event, seen, now + 1m, none), "That time hasn't come yet."),
      (correction(event, seen, now, now + 1m), "That time hasn't come yet."),
      (correction(event, seen, now, now - 1m), "A team has to leave before it returns."),
    ] {
      expect olga.send(call) fails e and e.message == message
    }

    expect returns(event, "Goats") fails e and e.message == "A team has to leave before it returns."
    leaves(event, "Goats")
    expect olga.send(Server.desk.send_off(event, seen)) fails e
      and e.message == "Team 1 (Goats) has already left."
    expect olga.send(correction(event, seen, none, none)) fails e and e.code == "changed_elsewhere"
  })
}

test "a correction to this very instant is kept to the second, and isn't taken for the future" {
  play(() => {
    (olga, event) = (signed_in("admin"), underway())
    _ = entered(event, "ann", "Goats")
    seen = timing_of(event, "Goats")
    now = Clock.now()
    expect olga.send(correction(event, seen, now, now)).returned_at == now.round_down(1s)
  })
}

test "times are only recorded while the event is underway" {
  play(() => {
    event = drafted()
    move_on(event)
    _ = entered(event, "ann", "Goats")
    expect leaves(event, "Goats") fails e
      and e.message == "The organizer hasn't started this event yet."
    move_on(event)
    leaves(event, "Goats")
    move_on(event)
    expect returns(event, "Goats") fails e and e.message.starts_with("This event has closed")
  })
}

test "a hiker who calls the server directly can't see the desk, or time a rival" {
  play(() => {
    event = underway()
    _ = entered(event, "ann", "Goats")
    (bo, seen) = (joined("bo"), timing_of(event, "Goats"))
    replies = [
      bo.post_call(Server.desk.list(event)),
      bo.post_call(Server.desk.send_off(event, seen)),
      bo.post_call(Server.desk.check_in(event, seen)),
      bo.post_call(Server.desk.give_more_time(event, seen)),
      bo.post_call(correction(event, seen, Clock.now() - 1h, none)),
    ]

    expect replies.all(reply => reply.contains("Only a marshal can do that."))
  })
}

test "a captain who has left can't withdraw, or time their team even if they're made a marshal" {
  play(() => {
    event = underway()
    (ann, ann_id) = invited("ann")
    ann.send(Server.teams.enter(event, Entry { name: "Goats" }))
    leaves(event, "Goats")
    signed_in("admin").send(Server.people.set_role(ann_id, each(:hiker, :marshal)))
    seen = timing_of(event, "Goats")
    expect ann.send(Server.desk.check_in(event, seen)) fails e and e.kind is :forbidden
    expect ann.send(correction(event, seen, none, none)) fails e and e.kind is :forbidden
    expect ann.send(Server.teams.withdraw(event, Seen.of(seen.value.entry))) fails e
      and e.message == "Your team has already left, so it can't be withdrawn."
  })
}

// ## Through the page

test "the desk and the captain both follow a team's clock" with test_tabs {
  set_time_limit(2m)
  play(() => {
    event = underway()
    (ann, _) = (entered(event, "ann", "Goats"), entered(event, "bo", "Hares"))
    (tab, captain) =
      (invited("mia", :marshal).0.open_tab("/events/{event}"), ann.open_tab("/events/{event}/team"))
    expect captain.texts(css(".figure")) == ["3:00:00"]
    tab.click("Marshal's desk")
    tab.click("Send off Team 1 (Goats)")
    expect tab.texts(css(".stats dd")) == ["1", "1", "0", "0", "0", "0"]

    tab.click("Correct the times of Team 1 (Goats)")
    tab.type("Left at", "2027-03-01T06:02:10")
    tab.click("Save times")
    wait(Clock.now().round_up(1m) - Clock.now() + 500ms)
    expect tab.is_visible("0:01:10 left") and captain.is_visible("0:01:10 left")
    expect captain.has_text(css(".team-clock"), "by 9:02:10") and not captain.is_visible("Withdraw")
    expect captain.has_text(css(".team-clock"), "You left at 6:02:10")
    expect not captain.is_visible("Edit team")
    expect captain.attribute(css("progress"), "value") == "{3 * 3600 - 70}"

    wait(71s)
    expect tab.texts(css(".stats dd")) == ["1", "0", "1", "0", "0", "0"]
      and captain.is_visible("0:00:01 over")
    row_below = tab.bounding_box("Send off Team 2 (Hares)").y
    tab.click("Check in Team 1 (Goats)")
    expect tab.bounding_box("Send off Team 2 (Hares)").y == row_below
    expect tab.texts(css("td"))[..4] == ["Team 1 Goats", "Back", "6:02:10 AM", "9:02:11 AM"]
    expect tab.is_visible("3:00:01, 1 min late") and tab.is_visible("Sheet due 9:17:11 AM")
  })
}

test "the desk lists who is walking, and has buttons only while the event is underway"
    with test_tabs {
  play(() => {
    event = drafted()
    move_on(event)
    joined("ann").send(Server.teams.enter(event, Entry { name: "Goats", members: "Ann and Al" }))
    tab = invited("mia", :marshal).0.open_tab("/events/{event}/desk")
    expect tab.texts(css("td small")) == ["Ann and Al"]
      and not tab.is_visible("Send off Team 1 (Goats)")
    for has_buttons in [true, false] {
      move_on(event)
      tab.reload()
      expect tab.is_visible("Send off Team 1 (Goats)") == has_buttons
    }
  })
}

test "one press checks in a team that another marshal sent off, even if the reply is lost"
    with test_tabs {
  play(() => {
    event = underway()
    _ = entered(event, "ann", "Goats")
    tab = invited("mia", :marshal).0.open_tab("/events/{event}/desk")
    leaves(event, "Goats")
    wait(20s)
    tab.set_network(:lost_reply(1))
    pressed_at = Clock.now().round_down(1s)
    tab.click("Check in Team 1 (Goats)")
    wait(45s)
    expect timing_of(event, "Goats").value.times.returned_at == pressed_at
    expect tab.texts(css(".stats dd")) == ["0", "0", "0", "1", "0", "0"]
  })
}

test "correcting a start keeps a return that another marshal records meanwhile" with test_tabs {
  set_time_limit(2m)
  play(() => {
    event = underway()
    _ = entered(event, "ann", "Goats")
    leaves(event, "Goats")
    tab = invited("mia", :marshal).0.open_tab("/events/{event}/desk")
    tab.click("Correct the times of Team 1 (Goats)")
    tab.type("Left at", "2027-03-01T08:00:05")
    wait(7s)
    returns(event, "Goats")
    returned_at = timing_of(event, "Goats").value.times.returned_at
    wait(15s)

    // The first press only points out the other marshal's change.
    tab.click("Save times")
    tab.click("Save times")
    times = timing_of(event, "Goats").value.times
    expect times == Times { left_at: today_at("08:00:05"), returned_at }
  })
}
