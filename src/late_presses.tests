// A marshal is warned of a Send off or Check in that's confirmed long after its press.
import test_server { NetworkMode }
import test_tabs { BrowserTab, css, role }
import server/scenarios { becomes_true, wait }
import ./account { sign_in_by_form, signed_in }
import ./fixtures {
  entered, leaves, set_times, sheet_of, short_round, timing_of, today_at, total_of, underway,
}
import ./main { play }
import ./people { invited }
import ./sheets

with scenarios, test_tabs

fn warnings(tab: BrowserTab) -> List<Text> { tab.texts(css(".late-press p")) }

test "a marshal is warned of a check-in that a lost signal held up, and can put it right" {
  set_time_limit(2m)
  play(() => {
    event = underway()
    (ann, _, mia) =
      (entered(event, "ann", "Goats"), entered(event, "bo", "Hares"), invited("mia", :marshal).0)
    left_at = today_at("09:00:00")
    set_times(event, "Goats", left_at, none)
    wait(today_at("11:59:40") - Clock.now())
    tab = mia.open_tab("/events/{event}/desk")
    wait(today_at("11:59:45") - Clock.now())

    tab.set_network(:offline)
    tab.click("Check in Team 1 (Goats)")
    tab.type("Search", "Hares")
    wait(20s)
    expect tab.texts(css("td .team-name")) == ["Team 2 Hares"]
    tab.set_network(:ok)
    expect becomes_true(10s, () => not warnings(tab).is_empty())

    saved = timing_of(event, "Goats").value.times.returned_at else never
    seconds = (saved - today_at("12:00:00")).seconds()
    warning = "Check in for Team 1 (Goats) was slow to be confirmed. It was pressed at 11:59:45 AM by this device's clock, and saved as 12:00:{seconds.zero_pad(2)} PM. Correct the time if it's wrong."
    expect seconds >= 5 and warnings(tab) == [warning]

    ann.send(Server.sheets.hand_in(event, sheet_of("bracken dipper raven")))
    expect total_of(ann, event) == 98
    wait(10m)
    expect warnings(tab) == [warning]

    tab.type("Search", "Goats")
    wait(1s)
    tab.click("Correct the times of Team 1 (Goats)")
    tab.type("Returned at", "2027-03-01T11:59:45")
    tab.click("Save times")
    expect total_of(ann, event) == 100 and warnings(tab) == [warning]
    tab.click("Dismiss the warning about Team 1 (Goats)")
    expect warnings(tab).is_empty()
  })
}

table Press | label: Str {
  send_off  | "Send off"
  check_in  | "Check in"
}

// The times of day that a text gives, as they're written for this morning.
fn times_in(text: Str) -> List<Text> {
  text.split(' ').list().filter(word => word.has(':')).map(word => Text(word))
}

fn written(at: Moment) -> Text { "{at}"[12..19] }

type Meanwhile = watches | searches | leaves_the_desk

test "a press is warned of just when it's confirmed over 5 seconds later, with both of its times" {
  set_time_limit(2m)
  (press, meanwhile) = (each(Press.all), each(Meanwhile.all))
  (trouble, length) = each(
    (NetworkMode.offline, 2s),
    (NetworkMode.offline, 4_900ms),
    (NetworkMode.offline, 5_100ms),
    (NetworkMode.offline, 20s),
    (NetworkMode.lost_request(test_server.every_time), 8s),
    (NetworkMode.lost_reply(test_server.every_time), 8s),
  )

  play(() => {
    event = short_round()
    _ = entered(event, "ann", "Goats")
    if press is :check_in { leaves(event, "Goats") }
    tab = signed_in("admin").open_tab("/events/{event}/desk")
    wait(3s)
    tab.set_network(trouble)
    pressed_at = Clock.now()
    tab.click("{press.label} Team 1 (Goats)")
    match meanwhile {
      :watches => {}
      :searches => tab.type("Search", "Hares")
      :leaves_the_desk => tab.click("Account")
    }

    wait(pressed_at + length - Clock.now())
    tab.set_network(:ok)
    wait(30s)

    times = timing_of(event, "Goats").value.times
    saved = times.returned_at else times.left_at else never
    expected: List<List<Text>> = if length > 5s {
      [[written(pressed_at), written(saved)]]
    } else {
      []
    }

    for _ in 0..2 {
      expect warnings(tab).map(it => times_in(it)) == expected
      expect warnings(tab).all(it => it.starts_with("{press.label} for Team 1 (Goats) "))
      tab.reload()
    }
  })
}

fn send_both_off_late(tab: BrowserTab) {
  tab.set_network(:offline)
  for team in ["Team 1 (Goats)", "Team 2 (Hares)"] {
    tab.click("Send off {team}")
    wait(10s)
  }

  tab.set_network(:ok)
  wait(10s)
}

test "each late press has a warning of its own, which only its marshal sees and dismisses" {
  play(() => {
    event = short_round()
    _ = (entered(event, "ann", "Goats"), entered(event, "bo", "Hares"))
    desk = "/events/{event}/desk"
    (tab, other) = (invited("mia", :marshal).0.open_tab(desk), signed_in("admin").open_tab(desk))
    send_both_off_late(tab)
    expect warnings(tab).size == 2 and warnings(other).is_empty()
    tab.click("Dismiss the warning about Team 1 (Goats)")
    tab.reload()
    expect warnings(tab).map(it => it.contains("Team 2 (Hares)")) == [true]
  })
}

test "warnings follow a marshal to the Events screen, and go when they sign out" {
  play(() => {
    event = underway()
    _ = (entered(event, "ann", "Goats"), entered(event, "bo", "Hares"))
    tab = invited("mia", :marshal).0.open_tab("/events/{event}/desk")
    send_both_off_late(tab)
    tab.click("Events")
    expect tab.address() == "/" and warnings(tab).size == 2
    tab.click("Sign out")
    sign_in_by_form(tab, "mia", "a-password")
    expect tab.is_visible("On the hill now") and warnings(tab).is_empty()
  })
}

test "a press that can't be sent for 30 seconds isn't saved, and the marshal is told" {
  play(() => {
    event = short_round()
    _ = entered(event, "ann", "Goats")
    tab = signed_in("admin").open_tab("/events/{event}/desk")
    tab.set_network(:offline)
    tab.click("Send off Team 1 (Goats)")
    tab.type("Search", each("", "Hares"))
    wait(45s)
    tab.set_network(:ok)
    wait(30s)
    expect timing_of(event, "Goats").value.times.left_at is none
    expect tab.texts(role(:alert)) == ["The server can't be reached. Please try again. Dismiss"]
  })
}

test "a warning is in view on a long desk, fits the longest name, and moves no row" {
  set_time_limit(2m)
  width = each(360, 1280)
  play(() => {
    (event, name) = (short_round(), "m".repeat(60))
    _ = entered(event, "ann", name)
    for i in 0..12 { _ = entered(event, "rival{i}", "Rivals {i}") }
    tab = signed_in("admin").open_tab("/events/{event}/desk")
    tab.resize(width, 800)
    tab.set_network(:offline)
    tab.click("Send off Team 1 ({name})")
    top = tab.bounding_box(css("tbody")).y
    wait(8s)
    tab.set_network(:ok)
    wait(5s)

    shown = tab.bounding_box(css(".late-press"))
    expect shown.y >= 0.0 and shown.y + shown.height <= 800.0
    expect not shown.overlaps(tab.bounding_box(css("nav[aria-label=Main]")))
    expect not tab.overflows_horizontally(css("html, .late-presses"))
    expect tab.bounding_box(css("tbody")).y == top
  })
}
