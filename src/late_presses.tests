// A marshal is warned of a Send off or Check in that's confirmed long after its press.
import test_tabs { BrowserTab, css }
import time
import server/scenarios { becomes_true, wait }
import ./account { signed_in }
import ./fixtures { correction, entered, sheet_of, timing_of, total_of, underway }
import ./main { play }
import ./people { invited }
import ./sheets

with scenarios, test_tabs

fn today_at(clock: Str) -> Moment { time.parse("2027-03-01T{clock}Z") else never }

fn warnings(tab: BrowserTab) -> List<Text> { tab.texts(css(".late-press p")) }

test "a marshal is warned of a check-in that a lost signal held up, and can put it right" {
  set_time_limit(2m)
  play(() => {
    event = underway()
    (ann, _, mia) =
      (entered(event, "ann", "Goats"), entered(event, "bo", "Hares"), invited("mia", :marshal).0)
    left_at = today_at("09:00:00")
    _ = signed_in("admin").send(correction(event, timing_of(event, "Goats"), left_at, none))
    wait(today_at("11:59:40") - Clock.now())
    tab = mia.open_tab("/events/{event}/desk")
    wait(today_at("11:59:45") - Clock.now())

    tab.set_network(:offline)
    tab.click("Check in Team 1 (Goats)")
    tab.type("Search", "Hares")
    wait(20s)
    expect tab.texts(css("td .team-name")) == ["Team 2 Hares"]
    tab.set_network(:ok)
    expect becomes_true(10s, () => not warnings(tab).is_empty())

    saved = timing_of(event, "Goats").value.times.returned_at else never
    seconds = (saved - today_at("12:00:00")).seconds()
    warning = "Check in for Team 1 (Goats) was slow to be confirmed. It was pressed at 11:59:45 AM by this device's clock, and saved as 12:00:{seconds.zero_pad(2)} PM. Correct the time if it's wrong."
    expect seconds >= 5 and warnings(tab) == [warning]

    ann.send(Server.sheets.hand_in(event, sheet_of("bracken dipper raven")))
    expect total_of(ann, event) == 98
    wait(10m)
    expect warnings(tab) == [warning]

    tab.type("Search", "Goats")
    wait(1s)
    tab.click("Correct the times of Team 1 (Goats)")
    tab.type("Returned at", "2027-03-01T11:59:45")
    tab.click("Save times")
    expect total_of(ann, event) == 100 and warnings(tab) == [warning]
    tab.click("Dismiss the warning about Team 1 (Goats)")
    expect warnings(tab).is_empty()
  })
}
