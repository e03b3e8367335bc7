// What the screens show of the rulings, and how an organizer makes one.
import test_tabs { BrowserTab, css }
import server/scenarios { becomes_true, wait }
import ../share/detours { Detour }
import ./account { signed_in }
import ./fixtures {
  allowing, crediting, disqualifying, entered, expect_soon, finished, hand_in_by_form, leaves,
  move_on, record_of, returns, revoking, rule, sheet_of, underway, walked,
}
import ./main { play }
import ./people { invited }
import ./rulings
import ./sheets
import ./words { Sheet }

with scenarios, test_tabs

fn stats(tab: BrowserTab) -> Text { tab.texts(css(".stats dd")).join(" | ") }

test "the course, the sheet and the breakdown mark a void checkpoint, and the possible total follows" {
  play(() => {
    event = underway()
    tab = entered(event, "ann", "Stoats").open_tab("/events/{event}")
    leaves(event, "Stoats")
    rule(Server.rulings.void(event, 3, "Stolen"))
    expect_soon(tab, "8 checkpoints, 1 void, worth 350 points with every bonus")
    expect tab.texts(css("li:has(.void) .marker")) == ["3"]

    returns(event, "Stoats")
    tab.visit("/events/{event}/team")
    expect tab.texts(css(".word-field:has(.void) .marker")) == ["3"]
    tab.type(css(".word-field:has(.void) input"), "raven")
    hand_in_by_form(tab)
    expect stats(tab)
      == "0 | 0 of 7 proved | 0 | 0 of 3 complete | 0 | Back in time | 0 | of a possible 350"
    expect tab.texts(css("li:has(.void) :is(.marker, small, .earned)"))
      == ["3", "“raven” doesn't count", "0"]
    expect tab.texts(css(".marked > .row .badge"))[0] == "2 short of +30"

    rule(revoking(event, 1))
    expect_soon(tab, "of a possible 390")
    expect tab.texts(css(".total dd"))[0] == "40" and tab.count(css(".void")) == 0
  })
}

test "a valley that's all void isn't shown as complete, or as worth a bonus" {
  play(() => {
    event = underway()
    goats = finished(event, "Goats", 2h, "- - - - - - heather curlew")
    rule(Server.rulings.void(event, 7, "Stolen"))
    tab = goats.open_tab("/events/{event}/team")
    expect stats(tab)
      == "45 | 1 of 7 proved | +60 | 1 of 3 complete | 0 | Back in time | 105 | of a possible 365"
    expect tab.texts(css(".marked > .row .badge"))[2] == "Complete, +60"

    rule(Server.rulings.void(event, 8, "Stolen"))
    tab.reload()
    expect stats(tab)
      == "0 | 0 of 6 proved | 0 | 0 of 2 complete | 0 | Back in time | 0 | of a possible 260"
    expect tab.texts(css(".marked > .row .badge"))[2] == "All void, no bonus"
    tab.click("Course")
    expect tab.texts(css(".valley > .row .badge"))
      == ["+30 for the set", "+50 for the set", "All void, no bonus"]
  })
}

test "a breakdown shows what was typed at an allowed checkpoint, and no word or reason" {
  play(() => {
    event = underway()
    goats = finished(event, "Goats", 2h, "- - - juniper slat")
    for number in [5, 6] { rule(allowing(event, "Goats", number, "It said slate")) }
    tab = goats.open_tab("/events/{event}/team")
    expect stats(tab)
      == "110 | 3 of 8 proved | +50 | 1 of 3 complete | 0 | Back in time | 160 | of a possible 390"
    expect tab.is_visible("“slat” was allowed") and tab.is_visible("Left blank, and allowed")
    expect tab.texts(css(".earned"))[3..6] == ["+15", "+35", "+60"]
    expect tab.texts(css(".in-force"))
      == ["Rulings on this team: Checkpoint 5 allowed. Checkpoint 6 allowed."]
    expect not tab.screen().contains("slate")
  })
}

test "a credit shows in the breakdown, the detour and the standings, and not at the desk" {
  play(() => {
    event = underway()
    goats = walked(event, "ann", "Goats", 3h + 24m + 30s)
    rule(crediting(event, "Goats", 20))
    tab = goats.open_tab("/events/{event}/team")
    expect tab.texts(css(".in-force")) == ["Rulings on this team: Credit of 20 min."]

    typed = sheet_of("- dipper - - - - heather curlew")
    goats.send(Server.sheets.hand_in(event, Sheet {
      ..typed,
      detour: Detour { number: 8, minutes: 40 },
    }))

    tab.reload()
    expect tab.has_text(css("main"), "Out for 3:24:30, from ")
    expect tab.has_text(css("main"), "Less a credit of 20 min, the time taken is 3:04:30.")
    expect tab.texts(css(".stats dd"))[4..7] == ["−10", "5 min late × 2", "140"]
    expect tab.is_visible("Yes, it gained 95 points.")
      and tab.texts(css(".verdict b")) == ["140", "45"]

    rule(Server.rulings.void(event, 8, "Stolen"))
    expect_soon(tab, "No, it cost 10 points.")
    expect tab.texts(css(".verdict b")) == ["95", "105"]

    office = signed_in("admin").open_tab("/events/{event}/results")
    expect office.texts(css("th"))[1] == "Time taken"
    expect office.texts(css("td")) == ["1. Team 1 Goats", "3:04:30", "45", "+60", "−10", "95"]
    office.click("Marshal's desk")
    expect office.texts(css(".clock")) == ["3:24:30, 25 min late"]
  })
}

test "a detour to an allowed checkpoint is weighed like one that was proved" {
  play(() => {
    event = underway()
    tab = finished(event, "Goats", 2h, "- - - juniper slat arête").open_tab("/events/{event}/team")
    rule(allowing(event, "Goats", 5))
    expect_soon(tab, "“slat” was allowed")
    tab.type("Minutes that it added", "10")
    tab.type("Last checkpoint", "5. Sty Head")
    expect tab.texts(css(".verdict b")) == ["160", "75"]
    tab.type("Last checkpoint", "4. Emerald Pool")
    expect tab.texts(css(".verdict b")) == ["160", "95"]
  })
}

test "a disqualified team sees that and its score, and the results list it once, apart" {
  play(() => {
    event = underway()
    owls = finished(event, "Owls", 2h, "- - - - - - heather curlew")
    _ = (finished(event, "Voles", 2h, "- - raven"), entered(event, "cy", "Snails"))
    newts = entered(event, "bo", "Newts").open_tab("/events/{event}/team")
    expect newts.is_visible("Withdraw")
    for team in ["Owls", "Newts"] { rule(disqualifying(event, team)) }
    expect_soon(newts, "This team is disqualified, so it gets no place.")
    expect not newts.is_visible("Withdraw")

    tab = owls.open_tab("/events/{event}/team")
    expect tab.texts(css(".in-force")) == ["This team is disqualified, so it gets no place."]
    expect tab.texts(css(".total dd"))[0] == "130"

    move_on(event)
    newts.click("Results")
    expect newts.texts(css(".team-name bdi")) == ["Voles", "Voles", "Snails", "Newts", "Owls"]
    expect newts.texts(css(".disqualified .team-name bdi")) == ["Newts", "Owls"]
    newts.click(css(".disqualified a"))
    expect newts.texts(css(".total dd"))[0] == "130" and newts.count(css(".in-force")) == 1
  })
}

// ## The record

fn choose_team(tab: BrowserTab, typed: Str, label: Str) {
  tab.type("Team", typed)
  tab.click(css("[role=option]", text: label))
}

test "an organizer makes each kind of ruling, and the record lists them oldest first" {
  play(() => {
    event = underway()
    _ = (finished(event, "Goats", 2h, "- - - - slat"), entered(event, "bo", "Newts"))
    tab = signed_in("admin").open_tab("/events/{event}")
    tab.click("Rulings")
    expect tab.is_visible("No ruling has been made.")

    tab.click("Disqualify a team")
    choose_team(tab, "new", "Team 2 (Newts)")
    tab.type(css("[name=reason]"), "Took the bus")
    tab.click("Disqualify it")

    tab.click("Void a checkpoint")
    tab.type("Checkpoint", "3. Black Sail Pass")
    tab.type(css("[name=reason]"), " ")
    tab.click("Void it")
    expect tab.is_visible("Enter a reason of up to 200 characters.")
    tab.type(css("[name=reason]"), "Stolen")
    tab.click("Void it")

    tab.click("Credit time")
    choose_team(tab, "2", "Team 2 (Newts)")
    tab.type("Minutes", "2881")
    tab.type(css("[name=reason]"), "A casualty")
    tab.click("Credit it")
    expect tab.is_visible("Enter from 1 to 2,880 minutes.")
    tab.type("Minutes", "75")
    tab.click("Credit it")
    expect tab.is_visible("Team 2 (Newts) isn't back yet.")
    choose_team(tab, "1", "Team 1 (Goats)")
    tab.click("Credit it")

    tab.click("Allow a checkpoint")
    choose_team(tab, "goat", "Team 1 (Goats)")
    tab.type("Checkpoint", "5. Sty Head")
    tab.type(css("[name=reason]"), "slat for slate")
    tab.click("Allow it")

    expect tab.texts(css(".ruling > b")) == [
      "1. Disqualified",
      "2. Checkpoint 3 voided",
      "3. Credit of 1 h 15 min",
      "4. Checkpoint 5 allowed",
    ]
    expect tab.texts(css(".ruling .team-name")) == ["Team 2 Newts", "Team 1 Goats", "Team 1 Goats"]
    expect tab.texts(css(".note > bdi"))
      == ["Took the bus", "Stolen", "A casualty", "slat for slate"]
  })
}

test "an organizer allows a checkpoint from a team's sheet, which nobody else is offered" {
  play(() => {
    event = underway()
    _ = finished(event, "Hares", 2h, "bracken")
    goats = finished(event, "Goats", 2h, "bracken dipper raven juniper slat arête")
    rule(Server.rulings.void(event, 7, "Stolen"))
    tab = signed_in("admin").open_tab("/events/{event}/results")
    tab.click("1. Team 2 Goats")
    expect tab.texts(css(".marked li:has(button) .marker")) == ["5", "8"]
    expect goats.open_tab("/events/{event}/team").count(css(".marked button")) == 0

    // The reason isn't kept on the device.
    tab.click("Allow checkpoint 5")
    tab.type(css("[name=reason]"), "slat for slate")
    tab.reload()
    tab.click("Allow checkpoint 5")
    expect tab.value(css("[name=reason]")) == ""

    expect tab.texts(css("dialog p"))[..2]
      == ["Checkpoint 5, for Team 2 (Goats)", "They typed slat"]
    tab.type(css("[name=reason]"), "slat for slate")
    tab.click("Allow it")
    expect tab.is_visible("“slat” was allowed") and tab.texts(css(".total dd"))[0] == "260"
    expect tab.texts(css(".marked li:has(button) .marker")) == ["8"]
    expect record_of(event)[1].team?.name == "Goats" and record_of(event)[1].decision == :allow(5)

    move_on(event)
    tab.reload()
    expect tab.count(css(".marked button")) == 0
  })
}

test "a revoked ruling is marked, and a rival sees both reasons, names and times after the close" {
  set_time_limit(2m)
  play(() => {
    (event, (otto, _)) = (underway(), invited("otto", :organizer))
    goats = finished(event, "Goats", 2h, "- - - - slat").open_tab("/events/{event}/rulings")
    hares = finished(event, "Hares", 2h, "bracken").open_tab("/events/{event}/rulings")
    wait(Clock.now().round_down(1m) + 1m - Clock.now())
    rule(allowing(event, "Goats", 5, "slat for slate"))
    rule(Server.rulings.void(event, 3, "Stolen"))
    for tab in [goats, hares] { expect_soon(tab, "Void checkpoints: 3.") }
    expect goats.texts(css(".in-force"))[1..] == ["Rulings on this team: Checkpoint 5 allowed."]
    expect hares.count(css(".in-force")) == 1 and hares.count(css("main button")) == 0

    office = otto.open_tab("/events/{event}/rulings")
    office.click("Revoke ruling 1")
    office.type(css("[name=reason]"), "No photo")
    wait(Clock.now().round_down(1m) + 1m - Clock.now())
    office.click("Revoke it")
    expect office.texts(css("td button")) == ["Revoke"]

    move_on(event)
    expect_soon(hares, "No photo")
    expect hares.texts(css("td .badge")) == ["Revoked", "In force"]
    expect hares.texts(css(".note > *"))[..6] == [
      "slat for slate",
      "Organizer",
      "Mar 1, 2027, 9:01:00 AM",
      "No photo",
      "otto",
      "Mar 1, 2027, 9:02:00 AM",
    ]

    office.reload()
    expect not office.is_visible("Void a checkpoint") and office.count(css("td button")) == 0
  })
}
