// Handing in a sheet, and what it scores. When it's due is in deadlines.tests, and how its words
// stay on the device until then is in kept_words.tests.
import tasks
import test_tabs { css }
import server/scenarios { kill, start, wait }
import ../share/detours { Detour }
import ./account { joined, signed_in }
import ./fixtures {
  breakdown_for, correction, crediting, entered, hand_in_by_form, leaves, move_on,
  rewording_sty_head, rule, sheet_of, timing_of, total_of, underway, walked,
}
import ./main { play }

with scenarios

test "a word only scores at its own checkpoint" {
  play(() => {
    event = underway()
    ann = walked(event, "ann", "Goats", 3h + 1s)
    ann.send(Server.sheets.hand_in(event, sheet_of("Bracken dipper raven raven juniper ARETE")))
    expect breakdown_for(ann, event)?.score
      == Score { points: 130, bonus: 30, late_minutes: 1, penalty: 2, total: 158 }
  })
}

test "a word that was pasted in with a zero-width space still scores" {
  play(() => {
    event = underway()
    _ = signed_in("admin").send(rewording_sty_head(event, "slate\u{200b}"))
    ann = walked(event, "ann", "Goats", 2h)
    ann.send(Server.sheets.hand_in(event, sheet_of("- - - - slate")))
    expect total_of(ann, event) == 35
  })
}

test "of two sheets sent at once, one counts, and a third is refused after a restart" {
  play(() => {
    event = underway()
    ann = walked(event, "ann", "Goats", 2h)
    attempts = ["bracken", "- dipper"].map(typed => Server.sheets.hand_in(event, sheet_of(typed)))
    replies = simulate(only: [], () => tasks.map_index(2, i => ann.post_call(attempts[i])))
    expect replies.count(reply => reply.status() == 200) == 1

    kill()
    start([])
    expect ann.send(Server.sheets.hand_in(event, sheet_of("- - raven"))) fails e
      and e.message == "Your team has already handed in its sheet."
    expect total_of(ann, event) == if replies[0].status() == 200 { 10 } else { 20 }
  })
}

test "a sheet that's sent again after a crash or a lost reply is taken as the same one" {
  play(() => {
    event = underway()
    ann = walked(event, "ann", "Goats", 2h)
    (same_call, handing_in) = (
      ann.with_header("idempotency-key", "sheet"),
      Server.sheets.hand_in(event, sheet_of("bracken")),
    )
    _ = simulate(() => same_call.post_call(handing_in))
    same_call.send(handing_in)
    expect total_of(ann, event) == 10
  })
}

test "a sheet is refused with no team, from the hill, with a stray checkpoint or after the close" {
  play(() => {
    event = underway()
    (ann, bo) = (entered(event, "ann", "Goats"), walked(event, "bo", "Hares", 2h))
    leaves(event, "Goats")
    handing_in = Server.sheets.hand_in(event, sheet_of("bracken"))
    expect joined("cy").send(handing_in) fails e and e.message == "You have no team in this event."
    expect ann.send(handing_in) fails e and e.message.starts_with("Check in with a marshal")
    expect bo.send(Server.sheets.hand_in(event, sheet_of("- - - - - - - - otter"))) fails e
      and e.message == "There's no checkpoint 9 on this course."

    move_on(event)
    expect bo.send(handing_in) fails e and e.message.starts_with("This event has closed")
  })
}

test "a score follows a corrected word or time, but its team stays back" {
  play(() => {
    (olga, event) = (signed_in("admin"), underway())
    ann = walked(event, "ann", "Goats", 3h + 10m)
    ann.send(Server.sheets.hand_in(event, sheet_of("bracken - - - shale")))
    expect total_of(ann, event) == 0

    _ = olga.send(rewording_sty_head(event, "shale"))
    expect total_of(ann, event) == 25

    seen = timing_of(event, "Goats")
    left_at = seen.value.times.left_at else never
    expect olga.send(correction(event, seen, left_at, none)) fails e
      and e.message == "Team 1 (Goats) has handed in its sheet, so it needs a time of return."
    _ = olga.send(correction(event, seen, left_at, left_at + 3h))
    expect total_of(ann, event) == 45
  })
}

// ## Through the page

test "a captain types their words, keeps them through a reload, and reads the breakdown"
    with test_tabs {
  play(() => {
    event = underway()
    tab = walked(event, "ann", "Goats", 3h + 4m + 1s).open_tab("/events/{event}/team")
    tab.type("Ritson's Force", "dipper")
    tab.type("Sty Head", "slat")
    tab.type("Emerald Pool", " ")
    tab.type("Maiden Castle", "Heather")
    tab.type("Burnmoor Tarn", "curlew")
    tab.reload()
    expect tab.is_visible("4 of 8 checkpoints filled in")
    tab.click("Hand in sheet")
    tab.click("Cancel")
    expect tab.value("Sty Head") == "slat"
    hand_in_by_form(tab)

    expect tab.texts(css(".stats dd")).join(" | ")
      == "90 | 3 of 8 proved | +60 | 1 of 3 complete | −10 | 5 min late × 2 | 140 | of a possible 390"
    expect tab.texts(css(".earned")) == ["0", "+20", "0", "0", "0", "0", "+25", "+45"]
    expect tab.texts(css(".marked .badge")) == ["2 short of +30", "3 short of +50", "Complete, +60"]
    expect tab.is_visible("“slat” isn't the word") and not tab.screen().contains("slate")
    expect tab.texts(css(".punched")) == ["2", "7", "8"]
    expect tab.has_text(css("main"), "Out for 3:04:01, from 5:55:59 AM to 9:00:00 AM.")
  })
}

test "a very late team is shown a total of zero" with test_tabs {
  play(() => {
    event = underway()
    ann = walked(event, "ann", "Goats", 4h)
    sheet = Sheet { ..sheet_of("bracken"), detour: Detour { number: 1, minutes: 70 } }
    ann.send(Server.sheets.hand_in(event, sheet))
    tab = ann.open_tab("/events/{event}/team")
    expect tab.is_visible("It made no difference.")
      and tab.has_text(css(".verdict"), "stops at zero")
    expect tab.texts(css(".stats dd"))[4..]
      == ["−120", "60 min late × 2", "0", "A total stops at zero"]
  })
}

test "a penalty that's more than the checkpoints earned comes out of the bonus" with test_tabs {
  play(() => {
    event = underway()
    ann = walked(event, "ann", "Goats", 3h + 40m)
    ann.send(Server.sheets.hand_in(event, sheet_of("bracken dipper raven")))
    expect ann.open_tab("/events/{event}/team").texts(css(".stats dd"))[4..]
      == ["−80", "40 min late × 2", "20", "of a possible 390"]
  })
}

test "a captain who is still typing at the close is told that it's too late" with test_tabs {
  play(() => {
    event = underway()
    tab = walked(event, "ann", "Goats", 2h).open_tab("/events/{event}/team")
    tab.type("Sty Head", "slate")
    move_on(event)
    wait(20s)
    expect tab.has_text(css("main"), "The event closed before your sheet was in")
    expect not tab.is_visible("Hand in sheet")
  })
}

test "a detour is weighed with the bonus that it completed, and only its late minutes"
    with test_tabs {
  play(() => {
    event = underway()
    tab = walked(event, "ann", "Goats", 3h + 24m + 30s).open_tab("/events/{event}/team")
    tab.type("Ritson's Force", "dipper")
    tab.type("Maiden Castle", "heather")
    tab.type("Burnmoor Tarn", "curlew")
    tab.type("Last checkpoint", "8. Burnmoor Tarn")
    tab.click("Hand in sheet")
    expect tab.is_visible("Say roughly how many minutes your last checkpoint added.")
    tab.type("Minutes that it added", "40")
    hand_in_by_form(tab)

    // They have 20 + 25 + 45 + 60 − 25 × 2. Without the tarn they'd have been in time with 20 + 25.
    expect tab.is_visible("Yes, it gained 55 points.")
      and tab.texts(css(".verdict b")) == ["100", "45"]
    expect tab.is_visible(
      "It earned 105 points with its valley's bonus, and added 50 to the late penalty."
    )
    expect tab.attribute(css(".fill:not(.best)"), "style")?.contains("45%") == true

    tab.type("Last checkpoint", "2. Ritson's Force")
    tab.type("Minutes that it added", "15")
    expect tab.is_visible("No, it cost 10 points.")
      and tab.texts(css(".verdict b")) == ["100", "110"]
    expect tab.is_visible("It earned 20 points, and added 30 to the late penalty.")
    expect tab.attribute(css(".fill:not(.best)"), "style")?.contains("90%") == true
    tab.type("Minutes that it added", "10")
    expect tab.is_visible("It made no difference.")
    tab.type("Last checkpoint", "5. Sty Head")
    expect tab.is_visible("No, it cost 20 points.")
  })
}

test "a detour that's longer than the whole walk, before any credit, gets no verdict"
    with test_tabs {
  play(() => {
    event = underway()
    tab = walked(event, "ann", "Goats", 3h + 24m + 30s).open_tab("/events/{event}/team")
    tab.type("Ritson's Force", "dipper")
    tab.type("Maiden Castle", "heather")
    tab.type("Burnmoor Tarn", "curlew")
    tab.type("Last checkpoint", "8. Burnmoor Tarn")
    tab.type("Minutes that it added", "900")
    hand_in_by_form(tab)
    too_long = "A detour can't be longer than the whole walk."
    expect tab.is_visible(too_long) and tab.count(css(".verdict")) == 0
    expect tab.texts(css(".total dd"))[0] == "100"

    for (walked_total, gain) in [("100", 55), ("140", 95)] {
      tab.type("Minutes that it added", "204")
      expect tab.is_visible("Yes, it gained {gain} points.") and not tab.is_visible(too_long)
      expect tab.texts(css(".verdict b")) == [walked_total, "45"]
      tab.type("Minutes that it added", "205")
      expect tab.is_visible(too_long) and tab.count(css(".verdict")) == 0

      rule(crediting(event, "Goats", 20))
      tab.reload()
    }
  })
}

test "minutes with no last checkpoint are no detour, and the sheet is still taken" with test_tabs {
  play(() => {
    event = underway()
    ann = walked(event, "ann", "Goats", 2h)
    tab = ann.open_tab("/events/{event}/team")
    tab.type("Packhorse Bridge", "bracken")
    tab.type("Minutes that it added", "20")
    hand_in_by_form(tab)
    expect breakdown_for(ann, event)?.sheet == sheet_of("bracken")
    expect tab.texts(css(".total dd"))[0] == "10" and tab.count(css(".verdict")) == 0
    expect tab.is_visible("Choose a checkpoint, and say roughly how many minutes it added.")
  })
}
