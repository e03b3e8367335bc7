// The rulings, as the server takes them.
import calls { ExportCall, Seen }
import tasks
import server/scenarios { TestClient, wait }
import ../share/entrant { Entry }
import ./account { signed_in }
import ./courses
import ./desk
import ./fixtures {
  allowing, breakdown_for, crediting, disqualifying, entered, finished, id_of_team, leaves,
  next_second, record_of, returns, revoking, rewording_sty_head, rule, set_times, sheet_of,
  table_of, timing_of, total_of, underway, walked,
}
import ./main { play }
import ./people { invited }
import ./results
import ./sheets
import ./teams

with scenarios

fn refusal(call: ExportCall<()>) -> Text {
  rule(call) catch error { return error.message }
  "It wasn't refused."
}

// ## Voiding

test "a void checkpoint scores for nobody, and its valley's bonus needs only the others" {
  play(() => {
    (event, other_event) = (underway(), underway())
    goats = finished(event, "Goats", 2h + 50m, "bracken dipper")
    _ = finished(event, "Hares", 2h + 55m, "bracken dipper raven")
    _ = finished(other_event, "Owls", 2h, "- - raven")
    stoats = entered(event, "stoats", "Stoats")
    leaves(event, "Stoats")
    expect table_of(event) == "1 Hares 100, 2 Goats 30"

    rule(Server.rulings.void(event, 3, "The sign was stolen"))
    expect table_of(event) == "1 Goats 60, 2 Hares 60" and total_of(goats, event) == 60
    expect stoats.send(Server.courses.show(event)).void == [3]
    expect table_of(other_event) == "1 Owls 40" and record_of(other_event).is_empty()

    returns(event, "Stoats")
    stoats.send(Server.sheets.hand_in(event, sheet_of("- - raven")))
    expect total_of(stoats, event) == 0

    rule(revoking(event, 1))
    expect table_of(event) == "1 Hares 100, 2 Stoats 40, 3 Goats 30"
    expect stoats.send(Server.courses.show(event)).void.is_empty()
  })
}

test "a valley whose checkpoints are all void gives no bonus" {
  play(() => {
    event = underway()
    _ = finished(event, "Goats", 2h, "- - - - - - heather curlew")
    _ = finished(event, "Hares", 1h, "-")
    expect table_of(event) == "1 Goats 130, 2 Hares 0"
    rule(Server.rulings.void(event, 7, "Stolen"))
    expect table_of(event) == "1 Goats 105, 2 Hares 0"
    rule(Server.rulings.void(event, 8, "Stolen"))
    expect table_of(event) == "1 Hares 0, 2 Goats 0"
    expect refusal(Server.rulings.void(event, 8, "Again")) == "Checkpoint 8 is already void."
    expect refusal(allowing(event, "Hares", 8)) == "Checkpoint 8 is already void."
  })
}

test "if two organizers void a checkpoint at once, there's one ruling" {
  play(() => {
    event = underway()
    organizers = [signed_in("admin"), invited("otto", :organizer).0]
    voiding = Server.rulings.void(event, 1, "Stolen")
    simulate(only: [], () => {
      replies = tasks.map_index(2, i => organizers[i].post_call(voiding))
      expect replies.count(reply => reply.status() == 200) == 1
      expect replies.any(reply => reply.contains("Checkpoint 1 is already void."))
    })

    expect record_of(event).map(it => (it.number, it.decision)) == [(1, :void(1))]
  })
}

// ## Allowing

test "an allowed checkpoint counts as proved for that team alone, and only once" {
  play(() => {
    event = underway()
    goats = finished(event, "Goats", 2h, "- - - juniper slat arête")
    _ = (
      finished(event, "Hares", 2h, "- - - juniper slat arête"),
      walked(event, "cy", "Stoats", 2h),
    )
    expect table_of(event) == "1 Goats 75, 1 Hares 75"

    rule(allowing(event, "Goats", 5))
    expect table_of(event) == "1 Goats 160, 2 Hares 75"
    expect breakdown_for(goats, event)?.sheet.words.get(5) == "slat"
    expect refusal(allowing(event, "Goats", 4)) == "Team 1 (Goats) has already proved checkpoint 4."
    expect refusal(allowing(event, "Goats", 5))
      == "Checkpoint 5 is already allowed for Team 1 (Goats)."
    expect refusal(allowing(event, "Stoats", 5)) == "Team 3 (Stoats) has no sheet in."

    _ = signed_in("admin").send(rewording_sty_head(event, "slat"))
    expect table_of(event) == "1 Goats 160, 1 Hares 160"
    rule(Server.rulings.void(event, 5, "The sign was misprinted"))
    expect table_of(event) == "1 Goats 125, 1 Hares 125"
  })
}

test "a checkpoint that was left blank can be allowed, and scores whenever it isn't void" {
  play(() => {
    event = underway()
    _ = finished(event, "Goats", 2h, "- - - - - - heather")
    rule(allowing(event, "Goats", 8))
    expect table_of(event) == "1 Goats 130"
    rule(Server.rulings.void(event, 8, "Stolen"))
    expect table_of(event) == "1 Goats 85"
    rule(revoking(event, 2))
    expect table_of(event) == "1 Goats 130"
    rule(revoking(event, 1))
    expect table_of(event) == "1 Goats 25"
    rule(allowing(event, "Goats", 8))
    expect table_of(event) == "1 Goats 130"
  })
}

// ## Crediting

fn time_and_total(captain: TestClient, event: Str) -> (Duration, Int) {
  breakdown = breakdown_for(captain, event) else never
  (breakdown.time_taken, breakdown.score.total)
}

test "credits add up, and come off the time for the penalty and for ties, down to zero" {
  play(() => {
    (olga, event) = (signed_in("admin"), underway())
    goats = finished(event, "Goats", 3h + 24m + 30s, "- dipper - - - - heather curlew")
    _ = finished(event, "Hares", 2h + 59m + 45s, "- dipper - - - - heather curlew")
    desk = olga.send(Server.desk.list(event))
    expect time_and_total(goats, event) == (3h + 24m + 30s, 100)

    rule(crediting(event, "Goats", 20))
    expect time_and_total(goats, event) == (3h + 4m + 30s, 140)
    rule(crediting(event, "Goats", 5))
    expect time_and_total(goats, event) == (2h + 59m + 30s, 150)
    expect table_of(event) == "1 Goats 150, 2 Hares 150"
    expect olga.send(Server.desk.list(event)) == desk

    rule(revoking(event, 1))
    expect time_and_total(goats, event) == (3h + 19m + 30s, 110)
    rule(crediting(event, "Goats", 300))
    expect time_and_total(goats, event) == (0s, 150)
  })
}

test "a credit is 1 to 2,880 whole minutes" {
  (minutes, is_taken) =
    each(("0", false), ("1", true), ("2880", true), ("2881", false), ("1.5", false))
  play(() => {
    event = underway()
    _ = walked(event, "ann", "Goats", 2h)
    team = id_of_team(event, "Goats")
    body = `{"event_id":"EVENT","team_id":"TEAM","minutes":MINUTES,"reason":"A casualty"}`
      .replace("EVENT", event)
      .replace("TEAM", team)
      .replace("MINUTES", minutes)
    expect signed_in("admin").post("/_calls/rulings/credit", body).status()
      == if is_taken { 200 } else { 400 }
    expect record_of(event).size == if is_taken { 1 } else { 0 }
  })
}

test "a credit waits for a team to be back, and then counts for a sheet that comes later" {
  play(() => {
    event = underway()
    goats = entered(event, "ann", "Goats")
    leaves(event, "Goats")
    expect refusal(crediting(event, "Goats", 20)) == "Team 1 (Goats) isn't back yet."

    wait(3h + 30m)
    returns(event, "Goats")
    due_at = goats.send(Server.teams.mine(event)).team?.sheet_due_at
    for _ in 0..2 { rule(crediting(event, "Goats", 10)) }
    expect goats.send(Server.teams.mine(event)).team?.sheet_due_at == due_at

    // The credits outlast a return that's taken back.
    (left_at, now) = (timing_of(event, "Goats").value.times.left_at, Clock.now())
    set_times(event, "Goats", left_at, none)
    set_times(event, "Goats", now - 3h - 30m, now)
    goats.send(Server.sheets.hand_in(event, sheet_of("- - raven")))
    expect time_and_total(goats, event) == (3h + 10m, 20)
  })
}

test "a credit that's sent again after a crash or a lost reply is only given once" {
  play(() => {
    event = underway()
    _ = walked(event, "ann", "Goats", 2h)
    same_call = signed_in("admin").with_header("idempotency-key", "credit")
    giving = crediting(event, "Goats", 20)
    _ = simulate(() => same_call.post_call(giving))
    same_call.send(giving)
    expect record_of(event).map(it => it.decision) == [:credit(20)]
  })
}

// ## Disqualifying

test "the others are placed as if a disqualified team had never entered" {
  play(() => {
    event = underway()
    _ = finished(event, "Goats", 2h, "- - - juniper slate arête")
    for team in ["Hares", "Stoats"] { _ = finished(event, team, 2h, "- - - - - - heather curlew") }
    _ = finished(event, "Voles", 2h, "- - raven")
    expect table_of(event) == "1 Goats 160, 2 Hares 130, 2 Stoats 130, 4 Voles 40"

    rule(disqualifying(event, "Goats"))
    expect table_of(event) == "1 Hares 130, 1 Stoats 130, 3 Voles 40"
    expect refusal(disqualifying(event, "Goats")) == "Team 1 (Goats) is already disqualified."
    rule(revoking(event, 1))
    expect table_of(event) == "1 Goats 160, 2 Hares 130, 2 Stoats 130, 4 Voles 40"
    expect signed_in("admin").send(Server.results.show(event))?.disqualified == some([])
  })
}

test "a disqualified team can still be timed and hand in, and is only listed as disqualified" {
  play(() => {
    event = underway()
    owls = entered(event, "ann", "Owls")
    _ = (entered(event, "bo", "Newts"), entered(event, "cy", "Snails"))
    leaves(event, "Owls")
    for team in ["Owls", "Newts"] { rule(disqualifying(event, team)) }
    returns(event, "Owls")
    owls.send(Server.sheets.hand_in(event, sheet_of("- - - - - - heather curlew")))
    expect total_of(owls, event) == 130
    expect owls.send(Server.teams.mine(event)).team?.rulings == some([:disqualify])

    shown = signed_in("admin").send(Server.results.show(event)) else never
    expect shown.standings.is_empty() and shown.unplaced.map(it => it.name) == ["Snails"]
    expect shown.disqualified.map(it => (it.team.name, it.has_sheet))
      == [("Newts", false), ("Owls", true)]
  })
}

test "a team that a ruling names can't withdraw, even once that's revoked" {
  is_revoked = each(true, false)
  play(() => {
    event = underway()
    (newts, snails) = (entered(event, "ann", "Newts"), entered(event, "bo", "Snails"))
    rule(disqualifying(event, "Newts"))
    rule(Server.rulings.void(event, 1, "Stolen"))
    if is_revoked { rule(revoking(event, 1)) }
    expect newts.send(Server.teams.withdraw(event, Seen.of(Entry { name: "Newts" }))) fails e
      and e.message == "There has been a ruling on your team, so it can't be withdrawn."
    snails.send(Server.teams.withdraw(event, Seen.of(Entry { name: "Snails" })))
  })
}

test "a team that withdraws just as it's disqualified either goes with no ruling, or stays with one" {
  play(() => {
    (olga, event) = (signed_in("admin"), underway())
    withdrawing = Server.teams.withdraw(event, Seen.of(Entry { name: "Newts" }))
    requests = [
      entered(event, "ann", "Newts").new_call(withdrawing),
      olga.new_call(disqualifying(event, "Newts")),
    ]
    replies = simulate(only: [], () => tasks.map_index(2, i => requests[i].send()))
    expect (
      replies.map(it => it.status()),
      olga.send(Server.desk.list(event)).size,
      record_of(event).size,
    ) is ([200, 404], 0, 0) | ([400, 200], 1, 1)
  })
}

// ## The record

test "a ruling is revoked once, stays on the record, and can be made afresh" {
  play(() => {
    (event, (otto, _)) = (underway(), invited("otto", :organizer))
    _ = finished(event, "Goats", 2h, "- - raven")
    made_at = next_second()
    rule(Server.rulings.void(event, 3, "Stolen"))
    wait(5m)
    revoked_at = next_second()
    otto.send(revoking(event, 1, "Found in the bracken"))
    expect refusal(revoking(event, 1)) == "Ruling 1 has already been revoked."
    expect refusal(Server.rulings.revoke(event, whole_course, 2, "Why"))
      == "There's no such ruling."
    expect record_of(event) == [
      ListedRuling {
        number: 1,
        subject: whole_course,
        team: none,
        decision: :void(3),
        made: ShownNote { reason: "Stolen", author: "Organizer", at: made_at },
        revoked: ShownNote { reason: "Found in the bracken", author: "otto", at: revoked_at },
      },
    ]

    rule(Server.rulings.void(event, 3, "Stolen again"))
    expect record_of(event).map(it => (it.number, it.revoked is none)) == [(1, false), (2, true)]
    expect table_of(event) == "1 Goats 0"
  })
}

test "if two organizers revoke a ruling at once, the record has the reason of the one who won" {
  play(() => {
    event = underway()
    organizers = [signed_in("admin"), invited("otto", :organizer).0]
    rule(Server.rulings.void(event, 1, "Stolen"))
    attempts = [revoking(event, 1, "First"), revoking(event, 1, "Second")]
    replies =
      simulate(only: [], () => tasks.map_index(2, i => organizers[i].post_call(attempts[i])))
    expect replies.count(reply => reply.status() == 200) == 1
    expect record_of(event)[0].revoked?.reason
      == if replies[0].status() == 200 { "First" } else { "Second" }
  })
}
