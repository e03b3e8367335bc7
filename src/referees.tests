// Who may make a ruling, and who may know of one.
import calls { ExportCall }
import tasks
import server/scenarios { TestClient, kill, start, wait }
import ../share/decisions { Reason }
import ./account { joined, signed_in }
import ./courses
import ./desk
import ./events
import ./fixtures {
  allowing, disqualifying, drafted, entered, finished, id_of_team, move_on, next_second, record_of,
  revoking, rule, underway,
}
import ./main { play }
import ./people { id_of, invited }
import ./results
import ./rulings { ShownNote }
import ./teams

with scenarios

// An event with one ruling, in which the Goats' sheet is in.
fn with_a_ruling() -> Text {
  event = underway()
  _ = finished(event, "Goats", 2h, "- - - - slat")
  rule(Server.rulings.void(event, 1, "Stolen"))
  event
}

fn each_call(event: Str, reason: Reason = "Why not") -> List<ExportCall<()>> {
  goats = id_of_team(event, "Goats")
  [
    Server.rulings.void(event, 2, reason),
    Server.rulings.allow(event, goats, 5, reason),
    Server.rulings.credit(event, goats, 20, reason),
    Server.rulings.disqualify(event, goats, reason),
    revoking(event, 1, reason),
  ]
}

fn expect_refused(caller: TestClient, event: Str, attempts: [ExportCall<()>], message: Str) {
  before = record_of(event)
  for attempt in attempts { expect caller.send(attempt) fails e and e.message == message }
  expect record_of(event) == before
}

test "a hiker, a marshal and a captain who has been made an organizer can't make or revoke a ruling" {
  play(() => {
    (olga, event) = (signed_in("admin"), with_a_ruling())
    (attempts, bo) = (each_call(event), entered(event, "bo", "Hares"))
    for outsider in [joined("ann"), copy bo, invited("mia", :marshal).0] {
      expect_refused(outsider, event, attempts, "Only an organizer can do that.")
    }

    olga.send(Server.people.set_role(id_of(olga, "bo"), :organizer))
    expect_refused(
      bo,
      event,
      attempts,
      "You have a team in this event, so you can't help to run it.",
    )
    expect bo.send(Server.rulings.list(event)) is none

    for attempt in attempts { rule(attempt) }
    expect record_of(event).map(it => it.decision)
      == [:void(1), :void(2), :allow(5), :credit(20), :disqualify]
  })
}

test "a ruling that's still on its way when its sender is demoted or disabled is refused" {
  (which, is_disabled) = (each(0..5), each(true, false))
  play(() => {
    (olga, event, (otto, id)) = (signed_in("admin"), with_a_ruling(), invited("otto", :organizer))
    (attempt, before) = (each_call(event)[which], record_of(event))
    removing = if is_disabled {
      Server.people.set_disabled(id, true)
    } else {
      Server.people.set_role(id, :marshal)
    }

    (reply, _) = tasks.all(
      () => otto.with_slow_body(5s).post_call(attempt),
      () => {
        wait(1s)
        olga.send(removing)
      },
    )

    // The store tells a sender who has lost their rights to try again, which then finds them out.
    expect (reply.status(), otto.post_call(attempt).status())
      == (503, if is_disabled { 401 } else { 403 })
    expect record_of(event) == before
  })
}

test "a ruling is refused before the event is underway, and nothing changes after the close" {
  play(() => {
    (olga, early) = (signed_in("admin"), drafted())
    (voiding, too_soon) =
      (Server.rulings.void(early, 1, "Why"), "The organizer hasn't started this event yet.")
    expect_refused(olga, early, [copy voiding], too_soon)
    move_on(early)
    _ = entered(early, "ann", "Hares")
    expect_refused(olga, early, [voiding, disqualifying(early, "Hares")], too_soon)

    event = with_a_ruling()
    move_on(event)
    expect_refused(
      olga,
      event,
      each_call(event),
      "This event has closed, so nothing in it can change.",
    )
  })
}

test "a ruling can't name a checkpoint or a team that isn't in the event" {
  play(() => {
    (olga, event, other_event) = (signed_in("admin"), with_a_ruling(), underway())
    _ = finished(other_event, "Owls", 2h, "-")
    strays = [Server.rulings.void(event, 9, "Why"), allowing(event, "Goats", 9)]
    expect_refused(olga, event, strays, "There's no checkpoint 9 on this course.")

    for id in [id_of_team(other_event, "Owls"), ""] {
      attempts = [
        Server.rulings.allow(event, id, 5, "Why"),
        Server.rulings.credit(event, id, 20, "Why"),
        Server.rulings.disqualify(event, id, "Why"),
      ]
      expect_refused(olga, event, attempts, "That team isn't in this event. It may have withdrawn.")
    }

    elsewhere = Server.rulings.revoke(other_event, "", 1, "Why")
    expect_refused(olga, event, [elsewhere], "There's no such ruling.")
  })
}

test "a reason has 1 to 200 characters, and isn't blank or invisible" {
  play(() => {
    (olga, event) = (signed_in("admin"), with_a_ruling())
    goats = id_of_team(event, "Goats")
    requests = [
      ("void", `"number":2`),
      ("allow", "\"team_id\":\"{goats}\",\"number\":5"),
      ("credit", "\"team_id\":\"{goats}\",\"minutes\":20"),
      ("disqualify", "\"team_id\":\"{goats}\""),
      ("revoke", `"subject":"","number":1`),
    ]

    for (name, fields) in requests {
      before = record_of(event)
      for reason in ["", " \u{a0} ", "\u{200e}\u{ad}", "é".repeat(201), "é".repeat(200)] {
        expect record_of(event) == before
        body = "\{\"event_id\":\"{event}\",{fields},\"reason\":\"{reason}\"}"
        expect olga.post("/_calls/rulings/{name}", body).status()
          == if reason.char_count() == 200 { 200 } else { 400 }
      }
    }

    rule(Server.rulings.void(event, 3, "?"))
  })
}

// The reply to every query about the event.
fn all_sent_to(user: TestClient, event: Str) -> Text {
  replies = [
    user.post_call(Server.events.list()),
    user.post_call(Server.events.overview(event)),
    user.post_call(Server.courses.show(event)),
    user.post_call(Server.teams.mine(event)),
    user.post_call(Server.desk.list(event)),
    user.post_call(Server.results.show(event)),
    user.post_call(Server.results.of_team(event, id_of_team(event, "Goats"))),
    user.post_call(Server.rulings.list(event)),
  ]
  replies.map(reply => reply.body.utf8_lossy()).join("\n")
}

test "only its team knows of a ruling, and not why, until the close shows everyone the record" {
  play(() => {
    (event, (otto, _), (mia, _)) =
      (underway(), invited("otto", :organizer), invited("mia", :marshal))
    goats = finished(event, "Goats", 2h, "- - - - slat")
    hares = finished(event, "Hares", 2h, "bracken")
    (before, made_at) = ([hares, mia].map(it => all_sent_to(it, event)), next_second())
    goats_before = all_sent_to(goats, event)

    rule(allowing(event, "Goats", 5, "slat for slate"))
    expect goats.send(Server.teams.mine(event)).team?.rulings == some([:allow(5)])
    expect not all_sent_to(goats, event).contains("slate")
    expect [hares, mia].map(it => all_sent_to(it, event)) == before

    wait(10m)
    revoked_at = next_second()
    otto.send(revoking(event, 1, "No photo"))
    expect all_sent_to(goats, event) == goats_before
    expect [hares, mia].map(it => all_sent_to(it, event)) == before

    move_on(event)
    kill()
    start([])
    some([ruling]) = hares.send(Server.rulings.list(event)) else never
    expect ruling.team?.name == "Goats" and ruling.decision == :allow(5)
    expect ruling.made == ShownNote { reason: "slat for slate", author: "Organizer", at: made_at }
    expect ruling.revoked == ShownNote { reason: "No photo", author: "otto", at: revoked_at }
  })
}
