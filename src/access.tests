import calls { Edit, Seen }
import server/access_test { Customer }
import server/scenarios { Reply, TestClient, anonymous }
import server/two_worlds
import ../share/decisions { Reason }
import ../share/entrant { Entry }
import ./account { joined, signed_in }
import ./courses { ValleyForm }
import ./desk
import ./fixtures {
  allowing, correction, crediting, disqualifying, drafted, editing, entered, finished, id_of_team,
  leaves, returns, revoking, rewording_sty_head, rule, sheet_of, timing_of, underway, walked,
}
import ./main { play }
import ./people { id_of, invited }
import ./sheets
import ./teams
import ./results
import ./rulings

// This fails if a user can see or change what's another's, or use what's only for staff. It finds
// each export by itself, so only what's meant to be shared is listed.
test "each route keeps users apart" with scenarios {
  set_time_limit(5m)
  access_test.run(play, set_up_users, [
    :shared("/_calls/account/join"),
    :shared("/_calls/reset/*"),

    // Events are open to everyone. The tests below cover the secrets in them.
    :shared_reply("/_calls/events/list"),
    :shared_input("/_calls/*", "event_id"),

    // This is only compared with the caller's own team, and never used to find one.
    :shared_input("POST /_calls/teams/update", "was"),

    // Anyone may choose a name that a team has in another event.
    :shared_input("POST /_calls/teams/enter", "name"),
    :shared_input("POST /_calls/teams/update", "name"),
  ])
}

// The test above lets a `:shared` route send anything. This one plays a scene twice, changing only
// a secret, and fails if any route then sends an outsider something different.
test "only staff can tell what a member's email address is" with scenarios {
  set_time_limit(5m)
  two_worlds.run(play, worlds => {
    (admin, (bo, _)) = (signed_in("admin"), invited("bo"))
    _ = worlds.secretly_either(
      owner: admin,
      outsiders: [bo, anonymous()],
      () => admin.post_call(Server.people.invite("Ann", "ann@example.com", :hiker)),
      () => admin.post_call(Server.people.invite("Ann", "amy@example.com", :hiker)),
    )

    // two_worlds can't make up a sheet.
    _ = bo.post_call(Server.sheets.hand_in("none", sheet_of("bracken")))
  })
}

test "before the close, no team or marshal can tell what a word is" with scenarios {
  set_time_limit(5m)
  two_worlds.run(play, worlds => {
    (olga, event) = (signed_in("admin"), underway())
    (ann, (mia, _)) = (walked(event, "ann", "Goats", 2h), invited("mia", :marshal))
    ann.send(Server.sheets.hand_in(event, sheet_of("bracken - - - flint")))
    bo = walked(event, "bo", "Hares", 2h)
    _ = worlds.secretly_either(
      owner: olga,
      outsiders: [ann, bo, copy mia, anonymous()],
      () => olga.post_call(rewording_sty_head(event, "shale")),
      () => olga.post_call(rewording_sty_head(event, "granite")),
    )

    time_another_team(event, mia)
  })
}

// The Goats typed "slate", which is right in both worlds.
test "before the close, no team or marshal can tell that there's a second word, or which it matched"
    with scenarios {
  set_time_limit(5m)
  two_worlds.run(play, worlds => {
    (olga, event) = (signed_in("admin"), underway())
    (goats, (mia, _)) = (finished(event, "Goats", 2h, "- - - - slate"), invited("mia", :marshal))
    hares = walked(event, "bo", "Hares", 2h)
    unchanged = editing(event, 5, _ => {})
    with_second = editing(event, 5, it => {
      it.word = "shale"
      it.second_word = "slate"
    })

    _ = worlds.secretly_either(
      owner: olga,
      outsiders: [goats, hares, copy mia, anonymous()],
      () => olga.post_call(unchanged),
      () => olga.post_call(with_second),
    )

    time_another_team(event, mia)
  })
}

test "before the close, no rival or marshal can tell what's on a sheet" with scenarios {
  set_time_limit(5m)
  two_worlds.run(play, worlds => {
    event = underway()
    (ann, bo) = (walked(event, "ann", "Goats", 2h), walked(event, "bo", "Hares", 2h))
    (mia, _) = invited("mia", :marshal)
    bo.send(Server.sheets.hand_in(event, sheet_of("bracken")))
    _ = worlds.secretly_either(
      owner: ann,
      outsiders: [bo, copy mia, anonymous()],
      () => ann.post_call(Server.sheets.hand_in(event, sheet_of("bracken dipper raven"))),
      () => ann.post_call(Server.sheets.hand_in(event, sheet_of("fern"))),
    )

    time_another_team(event, mia)
  })
}

// An organizer's role opens every route to them, so only their team keeps these secrets from them.
// Bo's sheet is in, and Di's isn't yet.
test "a captain who is made an organizer can't tell what a word or a rival's sheet is"
    with scenarios {
  set_time_limit(5m)
  is_word_secret = each(true, false)
  two_worlds.run(play, worlds => {
    (olga, event) = (signed_in("admin"), underway())
    ann = walked(event, "ann", "Goats", 2h)
    (bo, di) = (walked(event, "bo", "Hares", 2h), walked(event, "di", "Voles", 2h))
    bo.send(Server.sheets.hand_in(event, sheet_of("bracken - - - flint")))
    for name in ["bo", "di"] {
      olga.send(Server.people.set_role(id_of(olga, name), :organizer))
    }

    expect bo.send(Server.account.me()).role is :organizer

    _ = if is_word_secret {
      worlds.secretly_either(
        owner: olga,
        outsiders: [copy bo, di],
        () => olga.post_call(rewording_sty_head(event, "shale")),
        () => olga.post_call(rewording_sty_head(event, "granite")),
      )
    } else {
      worlds.secretly_either(
        owner: ann,
        outsiders: [copy bo, di],
        () => ann.post_call(Server.sheets.hand_in(event, sheet_of("bracken dipper raven"))),
        () => ann.post_call(Server.sheets.hand_in(event, sheet_of("fern"))),
      )
    }

    // If these weren't refused, they'd confirm a guess at the word, or show a rival's score.
    _ = bo.post_call(rewording_sty_head(event, "shale"))
    _ = bo.post_call(Server.results.of_team(event, id_of(olga, "ann")))

    // two_worlds can't make up the calls that accept and withdraw an invitation.
    _ = invited("ed")
    inviting = Server.people.invite("Flo", "flo@example.com", :hiker)
    expect bo.send(inviting) fails e and e.kind is :forbidden
    olga.send(inviting)
    withdrawing = Server.people.withdraw(id_of(bo, "flo"))
    expect bo.send(withdrawing) fails e and e.kind is :forbidden
    olga.send(withdrawing)
  })
}

test "before the close, no rival or marshal can tell that there's a ruling on a team"
    with scenarios {
  set_time_limit(5m)
  two_worlds.run(play, worlds => {
    (event, (otto, _), (mia, _)) =
      (underway(), invited("otto", :organizer), invited("mia", :marshal))
    _ = finished(event, "Goats", 2h, "- - - - slat")
    (hares, goats_id) = (finished(event, "Hares", 2h, "bracken"), id_of_team(event, "Goats"))
    voles = entered(event, "di", "Voles")
    on_goats = [
      allowing(event, "Goats", 5),
      crediting(event, "Goats", 20),
      disqualifying(event, "Goats"),
    ]

    // A new id shows how many changes have been saved, so the second world saves as many.
    _ = worlds.secretly_either(
      owner: otto,
      outsiders: [copy hares, copy voles, copy mia, anonymous()],
      () => on_goats.map(call => otto.post_call(call))[2],
      () => on_goats.map(_ => otto.post_call(rewording_sty_head(event, "slate")))[2],
    )

    // The numbers that these get would tell how many came before.
    otto.send(Server.rulings.void(event, 2, "Stolen"))
    otto.send(crediting(event, "Hares", 5))

    // If these weren't refused first, they'd say whether there's such a ruling.
    for outsider in [hares, copy mia] {
      _ = outsider.post_call(Server.rulings.revoke(event, goats_id, 1, "Why"))
      _ = outsider.post_call(Server.results.of_team(event, goats_id))
    }

    // A ruling on one team doesn't hold another to its entry.
    entry = Entry { name: "Voles" }
    _ = voles.send(Server.teams.update(event, Edit.of(entry, entry)))
    voles.send(Server.teams.withdraw(event, Seen.of(entry)))

    time_another_team(event, mia)
  })
}

test "before the close, no team or marshal can tell what a reason is" with scenarios {
  set_time_limit(5m)
  two_worlds.run(play, worlds => {
    (olga, event) = (signed_in("admin"), underway())
    (goats, (mia, _)) = (finished(event, "Goats", 2h, "- - - - slat"), invited("mia", :marshal))
    _ = worlds.secretly_either(
      owner: olga,
      outsiders: [goats, copy mia, anonymous()],
      () => rule_each_way(event, "The sign said slate"),
      () => rule_each_way(event, "The sign said shale"),
    )

    time_another_team(event, mia)
  })
}

fn rule_each_way(event: Str, reason: Reason) -> Reply {
  rule(allowing(event, "Goats", 5, reason))
  for number in [1, 2] { rule(Server.rulings.void(event, number, reason)) }
  signed_in("admin").post_call(revoking(event, 2, reason))
}

// two_worlds can't make up these calls, since each needs what the marshal saw.
fn time_another_team(event: Str, marshal: TestClient) {
  _ = entered(event, "cy", "Stoats")
  _ = marshal.send(Server.desk.send_off(event, timing_of(event, "Stoats")))
  _ = marshal.send(Server.desk.check_in(event, timing_of(event, "Stoats")))
  marshal.send(Server.desk.give_more_time(event, timing_of(event, "Stoats")))
}

// List what a lower role may use after `except`, so that a route that's added later is refused too.
const only_for_organizers = """
  /_calls/people/* except /_calls/people/list /_calls/people/invite /_calls/people/withdraw
  /_calls/people/set_disabled
  """

const setting_up: List<Text> = [
  "/_calls/events/create",
  "/_calls/events/update",
  "/_calls/events/delete",
  "/_calls/phases/advance",
  "/_calls/courses/add_valley",
  "/_calls/courses/update_valley",
  "/_calls/courses/remove_valley",
  "/_calls/courses/add_checkpoint",
  "/_calls/courses/update_checkpoint",
  "/_calls/courses/remove_checkpoint",
  "/_calls/rulings/void",
  "/_calls/rulings/allow",
  "/_calls/rulings/credit",
  "/_calls/rulings/disqualify",
  "/_calls/rulings/revoke",
]

// This is called for each of two users, on one server. If the test can't make an export work, it
// prints a line to add here, and a release waits for that.
fn set_up_users(name: Str) -> Customer {
  (user, signed_out, admin) = (joined(name), joined("old-{name}"), signed_in("admin"))
  expect signed_out.post("/_calls/sign_out", "").status() == 204
  ((clerk, _), (leaver, leaver_id)) =
    (invited("clerk-{name}", :marshal), invited("left-{name}", :marshal))
  (walked_in, waiting) = (underway(), underway())
  user.send(Server.teams.enter(walked_in, Entry { name }))
  user.send(Server.teams.enter(waiting, Entry { name }))
  _ = user.send(Server.teams.update(waiting, Edit.of(Entry { name }, Entry { name })))
  leaves(walked_in, name)
  returns(walked_in, name)
  admin.send(Server.desk.give_more_time(walked_in, timing_of(walked_in, name)))
  user.send(Server.sheets.hand_in(walked_in, sheet_of("bracken {name}")))

  // `set_times` would sign in once more. An account keeps only so many sessions, so that would end
  // the first user's `admin`, and the test would skip the routes that need it.
  _ = admin.send(correction(walked_in, timing_of(walked_in, name), Clock.now() - 2h, Clock.now()))
  _ = underway()  // This one is left for the test to enter a team in.
  change_a_draft(admin, name)
  admin.send(Server.rulings.allow(walked_in, id_of(admin, name), 2, "For {name}"))
  admin.send(Server.rulings.revoke(walked_in, id_of(admin, name), 1, "Not for {name}"))
  admin.send(Server.people.invite("guest-{name}", "guest-{name}@example.com", :hiker))
  admin.send(Server.people.withdraw(id_of(admin, "guest-{name}")))

  Customer {
    people: [user],
    staff: [copy admin, copy clerk],  // They may see every user's data.

    // None of these events has closed, so a team's breakdown isn't for others yet.
    staff_only: setting_up + ["/_calls/people/*", "/_calls/desk/*", "/_calls/results/of_team"],
    refused: [
      (signed_out, "/_calls/account/me"),
      (copy clerk, only_for_organizers),
      (clerk, setting_up.join(" ")),
    ],
    leavers: [(leaver, admin.new_call(Server.people.set_disabled(leaver_id, true)))],
  }
}

// The test can't make up these calls, since they only work before an event starts.
fn change_a_draft(organizer: TestClient, name: Str) {
  event = drafted()
  course = organizer.send(Server.courses.show(event)).course
  valley = course.valleys[0]
  renaming = Edit.of(ValleyForm { name: valley.name, bonus: valley.bonus }, ValleyForm { name })
  _ = organizer.send(Server.courses.update_valley(event, valley.id, renaming))
  organizer.send(Server.courses.remove_checkpoint(event, Seen.of(course.checkpoints[0])))
}
