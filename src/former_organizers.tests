// Someone who could have read an event's words as an organizer can't compete in it.
import calls { Edit, Seen }
import tasks
import test_tabs { css }
import server/scenarios { TestClient, checkpoint, kill, move_clock, start, wait }
import ../share/announcement { Name }
import ../share/entrant { Entry }
import ./account { mailed_code, signed_in }
import ./courses
import ./events
import ./fixtures { drafted, entered, leaves, move_on, returns, sheet_of, underway }
import ./main { play }
import ./people { id_of, invited }
import ./roles { Role }
import ./sheets
import ./teams

with scenarios

fn make(name: Str, role: Role) {
  olga = signed_in("admin")
  olga.send(Server.people.set_role(id_of(olga, name), role))
}

// Tries to enter a team. Any refusal but the one for a former organizer fails the test.
fn gets_in(hiker: TestClient, event: Str, name: Name) -> Bool {
  hiker.send(Server.teams.enter(event, Entry { name })) catch refusal {
    expect refusal.kind is :forbidden and refusal.message.contains("been an organizer")
    return false
  }

  true
}

test "an organizer who has read the words can't enter once they're a hiker" {
  play(() => {
    (event, (ann, ann_id)) = (underway(), invited("ann", :organizer))
    expect ann.send(Server.courses.show(event)).words.size == 8
    signed_in("admin").send(Server.people.set_role(ann_id, :hiker))
    expect ann.send(Server.teams.enter(event, Entry { name: "Goats" })) fails e
      and e.message.contains("been an organizer")
  })
}

test "an entry that's still on its way when its sender is made an organizer is refused" {
  play(() => {
    (event, (ann, ann_id), olga) = (underway(), invited("ann"), signed_in("admin"))
    entering = Server.teams.enter(event, Entry { name: "Goats" })
    (reply, _) = tasks.all(
      () => ann.with_slow_body(5s).post_call(entering),
      () => {
        wait(1s)
        olga.send(Server.people.set_role(ann_id, :organizer))
        expect ann.send(Server.courses.show(event)).words.size == 8
      },
    )

    expect reply.status() == 403
  })
}

test "a former organizer may only enter later events, and a former marshal may enter any"
    with test_tabs {
  play(() => {
    ((ann, _), (mia, _)) = (invited("ann", :organizer), invited("mia", :marshal))
    earlier = drafted()
    for name in ["ann", "mia"] { make(name, :hiker) }
    later = underway()
    move_on(earlier)
    expect not gets_in(ann, earlier, "Goats")

    kill()
    start([])
    expect not gets_in(ann, earlier, "Goats") and gets_in(ann, later, "Goats")
    expect gets_in(mia, earlier, "Hares") and gets_in(mia, later, "Hares")
    tab = ann.open_tab("/events/{earlier}/team")
    expect tab.has_text(css(".empty"), "You've been an organizer since it was created")
    expect not tab.is_visible("Enter this event")
  })
}

test "whatever roles someone has had, only being an organizer since its creation keeps them out" {
  set_time_limit(2m)
  (before, at_creation, after) = (each(Role.hiker, :organizer), each(Role.all), each(Role.all))
  play(() => {
    (ann, _) = invited("ann", before)
    make("ann", at_creation)
    event = underway()
    move_clock(-2h)  // The order of things counts, and not what the clock said.
    for role in [after, :hiker] { make("ann", role) }
    expect gets_in(ann, event, "Goats")
      == (at_creation is not :organizer and after is not :organizer)
  })
}

test "inviting an organizer again as a hiker doesn't let them in" {
  play(() => {
    (olga, event, since) = (signed_in("admin"), underway(), checkpoint())
    olga.send(Server.people.invite("ann", "ann@example.com", :organizer))
    _ = mailed_code("ann", since)
    expect not gets_in(invited("ann").0, event, "Goats")
  })
}

test "a captain who was an organizer for a while keeps their team, but can't enter again" {
  play(() => {
    event = underway()
    (ann, bo) = (entered(event, "ann", "Goats"), entered(event, "bo", "Hares"))
    for name in ["ann", "bo"] {
      for role in [Role.organizer, :hiker] { make(name, role) }
    }

    _ = ann.send(
      Server.teams.update(event, Edit.of(Entry { name: "Goats" }, Entry { name: "Kids" }))
    )
    leaves(event, "Kids")
    returns(event, "Kids")
    expect ann.send(Server.sheets.hand_in(event, sheet_of("bracken"))) succeeds

    bo.send(Server.teams.withdraw(event, Seen.of(Entry { name: "Hares" })))
    expect not gets_in(bo, event, "Hares")
  })
}

test "a deleted draft leaves no former organizer behind" {
  play(() => {
    (olga, event, _) = (signed_in("admin"), drafted(), invited("ann", :organizer))
    make("ann", :hiker)
    expect scenarios.stored_rows("former_organizers").size == 1
    olga.send(Server.events.delete(Seen.of(olga.send(Server.events.overview(event)).listing)))
    expect scenarios.stored_rows("former_organizers").is_empty()
  })
}
