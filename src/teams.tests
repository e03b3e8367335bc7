import tasks
import test_tabs { css }
import server/scenarios { wait }
import ../share/announcement { Name }
import ./account { joined, signed_in }
import ./courses
import ./fixtures { entered, leaves, move_on, returns, set_times, underway }
import ./main { play }
import ./people { invited }
import ./events

with scenarios

test "a hiker enters a team under a free name, renames it and withdraws it" with test_tabs {
  play(() => {
    _ = entered(underway(), "bo", "Bog Trotters")
    tab = joined("ann").open_tab("/")
    tab.click("Three Valleys Round")
    tab.click("Enter a team")
    tab.type("Team name", "bog trotters ")
    tab.click("Enter this event")
    expect tab.is_visible("Another team has that name.")
    tab.type("Team name", "Scree Queens")
    tab.click("Enter this event")

    tab.click("Edit team")
    tab.type("Team name", "Scree Kings")
    tab.click("Save")
    tab.click("Events")
    expect tab.has_text(css(".event-card"), "Scree Kings")
    tab.back()
    tab.click("Withdraw")
    tab.click("Withdraw us")
    expect tab.is_visible("Enter this event")
  })
}

test "a team can't take a name that a marshal couldn't tell from another's, or couldn't see" {
  play(() => {
    event = underway()
    (_, bo) = (entered(event, "ann", "Ann's Goats"), entered(event, "bo", "Hares"))
    cy = joined("cy")
    for (name, message) in [
      ("Ann's  Goats", "Another team has that name."),
      ("Ann’s Goats", "Another team has that name."),
      ("Ann's Goats\u{200b}", "Another team has that name."),
      ("\u{200e}", "Enter a name that can be read."),
    ] {
      entry = Entry { name: Name.of(name) else never }
      renaming = Server.teams.update(event, Edit.of(Entry { name: "Hares" }, entry))
      expect cy.send(Server.teams.enter(event, entry)) fails e and e.message == message
      expect bo.send(renaming) fails e and e.message == message
    }
  })
}

test "of four captains who want the same name at once, one gets it" {
  play(() => {
    event = underway()
    captains = ["ann", "bo", "cy", "di"].map(name => joined(name))
    entering = Server.teams.enter(event, Entry { name: "Goats" })
    simulate(only: [], () => {
      replies = tasks.map_index(captains.size, i => captains[i].post_call(entering))
      expect replies.count(reply => reply.status() == 200) == 1
    })
  })
}

test "nobody enters twice, as staff, after the day or after the close" {
  play(() => {
    event = underway()
    (ann, bo) = (entered(event, "ann", "Scree Queens"), joined("bo"))
    entering = Server.teams.enter(event, Entry { name: "Goats" })
    expect ann.send(entering) fails e and e.message == "You've already entered a team."
    for staff in [signed_in("admin"), invited("mia", :marshal).0] {
      expect staff.send(entering) fails e and e.kind is :forbidden
    }

    wait(27h)
    expect bo.send(entering) fails e and e.message.starts_with("This event's day has passed")
    move_on(event)
    expect bo.send(entering) fails e and e.message == "This event has closed."
    expect ann.send(Server.teams.withdraw(event, Seen.of(Entry { name: "Scree Queens" }))) fails e
      and e.message.starts_with("This event has closed")
  })
}

test "a captain who is made an organizer still can't see their event's words, or close it" {
  play(() => {
    event = underway()
    (ann, ann_id) = invited("ann")
    ann.send(Server.teams.enter(event, Entry { name: "Goats" }))
    signed_in("admin").send(Server.people.set_role(ann_id, :organizer))
    expect ann.send(Server.courses.show(event)).words.size == 0
    closing = Server.phases.advance(Seen.of(ann.send(Server.events.overview(event)).progress))
    expect ann.send(closing) fails e and e.kind is :forbidden
  })
}

test "a team's name and walkers can't change while it has a start recorded" {
  play(() => {
    event = underway()
    ann = entered(event, "ann", "Goats")
    kites = Entry { name: "Red Kites", members: "Ann and Al" }
    _ = ann.send(Server.teams.update(event, Edit.of(Entry { name: "Goats" }, kites)))
    edited = each(Entry { ..kites, name: "Hares" }, Entry { ..kites, members: "Ann" })
    editing = Server.teams.update(event, Edit.of(kites, edited))
    leaves(event, "Red Kites")
    expect ann.send(editing) fails e and e.message.starts_with("Your team has already left")
    returns(event, "Red Kites")
    expect ann.send(editing) fails e and e.message.starts_with("Your team has already left")

    set_times(event, "Red Kites", none, none)
    expect ann.send(editing) == edited
  })
}
