import test_tabs { css }
import server/scenarios { TestClient, anonymous, checkpoint, wait }
import ./account { mailed_code, signed_in }
import ./fixtures { move_on, sheet_of, underway, walked }
import ./main { play }
import ./people
import ./reset
import ./roles { Role }
import ./sheets

// Returns someone whom the admin has invited, and their account's id.
pub fn invited(name: Str, role: Role = :hiker) -> (TestClient, Text) {
  (admin, since) = (signed_in("admin"), checkpoint())
  admin.send(Server.people.invite(name, "{name}@example.com", role))
  anonymous().send(Server.reset.set_password(mailed_code(name, since), "a-password"))
  (signed_in(name), id_of(admin, name))
}

pub fn id_of(staff: TestClient, name: Str) -> Text {
  everyone = staff.send(Server.people.list())
  copy (everyone.first_where(it => it.email == "{name}@example.com") else panic("not listed")).id
}

test "an organizer invites a marshal, demotes them, and disables them" with scenarios, test_tabs {
  play(() => {
    (office, since) = (signed_in("admin").open_tab("/account"), checkpoint())
    office.click("People")
    office.click("Invite someone")
    office.type("Their name", "ann")
    office.type("Their email", "ann@example.com")
    office.type("Their role", "marshal")
    office.click("Invite")
    expect office.is_visible("The invitation is on its way.")
    expect office.texts(css("td .badge, td .status")) == ["Marshal", "Invited", "Organizer"]
    anonymous().send(Server.reset.set_password(mailed_code("ann", since), "a-password"))

    ann = signed_in("ann")
    expect ann.send(Server.people.list()).size == 2
    office.click("Change ann@example.com")
    office.click("Make hiker")
    expect ann.send(Server.people.list()) fails e and e.kind is :forbidden
    office.click("Change ann@example.com")
    office.click("Disable")
    expect ann.send(Server.people.list()) fails e and e.kind is :signed_out
    expect office.texts(css("td .badge, td .status")) == ["Hiker", "Disabled", "Organizer"]
  })
}

test "an organizer finds a hiker by their address, and is asked before promoting them"
    with scenarios, test_tabs {
  play(() => {
    ((ann, _), _) = (invited("ann"), invited("bo"))
    office = signed_in("admin").open_tab("/people")
    office.type("Search", "ann@")
    wait(1s)
    expect office.texts(css("td b")) == ["ann"]
    for (answer, role) in [("Cancel", Role.hiker), ("Do it", :organizer)] {
      office.click("Change ann@example.com")
      office.click("Make organizer")
      office.click(answer)
      expect ann.send(Server.account.me()).role == role
    }
  })
}

test "a withdrawn invitation's link stops working, and an accepted one can't be withdrawn"
    with scenarios, test_tabs {
  play(() => {
    (admin, (_, bo_id)) = (signed_in("admin"), invited("bo"))
    since = checkpoint()
    admin.send(Server.people.invite("ann", "ann@example.com", :marshal))
    accepting = Server.reset.set_password(mailed_code("ann", since), "a-password")
    office = admin.open_tab("/people")
    office.click("Change ann@example.com")
    office.click("Withdraw invitation")
    expect anonymous().send(accepting) fails e and e.code == "bad-link"
    expect admin.send(Server.people.withdraw(bo_id)) fails e and e.code == "in_use"
    office.reload()
    expect office.texts(css("td b")) == ["bo", "Organizer"]
  })
}

test "a marshal can't give a role, or change their equals or an organizer" with scenarios {
  play(() => {
    ((ann, _), _) = (invited("ann", :marshal), invited("bo", :marshal))
    inviting = Server.people.invite("cy", "cy@example.com", :marshal)
    expect ann.send(inviting) fails e and e.kind is :forbidden
    for person in ann.send(Server.people.list()) {
      expect ann.send(Server.people.set_disabled(person.id, true)) fails e and e.kind is :forbidden
    }
  })
}

test "an organizer can disable another, even the first, but not themselves" with scenarios {
  play(() => {
    ((ann, ann_id), first) = (invited("ann", :organizer), signed_in("admin"))
    ann.send(Server.people.set_disabled(id_of(ann, "admin"), true))
    expect first.send(Server.people.list()) fails e and e.kind is :signed_out
    expect ann.send(Server.people.set_disabled(ann_id, true)) fails e and e.kind is :forbidden
  })
}

test "a captain who is made a marshal can't lock a rival out before their sheet is in"
    with scenarios {
  play(() => {
    (olga, event) = (signed_in("admin"), underway())
    (ann, bo) = (walked(event, "ann", "Goats", 2h), walked(event, "bo", "Hares", 2h))
    olga.send(Server.people.set_role(id_of(olga, "ann"), each(:marshal, :organizer)))
    disabling = Server.people.set_disabled(id_of(olga, "bo"), true)
    expect ann.send(disabling) fails e and e.kind is :forbidden
    expect bo.send(Server.sheets.hand_in(event, sheet_of("bracken"))) succeeds

    move_on(event)
    expect ann.send(disabling) succeeds
  })
}

test "a captain who is made an organizer can't get at the words or the desk by another account"
    with scenarios {
  play(() => {
    (olga, event, role) = (signed_in("admin"), underway(), each(Role.marshal, :organizer))
    (ann, (_, spare_id)) = (walked(event, "ann", "Goats", 2h), invited("ann2"))
    olga.send(Server.people.set_role(id_of(olga, "ann"), :organizer))
    expect ann.send(Server.people.invite("Ann", "ann3@example.com", role)) fails e
      and e.kind is :forbidden
    expect ann.send(Server.people.set_role(spare_id, role)) fails e and e.kind is :forbidden

    // If she could do this, nobody would be left to close the event.
    expect ann.send(Server.people.set_role(id_of(olga, "admin"), :hiker)) fails e
      and e.kind is :forbidden
  })
}
