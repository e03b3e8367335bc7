// Each team has a number, which is shown wherever the team is named.
import calls { Seen }
import tasks
import test_tabs { BrowserTab, css }
import server/scenarios { TestClient, kill, start, wait }
import ../share/announcement { Name }
import ../share/entrant { Entry, Label }
import ./account { joined, signed_in }
import ./desk
import ./fixtures {
  disqualifying, entered, move_on, revoking, rule, sheet_of, timing_of, underway, walked,
}
import ./main { play }
import ./sheets
import ./teams

with scenarios

const look_alike = "R\u{435}d Kites"  // Its е is Cyrillic.

fn number_of(captain: TestClient, event: Str) -> Size? {
  captain.send(Server.teams.mine(event)).team?.number
}

test "a marshal can tell apart two teams whose names look the same" with test_tabs {
  play(() => {
    event = underway()
    _ = (entered(event, "ann", "Red Kites"), entered(event, "bo", look_alike))
    desk = signed_in("admin").open_tab("/events/{event}/desk")
    as_read = desk.texts(css("tbody tr")).map(row => row.replace("\u{435}", "e"))
    expect as_read.size == 2 and as_read[0] != as_read[1]
  })
}

test "each event numbers its teams from 1, and never uses a withdrawn team's number again" {
  play(() => {
    (event, other_event) = (underway(), underway())
    captains = ["ann", "bo", "cy"].map(name => entered(event, name, name))
    expect captains.filter_map(it => number_of(it, event)) == [1, 2, 3]

    (cy, entry, seen) = (captains[2], Entry { name: "cy" }, timing_of(event, "cy"))
    cy.send(Server.teams.withdraw(event, Seen.of(entry)))
    kill()
    start([])
    for id in [event, other_event] { cy.send(Server.teams.enter(id, entry)) }
    expect captains.filter_map(it => number_of(it, event)) == [1, 2, 4]
    expect number_of(cy, other_event) == 1

    // A marshal who is still looking at team 3 doesn't send off team 4.
    expect signed_in("admin").send(Server.desk.send_off(event, seen)) fails e
      and e.code == "changed_elsewhere"
  })
}

test "four teams that enter at once get the numbers 1 to 4" {
  play(() => {
    event = underway()
    requests = ["ann", "bo", "cy", "di"].map(name => {
      joined(name).new_call(Server.teams.enter(event, Entry { name: Name.of(name) else never }))
    })

    _ = simulate(only: [], () => tasks.map_index(4, i => requests[i].send()))
    expect signed_in("admin").send(Server.desk.list(event)).map(it => it.timing.number)
      == [1, 2, 3, 4]
  })
}

test "the desk starts in the order of the numbers, and finds a team by its number" with test_tabs {
  play(() => {
    event = underway()
    names: List<Name> = [
      "Voles", "Stoats", "Rooks", "Owls", "Kites", "Hares", "Goats", "Foxes", "Elks", "Deer",
    ]
    captains = names.map(name => joined(name.lower_ascii()))
    for i, captain in captains.reversed() {
      captain.send(Server.teams.enter(event, Entry { name: names[i] }))
    }

    desk = signed_in("admin").open_tab("/events/{event}/desk")
    expect desk.texts(css(".team-number")) == List.filled_by(10, i => "Team {i + 1}")
    expect desk.texts(css(".team-name bdi")).join(" ") == names.join(" ")
    desk.type("Search", "10")
    wait(1s)
    expect desk.texts(css(".team-name")) == ["Team 10 Deer"]
  })
}

// Each name is drawn clear of its number, and after it.
fn expect_named(tab: BrowserTab, expected: List<Text>) {
  expect tab.texts(css(".team-name")) == expected
  names = tab.bounding_boxes(css(".team-name bdi"))
  for i, number in tab.bounding_boxes(css(".team-number")) {
    expect number.x + number.width <= names[i].x and names.all(name => not name.overlaps(number))
  }
}

test "each screen that names a team shows its number, which no name can disturb" with test_tabs {
  set_time_limit(3m)

  // The second name ends any isolation that it's put in, and then reverses all that follows.
  copied: Name = each(look_alike, "\u{2069}\u{202e}setiK deR")
  play(() => {
    event = underway()
    (ann, bo) = (walked(event, "ann", "Red Kites", 2h), walked(event, "bo", copied, 1h))
    cy = entered(event, "cy", "\u{202e}2# \u{5d0}")
    (first, second, third) = ("Team 1 Red Kites", "Team 2 {copied}", "Team 3 \u{202e}2# \u{5d0}")
    for (captain, named) in [(ann, first), (bo, second)] {
      captain.send(Server.sheets.hand_in(event, sheet_of("bracken")))
      tab = captain.open_tab("/")
      expect_named(tab, [named])
      tab.visit("/events/{event}/team")
      expect_named(tab, [named])
    }

    own = cy.open_tab("/events/{event}/team")
    own.click("Withdraw")
    expect own.is_visible("Withdraw Team 3 (2# \u{5d0})?")

    office = signed_in("admin").open_tab("/events/{event}/desk")
    expect_named(office, [first, second, third])
    office.click("Correct the times of Team 1 (Red Kites)")
    expect office.is_visible("The times of Team 1 (Red Kites)")

    rule(disqualifying(event, copied))
    office.visit("/events/{event}/results")
    expect_named(office, [first, third, second])
    office.click("Rulings")
    expect_named(office, [second])
    rule(revoking(event, 1))

    // These are the podium, the standings, and the teams with no sheet.
    move_on(event)
    office.visit("/events/{event}/results")
    expect_named(office, [second, first, second, first, third])
    office.click("2. {first}")
    expect_named(office, [first])
  })
}

test "in a sentence, a team's number comes first, and its name has no mark that reverses text" {
  mark =
    each("\u{202a}\u{202b}\u{202c}\u{202d}\u{202e}\u{2066}\u{2067}\u{2068}\u{2069}".chars.list())
  name = Name.of("{mark}3 Kites{mark}") else never
  expect Label { number: 12, name }.text() == "Team 12 (3 Kites)"
}
