// Each team has a number, which is shown wherever the team is named.
import calls { Seen }
import tasks
import test_tabs { css }
import server/scenarios { TestClient, kill, start, wait }
import ../share/announcement { Name }
import ../share/entrant { Entry }
import ./account { joined, signed_in }
import ./desk
import ./fixtures { entered, timing_of, underway }
import ./main { play }
import ./teams

with scenarios

const look_alike = "R\u{435}d Kites"  // Its е is Cyrillic.

fn number_of(captain: TestClient, event: Str) -> Size? {
  captain.send(Server.teams.mine(event)).team?.number
}

test "a marshal can tell apart two teams whose names look the same" with test_tabs {
  play(() => {
    event = underway()
    _ = (entered(event, "ann", "Red Kites"), entered(event, "bo", look_alike))
    desk = signed_in("admin").open_tab("/events/{event}/desk")
    as_read = desk.texts(css("tbody tr")).map(row => row.replace("\u{435}", "e"))
    expect as_read.size == 2 and as_read[0] != as_read[1]
  })
}

test "each event numbers its teams from 1, and never uses a withdrawn team's number again" {
  play(() => {
    (event, other_event) = (underway(), underway())
    captains = ["ann", "bo", "cy"].map(name => entered(event, name, name))
    expect captains.filter_map(it => number_of(it, event)) == [1, 2, 3]

    (cy, entry, seen) = (captains[2], Entry { name: "cy" }, timing_of(event, "cy"))
    cy.send(Server.teams.withdraw(event, Seen.of(entry)))
    kill()
    start([])
    for id in [event, other_event] { cy.send(Server.teams.enter(id, entry)) }
    expect captains.filter_map(it => number_of(it, event)) == [1, 2, 4]
    expect number_of(cy, other_event) == 1

    // A marshal who is still looking at team 3 doesn't send off team 4.
    expect signed_in("admin").send(Server.desk.send_off(event, seen)) fails e
      and e.code == "changed_elsewhere"
  })
}

test "four teams that enter at once get the numbers 1 to 4" {
  play(() => {
    event = underway()
    requests = ["ann", "bo", "cy", "di"].map(name => {
      joined(name).new_call(Server.teams.enter(event, Entry { name: Name.of(name) else never }))
    })

    _ = simulate(only: [], () => tasks.map_index(4, i => requests[i].send()))
    expect signed_in("admin").send(Server.desk.list(event)).map(it => it.timing.number)
      == [1, 2, 3, 4]
  })
}

test "the desk starts in the order of the numbers, and finds a team by its number" with test_tabs {
  play(() => {
    event = underway()
    names: List<Name> = [
      "Voles", "Stoats", "Rooks", "Owls", "Kites", "Hares", "Goats", "Foxes", "Elks", "Deer",
    ]
    captains = names.map(name => joined(name.lower_ascii()))
    for i, captain in captains.reversed() {
      captain.send(Server.teams.enter(event, Entry { name: names[i] }))
    }

    desk = signed_in("admin").open_tab("/events/{event}/desk")
    expect desk.texts(css(".team-number")).join(" ") == "#1 #2 #3 #4 #5 #6 #7 #8 #9 #10"
    expect desk.texts(css(".team-name bdi")).join(" ") == names.join(" ")
    desk.type("Search", "10")
    wait(1s)
    expect desk.texts(css(".team-name")) == ["#10 Deer"]
  })
}
