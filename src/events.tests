import test_tabs { css }
import time
import server/scenarios
import ./account { joined, signed_in }
import ./courses { CheckpointForm, ValleyForm }
import ./fixtures { move_on, three_valleys }
import ./main { play }

with scenarios

test "an organizer creates an event, and is told of a mistake" with test_tabs {
  play(() => {
    tab = signed_in("admin").open_tab("/")
    tab.click("New event")
    tab.type("Name", "Spring Round")
    tab.type("Day", "2027-04-10")
    tab.type("Time limit, in minutes", "0")
    tab.click("Create event")
    expect tab.is_visible("Enter from 1 to 2,880 minutes.")
    tab.type("Time limit, in minutes", "150")
    tab.click("Create event")
    tab.visit("/")
    expect tab.texts(css(".event-card h3")) == ["Spring Round"]
    expect tab.has_text(css(".event-card"), "2 h 30 min")
  })
}

test "a hiker can't create an event, or see a draft" {
  play(() => {
    ann = joined("ann")
    _ = signed_in("admin").send(Server.events.create(three_valleys()))
    expect ann.send(Server.events.list()).is_empty()
    expect ann.send(Server.events.create(three_valleys())) fails e and e.kind is :forbidden
  })
}

test "an organizer edits a draft, and then deletes it" with test_tabs {
  play(() => {
    olga = signed_in("admin")
    tab = olga.open_tab("/events/{olga.send(Server.events.create(three_valleys()))}")
    tab.click("Edit details")
    tab.type("Points lost per late minute", "5")
    expect tab.value("Minutes for handing in") == "15"
    for minutes in ["0", "241"] {
      tab.type("Minutes for handing in", minutes)
      tab.click("Save")
      expect tab.is_visible("Enter from 1 to 240 minutes.")
    }

    tab.type("Minutes for handing in", "240")
    tab.click("Save")
    expect tab.texts(css(".facts li"))
      == ["Monday, March 1, 2027", "3 h limit", "5 points off per late minute", "4 h to hand in"]

    tab.click("Delete draft")
    tab.click("Delete it")
    expect tab.address() == "/" and tab.count(css(".event-card")) == 0
  })
}

// Sets up an event in 2027 with one checkpoint, and moves it on by that many phases.
fn announce(name: Str, month_and_day: Str, steps: Int) {
  olga = signed_in("admin")
  day = time.Date.parse("2027-{month_and_day}") else panic("that isn't a date")
  event = olga.send(Server.events.create(Details { name, day }))
  valley = olga.send(Server.courses.add_valley(event, ValleyForm { name: "Eskdale" }))
  stile = CheckpointForm { name: "Stile", word: "yew" }
  olga.send(Server.courses.add_checkpoint(event, valley, stile))
  for _ in 0..steps { move_on(event) }
}

test "events are listed as underway, then soonest first, then the latest that closed"
    with test_tabs {
  play(() => {
    announce("Thaw", "03-02", 3)
    announce("Solstice", "06-21", 1)
    announce("Lambing", "04-30", 1)
    announce("Harvest", "09-05", 0)
    announce("Equinox", "03-20", 2)
    announce("Daffodil", "03-09", 3)
    tab = joined("ann").open_tab("/")
    expect tab.texts(css("main h2, main h3")).join(", ")
      == "On the hill now, Equinox, Coming up, Lambing, Solstice, Past events, Daffodil, Thaw"
    expect tab.texts(css(".day > *"))[..6] == ["Mar", "20", "2027", "Apr", "30", "2027"]
  })
}
