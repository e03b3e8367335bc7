import test_tabs { css }
import server/scenarios
import ./account { joined, signed_in }
import ./fixtures { three_valleys }
import ./main { play }

with scenarios

test "an organizer creates an event, and is told of a mistake" with test_tabs {
  play(() => {
    tab = signed_in("admin").open_tab("/")
    tab.click("New event")
    tab.type("Name", "Spring Round")
    tab.type("Day", "2027-04-10")
    tab.type("Time limit, in minutes", "0")
    tab.click("Create event")
    expect tab.is_visible("Enter from 1 to 2,880 minutes.")
    tab.type("Time limit, in minutes", "150")
    tab.click("Create event")
    tab.visit("/")
    expect tab.texts(css(".event-card h3")) == ["Spring Round"]
    expect tab.has_text(css(".event-card"), "2 h 30 min")
  })
}

test "a hiker can't create an event, or see a draft" {
  play(() => {
    ann = joined("ann")
    _ = signed_in("admin").send(Server.events.create(three_valleys()))
    expect ann.send(Server.events.list()).is_empty()
    expect ann.send(Server.events.create(three_valleys())) fails e and e.kind is :forbidden
  })
}

test "an organizer edits a draft, and then deletes it" with test_tabs {
  play(() => {
    olga = signed_in("admin")
    tab = olga.open_tab("/events/{olga.send(Server.events.create(three_valleys()))}")
    tab.click("Edit details")
    tab.type("Points lost per late minute", "5")
    tab.click("Save")
    expect tab.texts(css(".facts li"))
      == ["Monday, March 1, 2027", "3 h limit", "5 points off per late minute"]

    tab.click("Delete draft")
    tab.click("Delete it")
    expect tab.address() == "/" and tab.count(css(".event-card")) == 0
  })
}
