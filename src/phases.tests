import calls { Edit }
import test_tabs { css }
import server/scenarios { wait }
import ../share/announcement { Details, Terms }
import ./account { joined, signed_in }
import ./courses { CheckpointForm, ValleyForm }
import ./events
import ./fixtures { drafted, entered, move_on, three_valleys, underway }
import ./main { play }

with scenarios

test "an organizer opens, starts and closes an event, and only then do its words show"
    with test_tabs {
  play(() => {
    (event, ann) = (drafted(), joined("ann"))
    expect ann.open_tab("/events/{event}").is_visible("There's no such event.")
    office = signed_in("admin").open_tab("/events/{event}")
    for (button, answer, badge, word_count) in [
      ("Open entries", "Open them", "Taking entries", 0),
      ("Start the event", "Start it", "Underway", 0),
      ("Close the event", "Close it", "Closed", 8),
    ] {
      office.click(button)
      office.click(answer)
      tab = ann.open_tab("/events/{event}")
      expect tab.is_visible(badge) and tab.count(css(".word")) == word_count
      expect tab.texts(css(".worth"))[..3] == ["10 pts", "20 pts", "40 pts"]
      expect tab.texts(css(".place small"))[..2] == ["Under the arch", "By the lower pool"]
      expect not tab.is_visible("Edit details") and not tab.is_visible("Edit Sty Head")
    }
  })
}

test "if two organizers both press Start, the second doesn't close the event" {
  play(() => {
    (olga, event) = (signed_in("admin"), drafted())
    move_on(event)
    starting = Server.phases.advance(Seen.of(olga.send(Server.events.overview(event)).progress))
    olga.send(starting)
    expect olga.send(starting) fails e and e.code == "changed_elsewhere"
  })
}

test "a team that enters while the organizer is asked doesn't hold up the start" {
  play(() => {
    (olga, event) = (signed_in("admin"), drafted())
    move_on(event)
    starting = Server.phases.advance(Seen.of(olga.send(Server.events.overview(event)).progress))
    _ = entered(event, "ann", "Goats")
    expect olga.send(starting) succeeds
  })
}

test "an event can't start without checkpoints, or with an empty valley" {
  play(() => {
    olga = signed_in("admin")
    (bare, event) = (olga.send(Server.events.create(three_valleys())), drafted())
    _ = olga.send(Server.courses.add_valley(event, ValleyForm { name: "Eskdale" }))
    move_on(bare)
    move_on(event)
    expect move_on(bare) fails e and e.message == "Add some checkpoints before you start."
    expect move_on(event) fails e and e.message.starts_with("Eskdale has no checkpoints.")
  })
}

test "entries can be opened until the day is over in every time zone" {
  play(() => {
    (in_time, too_late) = (drafted(), drafted())
    wait(26h)
    move_on(in_time)
    wait(1h)
    expect move_on(too_late) fails e and e.message.starts_with("This event's day has passed")
  })
}

test "once an event is underway a word can be corrected, but its scoring can't change" {
  play(() => {
    (olga, event) = (signed_in("admin"), underway())
    saved = CheckpointForm {
      name: "Sty Head",
      clue: "Behind the rescue box",
      points: 35,
      word: "slate",
    }

    richer = Edit.of(saved, CheckpointForm { ..saved, points: 99 })
    shorter =
      Edit.of(three_valleys(), Details { ..three_valleys(), terms: Terms { time_limit: 5 } })
    var slower = three_valleys()
    slower.terms.hand_in_time = 240
    listing = olga.send(Server.events.overview(event)).listing
    expect olga.send(Server.courses.update_checkpoint(event, 5, richer)) fails e
      and e.message.contains("are fixed")
    for change in [shorter, Edit.of(three_valleys(), slower)] {
      expect olga.send(Server.events.update(event, change)) fails e
        and e.message.contains("are fixed")
    }

    expect olga.send(Server.events.delete(Seen.of(listing))) fails e
      and e.message == "Only a draft can be deleted."

    corrected = CheckpointForm { ..saved, word: "shale" }
    _ = olga.send(Server.courses.update_checkpoint(event, 5, Edit.of(saved, corrected)))
    move_on(event)
    expect olga.send(Server.courses.update_checkpoint(event, 5, Edit.of(corrected, saved))) fails e
      and e.message.starts_with("This event has closed")
  })
}
