import test_tabs { css }
import server/scenarios
import ./account { signed_in }
import ./events
import ./fixtures { drafted, move_on, rewording_sty_head, three_valleys }
import ./main { play }
import ./old_rows { Unchecked, start_on_old_rows }
import ./people { invited }
import ./phases

with scenarios

test "a removed checkpoint takes its word with it, and its number isn't used again" {
  play(() => {
    (olga, event) = (signed_in("admin"), drafted())
    last = copy olga.send(Server.courses.show(event)).course.checkpoints[7]
    olga.send(Server.courses.remove_checkpoint(event, Seen.of(last)))
    expect olga.send(Server.courses.remove_checkpoint(event, Seen.of(last))) fails e
      and e.message == "That checkpoint has been removed."

    olga.send(Server.courses.add_checkpoint(event, last.valley_id, CheckpointForm {
      name: "Stile",
      word: "curlew",
    }))

    shown = olga.send(Server.courses.show(event))
    expect shown.words.keys() == [1, 2, 3, 4, 5, 6, 7, 9]
      and shown.words.get(9) == Posted { first: "curlew" }
  })
}

// The first 998 are saved directly, since adding them one by one takes minutes in a scene.
test "a draft that has been given 999 checkpoints takes no more, even if one is removed" {
  set_time_limit(2m)
  play(() => {
    start_on_old_rows<Unchecked>(db => {
      var course = Course { valleys: [Valley { id: "v", name: "Eskdale", bonus: 30 }] }
      for number in 1..=998 {
        cairn = Checkpoint { number, valley_id: "v", name: "Cairn", clue: "", points: 10 }
        course.checkpoints.push(cairn)
        db.words.put(("e", number), Private("e", Posted { first: "{number}" }))
      }

      db.events.put("e", Event { details: three_valleys(), course, last_number: 998 })
    })

    olga = signed_in("admin")
    olga.send(Server.courses.add_checkpoint("e", "v", CheckpointForm {
      name: "Stile",
      word: "yew",
    }))

    adding = Server.courses.add_checkpoint("e", "v", CheckpointForm { name: "Gate", word: "ash" })
    refusal = "This event has used all 999 checkpoint numbers."
    expect olga.send(adding) fails e and e.message == refusal

    last = copy olga.send(Server.courses.show("e")).course.checkpoints[998]
    olga.send(Server.courses.remove_checkpoint("e", Seen.of(last)))
    expect olga.send(adding) fails e and e.message == refusal
  })
}

test "two checkpoints can't share a word, and a valley in use can't be removed" {
  play(() => {
    (olga, event) = (signed_in("admin"), drafted())
    valley = copy olga.send(Server.courses.show(event)).course.valleys[0]
    twin = CheckpointForm { name: "Stile", word: " RAVEN" }
    expect olga.send(Server.courses.add_checkpoint(event, valley.id, twin)) fails e
      and e.message == "Checkpoint 3 already has that word."
    expect olga.send(Server.courses.remove_valley(event, Seen.of(valley))) fails e
      and e.message == "Remove the checkpoints in Mosedale first."
  })
}

test "a word that no team could match is refused" {
  play(() => {
    (olga, event, accent) = (signed_in("admin"), drafted(), "\u{301}")
    valley = copy olga.send(Server.courses.show(event)).course.valleys[0]
    stile = CheckpointForm { name: "Stile", word: accent }
    expect olga.send(Server.courses.add_checkpoint(event, valley.id, stile)) fails e
      and e.message == "Enter a word that's more than spaces and accents."
    expect olga.send(rewording_sty_head(event, accent)) fails e and e.field == "word"
  })
}

test "a hiker or a marshal who calls the server directly can't change an event or its course" {
  play(() => {
    event = drafted()
    move_on(event)
    (caller, _) = invited("mal", each(:hiker, :marshal))
    overview = caller.send(Server.events.overview(event))
    Course { valleys, checkpoints } = caller.send(Server.courses.show(event)).course
    (valley, stile) =
      (ValleyForm { name: "Eskdale" }, CheckpointForm { name: "Stile", word: "yew" })
    details = overview.listing.details
    replies = [
      caller.post_call(Server.events.update(event, Edit.of(details, details))),
      caller.post_call(Server.events.delete(Seen.of(overview.listing))),
      caller.post_call(Server.phases.advance(Seen.of(overview.progress))),
      caller.post_call(Server.courses.add_valley(event, valley)),
      caller.post_call(Server.courses.update_valley(event, valleys[0].id, Edit.of(valley, valley))),
      caller.post_call(Server.courses.remove_valley(event, Seen.of(valleys[0]))),
      caller.post_call(Server.courses.add_checkpoint(event, valleys[0].id, stile)),
      caller.post_call(Server.courses.update_checkpoint(event, 1, Edit.of(stile, stile))),
      caller.post_call(Server.courses.remove_checkpoint(event, Seen.of(checkpoints[0]))),
    ]

    expect replies.all(reply => reply.contains("Only an organizer can do that."))
  })
}

// ## Through the page

test "an organizer adds a valley and a checkpoint, edits both, and removes them" with test_tabs {
  play(() => {
    tab = signed_in("admin").open_tab("/events/{drafted()}")
    tab.click("New valley")
    tab.type("Name", "Eskdale")
    tab.click("Add valley")
    expect tab.is_visible("8 checkpoints, worth 390 points with every bonus")

    tab.click("New checkpoint in Eskdale")
    tab.type("Name", "Doctor Bridge")
    tab.type("Word on the sign", "Slate")
    tab.click("Add checkpoint")
    expect tab.is_visible("Checkpoint 5 already has that word.")
    tab.type("Word on the sign", "otter")
    tab.click("Add checkpoint")
    expect tab.is_visible("9 checkpoints, worth 430 points with every bonus")

    tab.click("Edit Doctor Bridge")
    tab.type("Points", "12")
    tab.type("Word on the sign", "heron")
    tab.click("Save")
    tab.click("Edit Eskdale")
    tab.type("Bonus for the whole set", "5")
    tab.click("Save")
    expect tab.is_visible("9 checkpoints, worth 407 points with every bonus")
    expect tab.texts(css(".word")).last() == "heron" and tab.is_visible("+5 for the set")

    for button in ["Edit Doctor Bridge", "Remove checkpoint", "Edit Eskdale", "Remove valley"] {
      tab.click(button)
    }

    expect tab.texts(css(".valley h3")) == ["Mosedale", "Lingmell Beck", "Miterdale"]
  })
}

test "a team can read the whole of a long clue" with test_tabs {
  set_time_limit(2m)
  play(() => {
    (olga, event) = (signed_in("admin"), drafted())
    valley = copy olga.send(Server.courses.show(event)).course.valleys[0]
    clue: Clue = "NY 1834 0921. Follow the wall north from the gate, and look behind the boulder"
    fold = CheckpointForm { name: "Old Sheepfold", clue, word: "wheatear" }
    olga.send(Server.courses.add_checkpoint(event, valley.id, fold))
    move_on(event)
    tab = invited("ann").0.open_tab("/events/{event}")
    expect not tab.overflows_horizontally(css("small", text: clue))
  })
}
