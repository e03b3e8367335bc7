// A checkpoint's second word.
import calls { Seen }
import tasks
import server/scenarios { kill, start }
import ../share/course { CheckpointNumber }
import ./account { signed_in }
import ./courses { CheckpointForm, SecondWord }
import ./fixtures {
  allowing, drafted, editing, entered, finished, give_second, move_on, record_of, revoking, rule,
  seconding, table_of, total_of, underway, walked,
}
import ./main { play }
import ./people { id_of, invited }
import ./rulings
import ./sheets
import ./words { Answer, Posted, Sheet, Word }

with scenarios

fn words_at(event: Str, number: CheckpointNumber) -> Posted? {
  signed_in("admin").send(Server.courses.show(event)).words.get(number)
}

// ## Scoring

test "a second word counts at once for sheets that are in, and stops when it's removed" {
  play(() => {
    (event, other_event) = (underway(), underway())
    _ = finished(event, "Goats", 2h + 50m, "bracken dipper raven")
    _ = finished(event, "Hares", 2h + 40m, "bracken dipper crow")
    _ = finished(other_event, "Owls", 2h, "- - crow")
    expect table_of(event) == "1 Goats 100, 2 Hares 30"

    give_second(event, 3, "crow")
    expect table_of(event) == "1 Hares 100, 2 Goats 100" and record_of(event).is_empty()
    expect table_of(other_event) == "1 Owls 0"

    give_second(event, 3, "")
    expect table_of(event) == "1 Goats 100, 2 Hares 30"
  })
}

test "either word proves its own checkpoint, and nothing else does" {
  play(() => {
    event = underway()
    give_second(event, 3, "crow")
    boxes: List<(Int, Answer, Int)> = [
      (3, "raven", 40),
      (3, " CRÓW ", 40),
      (3, "crows", 0),
      (3, "raven crow", 0),
      (3, "", 0),
      (2, "crow", 0),
    ]

    for i, (number, typed, total) in boxes {
      captain = walked(event, "captain{i}", "Team {i}", 2h)
      var sheet = Sheet { words: Map() }
      sheet.words[number] = typed
      captain.send(Server.sheets.hand_in(event, sheet))
      expect total_of(captain, event) == total
    }
  })
}

test "correcting the first word leaves the second, which may then be made to match it" {
  play(() => {
    event = underway()
    give_second(event, 3, "crow")
    captains = ["raven", "rook", "crow"].map(word => finished(event, word, 2h, "- - {word}"))
    _ = signed_in("admin").send(editing(event, 3, it => { it.word = "rook" }))
    expect captains.map(it => total_of(it, event)) == [some(0), some(40), some(40)]

    give_second(event, 3, "ROOK")
    expect words_at(event, 3) == Posted { first: "rook", second: "ROOK" }
    expect captains.map(it => total_of(it, event)) == [some(0), some(40), some(0)]
  })
}

test "a checkpoint that's proved by its second word can't be allowed, and can be voided" {
  play(() => {
    event = underway()
    for team in ["Goats", "Hares"] { _ = finished(event, team, 2h, "- - - juniper slat arête") }
    expect table_of(event) == "1 Goats 75, 1 Hares 75"
    rule(allowing(event, "Goats", 5))
    expect table_of(event) == "1 Goats 160, 2 Hares 75"

    give_second(event, 5, "slat")
    expect table_of(event) == "1 Goats 160, 1 Hares 160"
    expect rule(allowing(event, "Hares", 5)) fails e
      and e.message.ends_with("has already proved checkpoint 5.")

    rule(revoking(event, 1))
    expect table_of(event) == "1 Goats 160, 1 Hares 160"
    rule(Server.rulings.void(event, 5, "Both signs are gone"))
    expect table_of(event) == "1 Goats 125, 1 Hares 125"
  })
}

// ## Setting one

test "a second word outlasts other edits and a restart, and goes with its checkpoint" {
  play(() => {
    (olga, event) = (signed_in("admin"), drafted())
    valley_id = copy olga.send(Server.courses.show(event)).course.valleys[0].id
    tarn = CheckpointForm { name: "Low Tarn", word: "tarn", second_word: "llyn" }
    olga.send(Server.courses.add_checkpoint(event, valley_id, tarn))
    _ = olga.send(editing(event, 9, it => { it.clue = "On the north shore" }))
    kill()
    start([])
    expect words_at(event, 9) == Posted { first: "tarn", second: "llyn" }

    ninth = copy olga.send(Server.courses.show(event)).course.checkpoints[8]
    olga.send(Server.courses.remove_checkpoint(event, Seen.of(ninth)))
    expect words_at(event, 9) is none

    // Both words are free again.
    olga.send(Server.courses.add_checkpoint(event, valley_id, tarn))
  })
}

expect SecondWord.of("é".repeat(40)) is not none and SecondWord.of("e".repeat(41)) is none

test "a second word of spaces is none, and one that can't be seen or matched is refused" {
  play(() => {
    (olga, event) = (signed_in("admin"), underway())
    give_second(event, 3, "crow")
    unreadable: List<SecondWord> = [
      "\u{200b}",
      " \u{feff} ",
      "\u{301}",
      "\u{ad}",
      "\u{200b}".repeat(41),
    ]
    for word in unreadable {
      expect olga.send(seconding(event, 3, word)) fails e and e.field == "second_word"
      expect words_at(event, 3) == Posted { first: "raven", second: "crow" }
    }

    spaces: List<SecondWord> = ["", "   ", "\t\u{a0}\u{3000}", " ".repeat(41)]
    for word in spaces {
      give_second(event, 3, "crow")
      expect olga.send(seconding(event, 3, word)).second_word == ""
      expect words_at(event, 3) == Posted { first: "raven", second: none }
    }
  })
}

test "neither of a checkpoint's words can be another's first or second" {
  play(() => {
    (olga, event) = (signed_in("admin"), drafted())
    valley_id = copy olga.send(Server.courses.show(event)).course.valleys[0].id
    give_second(event, 3, "crow")
    taken: List<Word> = ["RAVEN", "Cr ów"]
    for word in taken {
      as_first = CheckpointForm { name: "Stile", word, second_word: "yew" }
      as_second = CheckpointForm { name: "Stile", word: "yew", second_word: word }
      for (field, stile) in [("word", as_first), ("second_word", as_second)] {
        expect olga.send(Server.courses.add_checkpoint(event, valley_id, stile)) fails e
          and e.message == "Checkpoint 3 already has that word."
          and e.field == field
        expect olga.send(editing(event, 2, it => { it = copy stile })) fails e
          and e.message == "Checkpoint 3 already has that word."
          and e.field == field
      }
    }
  })
}

test "only an organizer with no team in the event sets a second word, and not after the close" {
  play(() => {
    (olga, event) = (signed_in("admin"), underway())
    give_second(event, 3, "crow")
    captain = entered(event, "ann", "Goats")
    olga.send(Server.people.set_role(id_of(olga, "ann"), :organizer))
    changes = [seconding(event, 2, "ouzel"), seconding(event, 3, "rook"), seconding(event, 3, "")]
    for caller in [invited("bo").0, invited("mia", :marshal).0, captain] {
      for call in changes { expect caller.send(call) fails e and e.kind is :forbidden }
    }

    move_on(event)
    for call in changes {
      expect olga.send(call) fails e and e.message.starts_with("This event has closed")
    }

    expect words_at(event, 2) == Posted { first: "dipper", second: none }
    expect words_at(event, 3) == Posted { first: "raven", second: "crow" }
  })
}

// ## Two organizers at once

test "if two organizers each change one of the words at once, neither undoes the other" {
  play(() => {
    event = underway()
    organizers = [signed_in("admin"), invited("otto", :organizer).0]
    attempts = [editing(event, 3, it => { it.word = "rook" }), seconding(event, 3, "crow")]
    replies =
      simulate(only: [], () => tasks.map_index(2, i => organizers[i].post_call(attempts[i])))
    expect replies.count(reply => reply.status() == 200) == 1
    expect words_at(event, 3)
      == if replies[0].status() == 200 {
        Posted { first: "rook", second: none }
      } else {
        Posted { first: "raven", second: "crow" }
      }
  })
}

test "if two checkpoints are given the same second word at once, only one gets it" {
  play(() => {
    event = underway()
    organizers = [signed_in("admin"), invited("otto", :organizer).0]
    attempts = [seconding(event, 2, "crow"), seconding(event, 3, "CROW")]
    replies =
      simulate(only: [], () => tasks.map_index(2, i => organizers[i].post_call(attempts[i])))
    expect replies.count(reply => reply.contains("already has that word.")) == 1
    expect (words_at(event, 2)?.second is none) != (words_at(event, 3)?.second is none)
  })
}
