import server/scenarios
import ./account { signed_in }
import ./fixtures { drafted }
import ./main { play }

with scenarios

test "a removed checkpoint takes its word with it, and its number isn't used again" {
  play(() => {
    (olga, event) = (signed_in("admin"), drafted())
    last = copy olga.send(Server.courses.show(event)).course.checkpoints[7]
    olga.send(Server.courses.remove_checkpoint(event, Seen.of(last)))
    expect olga.send(Server.courses.remove_checkpoint(event, Seen.of(last))) fails e
      and e.message == "That checkpoint has been removed."

    olga.send(Server.courses.add_checkpoint(event, last.valley_id, CheckpointForm {
      name: "Stile",
      word: "curlew",
    }))

    shown = olga.send(Server.courses.show(event))
    expect shown.words.keys() == [1, 2, 3, 4, 5, 6, 7, 9] and shown.words.get(9) == "curlew"
  })
}

test "two checkpoints can't share a word, and a valley in use can't be removed" {
  play(() => {
    (olga, event) = (signed_in("admin"), drafted())
    valley = copy olga.send(Server.courses.show(event)).course.valleys[0]
    twin = CheckpointForm { name: "Stile", word: " RAVEN" }
    expect olga.send(Server.courses.add_checkpoint(event, valley.id, twin)) fails e
      and e.message == "Checkpoint 3 already has that word."
    expect olga.send(Server.courses.remove_valley(event, Seen.of(valley))) fails e
      and e.message == "Remove the checkpoints in Mosedale first."
  })
}
