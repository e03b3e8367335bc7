import tasks
import server/scenarios { wait }
import ./account { signed_in }
import ./fixtures { drafted, entered, leaves, move_on, returns, timing_of, underway }
import ./main { play }
import ./people { invited }
import ./teams

with scenarios

test "of two marshals who check a team in at once, the second is told that it's back" {
  play(() => {
    event = underway()
    _ = entered(event, "ann", "Goats")
    marshals = [invited("mia", :marshal).0, invited("max", :marshal).0]
    leaves(event, "Goats")
    pressing = Server.desk.check_in(event, timing_of(event, "Goats"))
    simulate(only: [], () => {
      replies = tasks.map_index(2, i => marshals[i].post_call(pressing))
      expect replies.count(reply => reply.status() == 200) == 1
      expect replies.any(reply => reply.contains("Goats is already back."))
    })
  })
}

test "a time can't be in the future or out of order, or replace one that the marshal hasn't seen" {
  play(() => {
    (olga, event) = (signed_in("admin"), underway())
    _ = entered(event, "ann", "Goats")
    (seen, now) = (timing_of(event, "Goats"), Clock.now())
    for (call, message) in [
      (Server.desk.correct(event, seen, now + 1m, none), "That time hasn't come yet."),
      (Server.desk.correct(event, seen, now, now + 1m), "That time hasn't come yet."),
      (Server.desk.correct(event, seen, now, now - 1m), "A team has to leave before it returns."),
      (Server.desk.check_in(event, seen), "A team has to leave before it returns."),
    ] {
      expect olga.send(call) fails e and e.message == message
    }

    leaves(event, "Goats")
    expect olga.send(Server.desk.send_off(event, seen)) fails e
      and e.message == "Goats has already left."
    expect olga.send(Server.desk.correct(event, seen, none, none)) fails e
      and e.code == "changed_elsewhere"
  })
}

test "times are only recorded while the event is underway" {
  play(() => {
    event = drafted()
    move_on(event)
    _ = entered(event, "ann", "Goats")
    expect leaves(event, "Goats") fails e
      and e.message == "The organizer hasn't started this event yet."
    move_on(event)
    leaves(event, "Goats")
    move_on(event)
    expect returns(event, "Goats") fails e and e.message.starts_with("This event has closed")
  })
}

test "a captain who has left can't withdraw, or time their team even if they're made a marshal" {
  play(() => {
    event = underway()
    (ann, ann_id) = invited("ann")
    ann.send(Server.teams.enter(event, Entry { name: "Goats" }))
    leaves(event, "Goats")
    signed_in("admin").send(Server.people.set_role(ann_id, each(:hiker, :marshal)))
    seen = timing_of(event, "Goats")
    expect ann.send(Server.desk.check_in(event, seen)) fails e and e.kind is :forbidden
    expect ann.send(Server.desk.correct(event, seen, none, none)) fails e and e.kind is :forbidden
    expect ann.send(Server.teams.withdraw(event, Seen.of(seen.value.entry))) fails e
      and e.message == "Your team has already left, so it can't be withdrawn."
  })
}
