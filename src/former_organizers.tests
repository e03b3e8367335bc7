// Someone who could have read an event's words as an organizer can't compete in it.
import tasks
import server/scenarios { wait }
import ../share/entrant { Entry }
import ./account { signed_in }
import ./courses
import ./fixtures { underway }
import ./main { play }
import ./people { invited }
import ./teams

with scenarios

test "an organizer who has read the words can't enter once they're a hiker" {
  play(() => {
    (event, (ann, ann_id)) = (underway(), invited("ann", :organizer))
    expect ann.send(Server.courses.show(event)).words.size == 8
    signed_in("admin").send(Server.people.set_role(ann_id, :hiker))
    expect ann.send(Server.teams.enter(event, Entry { name: "Goats" })) fails e
      and e.message.contains("been an organizer")
  })
}

test "an entry that's still on its way when its sender is made an organizer is refused" {
  play(() => {
    (event, (ann, ann_id), olga) = (underway(), invited("ann"), signed_in("admin"))
    entering = Server.teams.enter(event, Entry { name: "Goats" })
    (reply, _) = tasks.all(
      () => ann.with_slow_body(5s).post_call(entering),
      () => {
        wait(1s)
        olga.send(Server.people.set_role(ann_id, :organizer))
        expect ann.send(Server.courses.show(event)).words.size == 8
      },
    )

    expect reply.status() == 403
  })
}
