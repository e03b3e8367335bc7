// The rules about saved data. Each compares the State before a change with the State after it, and
// state.stet applies them all to every change.
import server/saved_state { Tx }
import ./roles { Role }
import ./state { State }

pub fn own_name(before: State, after: State, tx: Tx) -> Bool {
  tx.role >= Role.marshal.rank()
    or after.names.all_changes(before.names, (id, _, _) => id == tx.user_id)
}

// ## Events

pub fn set_by_organizer(before: State, after: State, tx: Tx) -> Bool {
  is_organizer = tx.role >= Role.organizer.rank()
  after.events.all_changes(before.events, (_, _, _) => is_organizer)
    and after.words.all_changes(before.words, (_, _, _) => is_organizer)
}

pub fn courses_are_whole(before: State, after: State) -> Bool {
  after.events.all_changes(before.events, (id, _, _) => is_course_whole(after, id))
    and after.words.all_changes(before.words, (key, _, _) => is_course_whole(after, key.0))
}

fn is_course_whole(db: State, event_id: Str) -> Bool {
  course = db.events.get(event_id)?.course else return true
  course.checkpoints.all(checkpoint => {
    course.checkpoints.count(other => other.number == checkpoint.number) == 1
      and course.valleys.any(valley => valley.id == checkpoint.valley_id)
      and db.words.has((event_id, checkpoint.number))
  })
}
