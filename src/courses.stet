// An event's valleys and checkpoints.
import calls { Edit, Seen }
import server/backend { Tx, User }
import server/private_rows { Private }
import ../share/announcement { Name, Points }
import ../share/course { Bonus, Checkpoint, CheckpointNumber, Clue, Course, Valley }
import ./access { Viewer }
import ./events
import ./on_record
import ./state { Event, State }
import ./words { Posted, Word }

// `words` is by checkpoint number, and is empty for someone who may not see them.
pub data ShownCourse { course: Course, void: List<CheckpointNumber>, words: Map<Int, Posted> }

// What an organizer types about a valley, and about a checkpoint.
pub data ValleyForm { name: Name, bonus: Bonus = 30 }
pub data CheckpointForm { name: Name, clue: Clue = "", points: Points = 10, word: Word }

export query show(user: User, db: State, event_id: Text) -> ShownCourse {
  claim if on_record.is_announced(db, event_id) { succeeds }
  claim if succeeds { db.events.row(event_id)?.course == result.course }
  claim if succeeds { result.void == on_record.void(db, event_id) }
  claim if succeeds {
    on_record.are_words_for(db, user, event_id, result.course, result.words)
  }

  viewer = access.viewer_of(db, user, event_id)
  ShownCourse {
    course: viewer.event.course,
    void: access.void_checkpoints(db, viewer),
    words: access.visible_words(db, viewer),
  }
}

// ## Valleys

export mutation add_valley(
  user: User,
  edit db: State,
  edit tx: Tx,
  event_id: Text,
  typed: ValleyForm,
) -> Text {
  viewer = access.organizer(db, user, event_id)
  var event = copy viewer.event
  id = tx.new_id()

  // A proof can't know that a new id is unlike the others.
  if event.course.valleys.any(valley => valley.id == id) { panic("a new id is already in use") }
  event.course.valleys.push(Valley { id, name: typed.name, bonus: typed.bonus })
  events.save(edit db, viewer, event)
  id
}

export mutation update_valley(
  user: User,
  edit db: State,
  event_id: Text,
  id: Text,
  change: Edit<ValleyForm>,
) -> ValleyForm {
  viewer = access.organizer(db, user, event_id)
  var event = copy viewer.event
  at = find_valley(event, id)
  saved = event.course.valleys[at]
  typed = change.over(ValleyForm { name: saved.name, bonus: saved.bonus })
  event.course.valleys[at] = Valley { id, name: typed.name, bonus: typed.bonus }
  events.save(edit db, viewer, event)
  typed
}

export mutation remove_valley(user: User, edit db: State, event_id: Text, seen: Seen<Valley>) {
  viewer = access.organizer(db, user, event_id)
  var event = copy viewer.event
  removed = event.course.valleys.remove(find_valley(event, seen.value.id))
  seen.check_unchanged(removed)
  if not event.course.checkpoints_in(removed).is_empty() {
    fail calls.invalid("Remove the checkpoints in {removed.name} first.")
  }

  events.save(edit db, viewer, event)
}

fn find_valley(event: Event, id: Str) -> Size {
  event.course.valleys.find_where(valley => valley.id == id)
    else fail calls.not_found("That valley has been removed.")
}

// ## Checkpoints

export mutation add_checkpoint(
  user: User,
  edit db: State,
  event_id: Text,
  valley_id: Text,
  typed: CheckpointForm,
) {
  claim if succeeds {
    db.events.row(event_id) is some(saved)
      and on_record.posted(db, event_id, saved.last_number)?.first == typed.word
  }

  // A team that copies the sign exactly will score.
  claim if succeeds { words.is_match(typed.word, typed.word) }

  viewer = access.organizer(db, user, event_id)
  var event = copy viewer.event
  _ = find_valley(event, valley_id)
  number = CheckpointNumber.of(event.last_number + 1)
    else fail calls.invalid("This event has used all 999 checkpoint numbers.")

  CheckpointForm { name, clue, points, word } = typed
  event.last_number = number
  event.course.checkpoints.push(Checkpoint { number, valley_id, name, clue, points })
  post_word(edit db, viewer, number, word)
  events.save(edit db, viewer, event)

  // These steps are for the rule that no two checkpoints share a word.
  prove on_record.are_words_free(db, event_id, viewer.event.course, number, Posted { first: word })
  prove on_record.are_words_free(db, event_id, event.course, number, Posted { first: word })
  prove every it in event.course.checkpoints {
    it.number == number or viewer.event.course.has_checkpoint(it.number)
  }
}

export mutation update_checkpoint(
  user: User,
  edit db: State,
  event_id: Text,
  number: CheckpointNumber,
  change: Edit<CheckpointForm>,
) -> CheckpointForm {
  claim if succeeds { on_record.posted(db, event_id, number)?.first == result.word }
  claim if succeeds { words.is_match(result.word, result.word) }

  viewer = access.organizer(db, user, event_id)
  var event = copy viewer.event
  at = find_checkpoint(event, number)
  saved = viewer.event.course.checkpoints[at]
  word =
    access.visible_words(db, viewer).get(number)?.first else panic("every checkpoint has a word")
  typed =
    change.over(CheckpointForm { name: saved.name, clue: saved.clue, points: saved.points, word })

  event.course.checkpoints[at] = Checkpoint {
    ..saved,
    name: typed.name,
    clue: typed.clue,
    points: typed.points,
  }

  post_word(edit db, viewer, number, typed.word)
  events.save(edit db, viewer, event)

  // These steps are for the rule that no two checkpoints share a word.
  prove on_record.are_words_free(db, event_id, viewer.event.course, number, Posted {
    first: typed.word,
  })

  prove on_record.are_words_free(db, event_id, event.course, number, Posted { first: typed.word })
  prove every it in event.course.checkpoints { viewer.event.course.has_checkpoint(it.number) }
  typed
}

export mutation remove_checkpoint(
  user: User,
  edit db: State,
  event_id: Text,
  seen: Seen<Checkpoint>,
) {
  claim if succeeds { db.words.row((event_id, seen.value.number)) is none }

  viewer = access.organizer(db, user, event_id)
  var event = copy viewer.event
  removed = event.course.checkpoints.remove(find_checkpoint(event, seen.value.number))
  seen.check_unchanged(removed)
  db.words.remove((event_id, removed.number))
  events.save(edit db, viewer, event)
}

fn find_checkpoint(event: Event, number: CheckpointNumber) -> Size {
  event.course.checkpoints.find_where(checkpoint => checkpoint.number == number)
    else fail calls.not_found("That checkpoint has been removed.")
}

fn post_word(edit db: State, viewer: Viewer, number: CheckpointNumber, word: Word) {
  if not words.is_match(word, word) {
    fail calls.invalid("Enter a word that's more than spaces and accents.", field: "word")
  }

  check_word_is_free(access.visible_words(db, viewer), number, word)
  db.words.put((viewer.event_id, number), Private(viewer.event_id, Posted { first: word }))
}

// If two checkpoints had the same word, a visit to one would prove both.
fn check_word_is_free(posted: Map<Int, Posted>, number: CheckpointNumber, word: Word) {
  claim succeeds == every other, taken in posted { other == number or not taken.accepts(word) }

  for other, taken in posted {
    if other != number and taken.accepts(word) {
      fail calls.invalid("Checkpoint {other} already has that word.", field: "word")
    }
  }
}
