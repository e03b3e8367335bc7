// An event's valleys and checkpoints.
import calls { Edit, Seen }
import server/backend { Tx, User }
import server/private_rows { Private }
import ../share/announcement { Name, Points }
import ../share/course { Bonus, Checkpoint, CheckpointNumber, Clue, Course, Valley }
import ./access { Viewer }
import ./events
import ./on_record
import ./state { Event, State }
import ./words { Posted, Word }

// `words` is by checkpoint number, and is empty for someone who may not see them.
pub data ShownCourse { course: Course, void: List<CheckpointNumber>, words: Map<Int, Posted> }

// The box for a second word. This isn't a `Word?`, since a form would read a zero-width space as
// none, and so remove a word where it should refuse.
pub type SecondWord = Text
  where it.is_blank() or it.char_count() <= 40, "Keep the second word to 40 characters."

// What an organizer types about a valley, and about a checkpoint.
pub data ValleyForm { name: Name, bonus: Bonus = 30 }

pub data CheckpointForm {
  name: Name,
  clue: Clue = "",
  points: Points = 10,
  word: Word,
  second_word: SecondWord = "",
}

fn form_of(checkpoint: Checkpoint, posted: Posted) -> CheckpointForm {
  Checkpoint { name, clue, points, .. } = checkpoint
  CheckpointForm { name, clue, points, word: posted.first, second_word: posted.second else "" }
}

export query show(user: User, db: State, event_id: Text) -> ShownCourse {
  claim if on_record.is_announced(db, event_id) { succeeds }
  claim if succeeds { db.events.row(event_id)?.course == result.course }
  claim if succeeds { result.void == on_record.void(db, event_id) }
  claim if succeeds {
    on_record.are_words_for(db, user, event_id, result.course, result.words)
  }

  viewer = access.viewer_of(db, user, event_id)
  ShownCourse {
    course: viewer.event.course,
    void: access.void_checkpoints(db, viewer),
    words: access.visible_words(db, viewer),
  }
}

// ## Valleys

export mutation add_valley(
  user: User,
  edit db: State,
  edit tx: Tx,
  event_id: Text,
  typed: ValleyForm,
) -> Text {
  viewer = access.organizer(db, user, event_id)
  var event = copy viewer.event
  id = tx.new_id()

  // A proof can't know that a new id is unlike the others.
  if event.course.valleys.any(valley => valley.id == id) { panic("a new id is already in use") }
  event.course.valleys.push(Valley { id, name: typed.name, bonus: typed.bonus })
  events.save(edit db, viewer, event)
  id
}

export mutation update_valley(
  user: User,
  edit db: State,
  event_id: Text,
  id: Text,
  change: Edit<ValleyForm>,
) -> ValleyForm {
  viewer = access.organizer(db, user, event_id)
  var event = copy viewer.event
  at = find_valley(event, id)
  saved = event.course.valleys[at]
  typed = change.over(ValleyForm { name: saved.name, bonus: saved.bonus })
  event.course.valleys[at] = Valley { id, name: typed.name, bonus: typed.bonus }
  events.save(edit db, viewer, event)
  typed
}

export mutation remove_valley(user: User, edit db: State, event_id: Text, seen: Seen<Valley>) {
  viewer = access.organizer(db, user, event_id)
  var event = copy viewer.event
  removed = event.course.valleys.remove(find_valley(event, seen.value.id))
  seen.check_unchanged(removed)
  if not event.course.checkpoints_in(removed).is_empty() {
    fail calls.invalid("Remove the checkpoints in {removed.name} first.")
  }

  events.save(edit db, viewer, event)
}

fn find_valley(event: Event, id: Str) -> Size {
  event.course.valleys.find_where(valley => valley.id == id)
    else fail calls.not_found("That valley has been removed.")
}

// ## Checkpoints

export mutation add_checkpoint(
  user: User,
  edit db: State,
  event_id: Text,
  valley_id: Text,
  typed: CheckpointForm,
) {
  claim if succeeds {
    db.events.row(event_id) is some(saved)
      and on_record.posted(db, event_id, saved.last_number)?.first == typed.word
  }

  // A team that copies the sign exactly will score.
  claim if succeeds { words.is_match(typed.word, typed.word) }

  viewer = access.organizer(db, user, event_id)
  var event = copy viewer.event
  _ = find_valley(event, valley_id)
  number = CheckpointNumber.of(event.last_number + 1)
    else fail calls.invalid("This event has used all 999 checkpoint numbers.")

  CheckpointForm { name, clue, points, .. } = typed
  posted = words_on(typed)
  event.last_number = number
  event.course.checkpoints.push(Checkpoint { number, valley_id, name, clue, points })
  post_words(edit db, viewer, number, posted)
  events.save(edit db, viewer, event)

  // These steps are for the rule that no two checkpoints share a word.
  prove on_record.are_words_free(db, event_id, viewer.event.course, number, posted)
  prove on_record.are_words_free(db, event_id, event.course, number, posted)
  prove every it in event.course.checkpoints {
    it.number == number or viewer.event.course.has_checkpoint(it.number)
  }
}

export mutation update_checkpoint(
  user: User,
  edit db: State,
  event_id: Text,
  number: CheckpointNumber,
  change: Edit<CheckpointForm>,
) -> CheckpointForm {
  claim if succeeds { on_record.posted(db, event_id, number)?.first == result.word }
  claim if succeeds { words.is_match(result.word, result.word) }

  viewer = access.organizer(db, user, event_id)
  var event = copy viewer.event
  at = find_checkpoint(event, number)
  saved = viewer.event.course.checkpoints[at]
  earlier = access.visible_words(db, viewer).get(number) else panic("every checkpoint has a word")
  typed = change.over(form_of(saved, earlier))
  posted = words_on(typed)

  event.course.checkpoints[at] = Checkpoint {
    ..saved,
    name: typed.name,
    clue: typed.clue,
    points: typed.points,
  }

  post_words(edit db, viewer, number, posted)
  events.save(edit db, viewer, event)

  // These steps are for the rule that no two checkpoints share a word.
  prove on_record.are_words_free(db, event_id, viewer.event.course, number, posted)
  prove on_record.are_words_free(db, event_id, event.course, number, posted)
  prove every it in event.course.checkpoints { viewer.event.course.has_checkpoint(it.number) }
  form_of(event.course.checkpoints[at], posted)
}

export mutation remove_checkpoint(
  user: User,
  edit db: State,
  event_id: Text,
  seen: Seen<Checkpoint>,
) {
  claim if succeeds { db.words.row((event_id, seen.value.number)) is none }

  viewer = access.organizer(db, user, event_id)
  var event = copy viewer.event
  removed = event.course.checkpoints.remove(find_checkpoint(event, seen.value.number))
  seen.check_unchanged(removed)
  db.words.remove((event_id, removed.number))
  events.save(edit db, viewer, event)
}

fn find_checkpoint(event: Event, number: CheckpointNumber) -> Size {
  event.course.checkpoints.find_where(checkpoint => checkpoint.number == number)
    else fail calls.not_found("That checkpoint has been removed.")
}

// Refuses a word that no team could match.
fn words_on(typed: CheckpointForm) -> Posted {
  if not words.is_match(typed.word, typed.word) {
    fail calls.invalid("Enter a word that's more than spaces and accents.", field: "word")
  }

  if typed.second_word.chars.all(it => it.is_space()) { return Posted { first: typed.word } }
  if Word.of(typed.second_word) is some(second) and words.is_match(second, second) {
    return Posted { first: typed.word, second }
  }

  fail calls.invalid(
    "Enter a word that's more than accents and invisible characters, or leave this empty.",
    field: "second_word",
  )
}

fn post_words(edit db: State, viewer: Viewer, number: CheckpointNumber, posted: Posted) {
  in_use = access.visible_words(db, viewer)
  check_word_is_free(in_use, number, posted.first, "word")
  if posted.second is some(second) { check_word_is_free(in_use, number, second, "second_word") }
  db.words.put((viewer.event_id, number), Private(viewer.event_id, posted))
}

// If two checkpoints had the same word, a visit to one would prove both.
fn check_word_is_free(in_use: Map<Int, Posted>, number: CheckpointNumber, word: Word, field: Str) {
  claim succeeds == every other, taken in in_use { other == number or not taken.accepts(word) }

  for other, taken in in_use {
    if other != number and taken.accepts(word) {
      fail calls.invalid("Checkpoint {other} already has that word.", field: field)
    }
  }
}
