// An event's valleys and checkpoints.
import calls { Edit, Seen }
import server/backend { Tx, User }
import server/private_rows { Private }
import ../share/announcement { Name, Points }
import ../share/course { Bonus, Checkpoint, CheckpointNumber, Clue, Course, Valley }
import ../share/reading
import ./access { Viewer }
import ./events
import ./names
import ./on_record
import ./state { Event, State }
import ./words { Posted, Word }

// `words` is by checkpoint number, and is empty for someone who may not see them.
pub data ShownCourse { course: Course, void: List<CheckpointNumber>, words: Map<Int, Posted> }

// The box for a second word. This isn't a `Word?`, since a form would read a zero-width space as
// none, and so remove a word where it should refuse.
pub type SecondWord = Text
  where it.is_blank() or it.char_count() <= 40, "Keep the second word to 40 characters."

// What an organizer types about a valley, and about a checkpoint.
pub data ValleyForm { name: Name, bonus: Bonus = 30 }

pub data CheckpointForm {
  name: Name,
  clue: Clue = "",
  points: Points = 10,
  word: Word,
  second_word: SecondWord = "",
}

fn form_of(checkpoint: Checkpoint, posted: Posted) -> CheckpointForm {
  Checkpoint { name, clue, points, .. } = checkpoint
  CheckpointForm { name, clue, points, word: posted.first, second_word: posted.second else "" }
}

export query show(user: User, db: State, event_id: Text) -> ShownCourse {
  claim if on_record.is_announced(db, event_id) { succeeds }
  claim if succeeds { db.events.row(event_id)?.course == result.course }
  claim if succeeds { result.void == on_record.void(db, event_id) }
  claim if succeeds {
    on_record.are_words_for(db, user, event_id, result.course, result.words)
  }

  viewer = access.viewer_of(db, user, event_id)
  ShownCourse {
    course: viewer.event.course,
    void: access.void_checkpoints(db, viewer),
    words: access.visible_words(db, viewer),
  }
}

// ## Valleys

export mutation add_valley(
  user: User,
  edit db: State,
  edit tx: Tx,
  event_id: Text,
  typed: ValleyForm,
) -> Text {
  viewer = access.organizer(db, user, event_id)
  names.check_visible(typed.name)
  var event = copy viewer.event
  id = tx.new_id()

  // A proof can't know that a new id is unlike the others.
  if event.course.valleys.any(valley => valley.id == id) { panic("a new id is already in use") }
  event.course.valleys.push(Valley { id, name: typed.name, bonus: typed.bonus })
  events.save(edit db, viewer, event)
  id
}

export mutation update_valley(
  user: User,
  edit db: State,
  event_id: Text,
  id: Text,
  change: Edit<ValleyForm>,
) -> ValleyForm {
  viewer = access.organizer(db, user, event_id)
  var event = copy viewer.event
  at = find_valley(event, id)
  saved = event.course.valleys[at]
  typed = change.over(ValleyForm { name: saved.name, bonus: saved.bonus })
  names.check_visible(typed.name, was: saved.name)
  event.course.valleys[at] = Valley { id, name: typed.name, bonus: typed.bonus }
  events.save(edit db, viewer, event)
  typed
}

export mutation remove_valley(user: User, edit db: State, event_id: Text, seen: Seen<Valley>) {
  viewer = access.organizer(db, user, event_id)
  var event = copy viewer.event
  removed = event.course.valleys.remove(find_valley(event, seen.value.id))
  seen.check_unchanged(removed)
  if not event.course.checkpoints_in(removed).is_empty() {
    fail calls.invalid("Remove the checkpoints in {removed.name} first.")
  }

  events.save(edit db, viewer, event)
}

fn find_valley(event: Event, id: Str) -> Size {
  event.course.valleys.find_where(valley => valley.id == id)
    else fail calls.not_found("That valley has been removed.")
}

// ## Checkpoints

export mutation add_checkpoint(
  user: User,
  edit db: State,
  event_id: Text,
  valley_id: Text,
  typed: CheckpointForm,
) {
  claim if succeeds {
    db.events.row(event_id) is some(saved)
      and is_posted_as_typed(db, event_id, saved.last_number, typed)
  }

  viewer = access.organizer(db, user, event_id)
  var event = copy viewer.event
  _ = find_valley(event, valley_id)
  number = CheckpointNumber.of(event.last_number + 1)
    else fail calls.invalid("This event has used all 999 checkpoint numbers.")

  CheckpointForm { name, clue, points, .. } = typed
  names.check_visible(name)
  posted = words_on(typed)
  event.last_number = number
  event.course.checkpoints.push(Checkpoint { number, valley_id, name, clue, points })
  post_words(edit db, viewer, number, posted)
  events.save(edit db, viewer, event)

  // These steps are for the rule that no two checkpoints share a word.
  prove on_record.are_words_free(db, event_id, event.course, number, posted)
  prove every it in event.course.checkpoints {
    it.number == number or viewer.event.course.has_checkpoint(it.number)
  }
}

export mutation update_checkpoint(
  user: User,
  edit db: State,
  event_id: Text,
  number: CheckpointNumber,
  change: Edit<CheckpointForm>,
) -> CheckpointForm {
  spec was = on_record.posted(old db, event_id, number)
  claim if succeeds { is_posted_as_typed(db, event_id, number, result) }
  claim if succeeds { db.words.differs_only_at((old db).words, (event_id, number)) }

  // The form began from the saved words, and one that the organizer didn't edit stays as it was.
  claim if succeeds {
    saved_form(old db, event_id, number) is some(began)
      and change.over(began) returns sent
      and is_posted_as_typed(db, event_id, number, sent)
      and (if sent.second_word == began.second_word {
        on_record.posted(db, event_id, number)?.second == was?.second
      })
  }

  // So second_word_proofs.second_word_never_lowers applies to this call.
  claim if succeeds
      and (old db).events.row(event_id)?.phase is some(:underway)
      and was == Posted { first: result.word, second: none } {
    on_record.only_gains_second_words(old db, db, event_id)
  }

  viewer = access.organizer(db, user, event_id)
  var event = copy viewer.event
  at = find_checkpoint(event, number)
  saved = viewer.event.course.checkpoints[at]
  earlier = access.visible_words(db, viewer).get(number) else panic("every checkpoint has a word")
  typed = change.over(form_of(saved, earlier))
  names.check_visible(typed.name, was: saved.name)
  posted = words_on(typed)

  event.course.checkpoints[at] = Checkpoint {
    ..saved,
    name: typed.name,
    clue: typed.clue,
    points: typed.points,
  }

  post_words(edit db, viewer, number, posted)
  events.save(edit db, viewer, event)

  // These steps are for the rule that no two checkpoints share a word.
  prove on_record.are_words_free(db, event_id, event.course, number, posted)
  prove every it in event.course.checkpoints { viewer.event.course.has_checkpoint(it.number) }
  form_of(event.course.checkpoints[at], posted)
}

export mutation remove_checkpoint(
  user: User,
  edit db: State,
  event_id: Text,
  seen: Seen<Checkpoint>,
) {
  claim if succeeds { db.words.row((event_id, seen.value.number)) is none }

  viewer = access.organizer(db, user, event_id)
  var event = copy viewer.event
  removed = event.course.checkpoints.remove(find_checkpoint(event, seen.value.number))
  seen.check_unchanged(removed)
  db.words.remove((event_id, removed.number))
  events.save(edit db, viewer, event)
}

fn find_checkpoint(event: Event, number: CheckpointNumber) -> Size {
  event.course.checkpoints.find_where(checkpoint => checkpoint.number == number)
    else fail calls.not_found("That checkpoint has been removed.")
}

// Refuses a word that no team could match.
fn words_on(typed: CheckpointForm) -> Posted {
  claim if succeeds { are_as_typed(result, typed) }

  if not reading.has_spelling(typed.word) {
    fail calls.invalid("Enter a word that's more than spaces and accents.", field: "word")
  }

  // A box of spaces means no second word. One with just a zero-width space isn't a Word either, and
  // is refused.
  second = Word.of(typed.second_word)
  is_fit = match second {
    some(word) => reading.has_spelling(word)
    none => typed.second_word.chars.all(it => it.is_space())
  }

  if not is_fit {
    fail calls.invalid(
      "Enter a word that's more than accents and invisible characters, or leave this empty.",
      field: "second_word",
    )
  }

  Posted { first: typed.word, second }
}

fn post_words(edit db: State, viewer: Viewer, number: CheckpointNumber, posted: Posted) {
  claim if succeeds and viewer.sees_everything() {
    on_record.are_words_free(db, viewer.event_id, viewer.event.course, number, posted)
  }

  in_use = access.visible_words(db, viewer)
  check_word_is_free(in_use, number, posted.first, "word")
  if posted.second is some(second) { check_word_is_free(in_use, number, second, "second_word") }
  db.words.put((viewer.event_id, number), Private(viewer.event_id, posted))
}

// If two checkpoints had the same word, a visit to one would prove both.
fn check_word_is_free(in_use: Map<Int, Posted>, number: CheckpointNumber, word: Word, field: Str) {
  claim succeeds == every other, taken in in_use {
    if other != number {
      not words.is_match(word, taken.first)
        and not (taken.second is some(second) and words.is_match(word, second))
    }
  }

  for other, taken in in_use {
    if other != number and taken.accepts(word) {
      fail calls.invalid("Checkpoint {other} already has that word.", field: field)
    }
  }
}

// ## What the claims mean

spec fn is_posted_as_typed(db: State, event_id: Str, number: Int, typed: CheckpointForm) -> Bool {
  on_record.posted(db, event_id, number) is some(posted) and are_as_typed(posted, typed)
}

// Whether these are the words on the form, with no second just when that box has only spaces, and a
// team that copies either sign exactly will score.
spec fn are_as_typed(posted: Posted, typed: CheckpointForm) -> Bool {
  Posted { first, second } = posted
  first == typed.word
    and words.is_match(first, first)
    and (second is none) == typed.second_word.is_blank()
    and (if second is none { typed.second_word.chars.all(it => it.is_space()) })
    and (if second is some(spare) { spare == typed.second_word and words.is_match(spare, spare) })
}

spec fn saved_form(db: State, event_id: Str, number: Int) -> CheckpointForm? {
  checkpoints = (try db.events.row(event_id)).course.checkpoints
  Checkpoint { name, clue, points, .. } =
    checkpoints[try checkpoints.find_where(it => it.number == number)]
  Posted { first, second } = try on_record.posted(db, event_id, number)
  CheckpointForm { name, clue, points, word: first, second_word: second else "" }
}
