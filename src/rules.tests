// These tests break each rule on purpose. The mutations never do, so nothing else would notice if a
// rule were weakened or removed.
import server/private_rows { Private }
import ../share/announcement { Name }
import ../share/course { Checkpoint, Course, Valley }
import ../share/decisions { Decision, Reason }
import ../share/entrant { Entry }
import ./fixtures { sheet_of, three_valleys }
import ./state { Event, Note, Submission, Team }
import ./words { Posted, Strokes, Word, plainly, written }

const noon = Moment.epoch() + 12h
const cairn = Checkpoint { number: 1, valley_id: "v", name: "Cairn", clue: "", points: 10 }

fn waiting(name: Name) -> Team { Team { entry: Entry { name } } }

fn back(name: Name) -> Team {
  Team { entry: Entry { name }, times: Times { left_at: noon - 3h, returned_at: noon } }
}

// The event "e" has one checkpoint. Ann's team is waiting, Bo's is back, and Cy's sheet is in.
fn sample(phase: Phase) -> State {
  var db = State {}
  one_valley = Course {
    valleys: [Valley { id: "v", name: "Dale", bonus: 5 }],
    checkpoints: [cairn],
  }

  db.events.put("e", Event { details: three_valleys(), phase, course: one_valley, last_number: 1 })
  post(edit db, "raven")
  put_team(edit db, ("e", "ann"), waiting("Ann"))
  put_team(edit db, ("e", "bo"), back("Bo"))
  put_team(edit db, ("e", "cy"), back("Cy"))
  put_sheet(edit db, "cy", "crow")
  db
}

// A team that's replaced keeps its number, and a new one gets the next.
fn put_team(edit db: State, key: (Text, Text), team: Team) {
  number = db.teams.get(key)?.number else (db.team_numbers.size() + 1)
  db.team_numbers.put((key.0, number), key.1)
  db.teams.put(key, Team { ..team, number })
}

fn post(edit db: State, first: Word, second: Word? = none) {
  db.words.put(("e", 1), Private("e", Posted { first, second }))
}

fn put_sheet(edit db: State, team_id: Str, typed: Str) {
  submission = Submission { sheet: sheet_of(typed), handed_in_at: noon }
  db.sheets.put(("e", team_id), Private(team_id, submission))
}

fn edit_event(edit db: State, change: fn(edit Event)) { _ = db.events.update("e", change) }

fn is_allowed(phase: Phase, user_id: Str, role: Role, make_edit: fn(edit State)) -> Bool {
  is_allowed_on(sample(phase), user_id, role, make_edit)
}

fn is_allowed_on(before: State, user_id: Str, role: Role, make_edit: fn(edit State)) -> Bool {
  var after = copy before, tx = saved_state.fake_tx(user_id, noon, role.rank())
  make_edit(edit after)
  saved_state.run_rules(before, after, edit tx)
  tx.broken_rule is none
}

fn organizer_may(phase: Phase, make_edit: fn(edit State)) -> Bool {
  is_allowed(phase, "olga", :organizer, make_edit)
}

test "only staff can set someone else's name" {
  expect is_allowed(:draft, "ann", :hiker, db => db.names.put("ann", "Ann"))
  expect not is_allowed(:draft, "bo", :hiker, db => db.names.put("ann", "Ann"))
  expect is_allowed(:draft, "bo", :marshal, db => db.names.put("ann", "Ann"))
}

test "only an organizer changes an event or its words" {
  role = each(Role.all)
  expect is_allowed(:draft, "olga", role, db => db.events.remove("e")) == (role is :organizer)
  expect is_allowed(:draft, "olga", role, db => post(edit db, "crow")) == (role is :organizer)
}

test "a captain who is made an organizer can't close their event, or change its words" {
  user_id = each("olga", "ann")
  expect is_allowed(:underway, user_id, :organizer, db => post(edit db, "crow"))
    == (user_id == "olga")
  expect is_allowed(:underway, user_id, :organizer, db => edit_event(edit db, it => {
    it.phase = :closed
  })) == (user_id == "olga")
}

test "every checkpoint has a number of its own, a valley and a word" {
  expect not organizer_may(:draft, db => db.words.remove(("e", 1)))
  expect not organizer_may(:draft, db => edit_event(edit db, it => it.course.valleys.clear()))
  expect not organizer_may(
    :draft,
    db => edit_event(edit db, it => it.course.checkpoints.push(cairn)),
  )

  // The next checkpoint would be given the cairn's number.
  expect not organizer_may(:draft, db => edit_event(edit db, it => { it.last_number = 0 }))
}

test "a valley is in its course only once" {
  id = each("v", "w")
  valley = Valley { id, name: "Glen", bonus: 9 }
  expect organizer_may(:draft, db => edit_event(edit db, it => it.course.valleys.push(valley)))
    == (id == "w")
}

// A change is let off if the course was broken before it, so a start mustn't let one in.
test "a start refuses a saved course that has a valley or a checkpoint twice" {
  (empty, is_valley_twice) = (State {}, each(true, false))
  var saved = copy empty
  saved.events.put("e", sample(:closed).events.get("e") else never)
  post(edit saved, "raven")
  edit_event(edit saved, it => {
    if is_valley_twice {
      it.course.valleys.push(copy it.course.valleys[0])
    } else {
      it.course.checkpoints.push(cairn)
    }
  })

  expect valleys_are_distinct(empty, saved) == not is_valley_twice
  expect courses_are_whole(empty, saved) == is_valley_twice
}

fn add_stile(edit db: State, first: Word, second: Word? = none) {
  edit_event(edit db, it => {
    it.course.checkpoints.push(Checkpoint { ..cairn, number: 2, name: "Stile" })
    it.last_number = 2
  })

  db.words.put(("e", 2), Private("e", Posted { first, second }))
}

test "no two checkpoints of an event share a word" {
  expect organizer_may(:draft, db => add_stile(edit db, "crow"))
  expect not organizer_may(:draft, db => add_stile(edit db, each("raven", " Rá ven")))

  var before = sample(:underway)
  add_stile(edit before, "crow")
  expect is_allowed_on(before, "olga", :organizer, db => post(edit db, "RAVEN"))
  expect not is_allowed_on(before, "olga", :organizer, db => post(edit db, "Crow"))
}

test "a second word may match its own first, but neither word of another checkpoint" {
  var before = sample(:draft)
  post(edit before, "raven", second: "crow")
  expect is_allowed_on(before, "olga", :organizer, db => add_stile(edit db, "yew", second: "YEW"))
  add_stile(edit before, "yew", second: "ash")

  word: Word = each("Ráven", "C row", "oak")
  expect is_allowed_on(before, "olga", :organizer, db => {
    db.words.put(
      ("e", 2),
      Private(
        "e",
        each(Posted { first: word, second: "ash" }, Posted { first: "yew", second: word }),
      ),
    )
  }) == (word == "oak")
}

test "only an organizer with no team in the event changes a second word, and not after the close" {
  (phase, user_id, role) = (each(Phase.all), each("olga", "ann"), each(Role.all))
  expect is_allowed(phase, user_id, role, db => post(edit db, "raven", second: "crow"))
    == (phase is not :closed and user_id == "olga" and role is :organizer)
}

test "a new checkpoint can't take up a word that was left behind, if another has it" {
  word: Word = each("raven", "crow")
  var before = sample(:draft)
  before.words.put(("e", 2), Private("e", Posted { first: word }))
  expect is_allowed_on(before, "olga", :organizer, db => add_stile(edit db, word))
    == (word == "crow")
}

test "an event only moves on, and only a draft is deleted" {
  (from, to) = (each(Phase.all), each(Phase.all))
  if to != from {
    expect organizer_may(from, db => edit_event(edit db, it => { it.phase = to }))
      == (Int(to) == Int(from) + 1)
  }

  expect organizer_may(from, db => db.events.remove("e")) == (from is :draft)
}

test "the course and its terms are fixed once underway, and all the rest once closed" {
  phase = each(Phase.all)
  (is_early, is_open) = (phase is :draft | :entries, phase is not :closed)
  expect organizer_may(phase, db => edit_event(edit db, it => { it.details.terms.penalty = 9 }))
    == is_early
  expect organizer_may(phase, db => edit_event(edit db, it => {
    it.details.terms.hand_in_time = 9
  })) == is_early

  expect organizer_may(phase, db => edit_event(edit db, it => it.course.checkpoints.clear()))
    == is_early
  expect organizer_may(phase, db => edit_event(edit db, it => { it.details.name = "New" }))
    == is_open
  expect organizer_may(phase, db => post(edit db, "crow")) == is_open
}

test "only a hiker enters a team, and only they change its entry, until the close" {
  expect is_allowed(:entries, "di", :hiker, db => put_team(edit db, ("e", "di"), waiting("Di")))
  expect not is_allowed(
    :entries,
    "di",
    :marshal,
    db => put_team(edit db, ("e", "di"), waiting("Di")),
  )
  expect not is_allowed(:entries, "ed", :hiker, db => put_team(edit db, ("e", "di"), waiting("Di")))
  expect not is_allowed(:closed, "di", :hiker, db => put_team(edit db, ("e", "di"), waiting("Di")))
  expect is_allowed(:entries, "ann", :hiker, db => db.teams.remove(("e", "ann")))
  expect not is_allowed(:entries, "di", each(Role.all), db => db.teams.remove(("e", "ann")))
}

test "a team's name and walkers are fixed while it has a start" {
  times = each(Times {}, Times { left_at: noon }, back("Ann").times)
  entry = each(Entry { name: "Owls" }, Entry { name: "Ann", members: "Al" })
  var before = sample(:underway)
  _ = before.teams.update(("e", "ann"), it => { it.times = times })
  expect is_allowed_on(before, "ann", :hiker, db => {
    _ = db.teams.update(("e", "ann"), it => { it.entry = entry })
  }) == (times.left_at is none)
}

test "a team enters with a number that no team in its event has had, even one that withdrew" {
  (captain, number, is_recorded) = (each("ann", "di"), each(0..=5), each(true, false))
  var before = sample(:entries)
  before.teams.remove(("e", "ann"))
  before.team_numbers.put(("f", 4), "ed")
  expect is_allowed_on(before, captain, :hiker, db => {
    db.teams.put(("e", captain), Team { ..waiting("Owls"), number })
    if is_recorded { db.team_numbers.put(("e", number), captain) }
  }) == (number > 3 and is_recorded)
}

test "a team's number never changes, and is never freed" {
  number = each(0, 4)
  expect not is_allowed(:entries, "ann", :hiker, db => {
    db.teams.put(("e", "ann"), Team { ..waiting("Ann"), number })
    db.team_numbers.put(("e", number), "ann")
  })

  expect not is_allowed(:entries, "ann", :hiker, db => {
    db.teams.remove(("e", "ann"))
    db.team_numbers.remove(("e", 1))
  })
}

test "a closed event's team may be given its first number, and nothing else with it" {
  var before = sample(:closed)
  before.teams.put(("e", "di"), waiting("Di"))
  name: Name = each("Di", "Owls")
  expect is_allowed_on(before, "di", :hiker, db => {
    db.teams.put(("e", "di"), Team { ..waiting(name), number: 4 })
    db.team_numbers.put(("e", 4), "di")
  }) == (name == "Di")
}

test "a start refuses two saved teams that have one number" {
  var saved = sample(:closed)
  expect numbers_are_unique(State {}, saved)
  _ = saved.teams.update(("e", "bo"), it => { it.number = 1 })
  expect not numbers_are_unique(State {}, saved)
}

test "a former organizer can't enter their event, but keeps a team that they had in it" {
  (event_id, captain) = (each("e", "f"), each("ann", "di"))  // Ann has a team, and Di enters one.
  var before = sample(:entries)
  before.former_organizers.put((event_id, captain), ())
  expect is_allowed_on(
    before,
    captain,
    :hiker,
    db => put_team(edit db, ("e", captain), waiting("Owls")),
  ) == (event_id == "f" or captain == "ann")
}

test "an event never forgets a former organizer" {
  var before = sample(:draft)
  before.former_organizers.put(("e", "di"), ())
  is_deleted = each(true, false)
  expect is_allowed_on(before, "olga", :organizer, db => {
    db.former_organizers.remove(("e", "di"))
    if is_deleted { db.events.remove("e") }
  }) == is_deleted
}

test "no two teams in an event share a name" {
  captain = each("ann", "di")  // Ann renames her team, and Di enters one.
  expect not is_allowed(
    :entries,
    captain,
    :hiker,
    db => put_team(edit db, ("e", captain), waiting(" bO")),
  )
  expect is_allowed(
    :entries,
    captain,
    :hiker,
    db => put_team(edit db, ("e", captain), waiting("Bob")),
  )
  expect is_allowed(:entries, "ann", :hiker, db => put_team(edit db, ("e", "ann"), waiting("ANN")))
  expect is_allowed(
    :entries,
    captain,
    :hiker,
    db => put_team(edit db, ("f", captain), waiting("Bo")),
  )
}

fn passes_start(first: Name, second: Name, second_event: Str = "e") -> Bool {
  var saved = State {}
  saved.teams.put(("e", "ann"), waiting(first))
  saved.teams.put((second_event, "bo"), waiting(second))
  no_name_is_repeated(State {}, saved)
}

test "a start refuses a repeated name, and takes any pair that an earlier release let in" {
  expect not passes_start("Red Kites", "Red Kites")
  expect passes_start("Red Kites", "Red Kites", second_event: "f")
  expect passes_start("Red Kites", each("RedKites", "Red  Kites", "Réd Kites", "Red Kites\u{200b}"))
  expect passes_start("Ann's Goats", "Ann’s Goats") and passes_start("\u{200e}", "\u{200f}")
}

fn may_enter(before: State, name: Name) -> Bool {
  is_allowed_on(before, "ed", :hiker, db => put_team(edit db, ("e", "ed"), waiting(name)))
}

test "two names clash just when they have the same letters" (first: Strokes, second: Strokes) {
  var before = sample(:entries)
  put_team(edit before, ("e", "di"), waiting("Team {written(first)}"))
  expect not may_enter(before, "Team {plainly(first)}")
  expect may_enter(before, "Team {written(second)}") == (plainly(second) != plainly(first))
}

test "only an impartial marshal records times, while the event is underway" {
  (phase, user_id, role) = (each(Phase.all), each("mia", "ann", "bo"), each(Role.all))
  expect is_allowed(phase, user_id, role, db => put_team(edit db, ("e", "ann"), back("Ann")))
    == (phase is :underway and user_id == "mia" and role is not :hiker)
}

test "a captain can't enter with times, or withdraw to be rid of them" {
  expect not is_allowed(:underway, "di", :hiker, db => put_team(edit db, ("e", "di"), back("Di")))
  expect not is_allowed(:underway, "bo", :hiker, db => db.teams.remove(("e", "bo")))
}

test "no recorded time is in the future" {
  times = each(Times { left_at: noon + 1s }, Times { left_at: noon, returned_at: noon + 1s })
  expect not organizer_may(:underway, db => put_team(edit db, ("e", "ann"), Team {
    ..waiting("Ann"),
    times,
  }))
}

test "a sheet is never changed or removed" {
  role = each(Role.all)
  expect not is_allowed(:underway, "cy", role, db => put_sheet(edit db, "cy", "raven"))
  expect not is_allowed(:underway, "cy", role, db => db.sheets.remove(("e", "cy")))
}

test "only its captain hands in a sheet, while the event is underway" {
  (phase, user_id) = (each(Phase.all), each("ann", "bo"))
  expect is_allowed(phase, user_id, each(Role.all), db => put_sheet(edit db, "bo", "raven"))
    == (phase is :underway and user_id == "bo")
}

test "a team whose sheet is in is back" {
  expect not is_allowed(:underway, "ann", :hiker, db => put_sheet(edit db, "ann", "raven"))
  expect not organizer_may(:underway, db => put_team(edit db, ("e", "cy"), waiting("Cy")))
  expect organizer_may(:underway, db => put_team(edit db, ("e", "bo"), waiting("Bo")))
}

test "a sheet is taken up to the second when it's due, and no later" {
  (ago, hand_in_time) = (each(0s, 60s, 61s, 15m, 15m + 1s, 4h, 4h + 1s), each(1, 15, 240))
  times = Times { left_at: noon - 9h, returned_at: noon - ago }

  // The first was typed in from paper, and the second is as an earlier release saved it.
  team = each(
    Team {
      ..back("Bo"),
      times: Times { ..times, returned_at: noon - 8h },
      hand_in_from: noon - ago,
    },
    Team { ..back("Bo"), times },
  )

  var before = sample(:underway)
  edit_event(edit before, it => { it.details.terms.hand_in_time = hand_in_time })
  put_team(edit before, ("e", "bo"), team)
  expect is_allowed_on(before, "bo", :hiker, db => put_sheet(edit db, "bo", "raven"))
    == (ago <= 1m * hand_in_time)
}

test "only an impartial marshal makes a sheet due later, while the event is underway" {
  (phase, user_id, role) = (each(Phase.all), each("mia", "ann", "bo"), each(Role.all))
  var before = sample(phase)
  put_team(edit before, ("e", "bo"), Team { ..back("Bo"), hand_in_from: noon - 1h })
  later = Team { ..back("Bo"), hand_in_from: each(some(noon), none) }
  expect is_allowed_on(before, user_id, role, db => put_team(edit db, ("e", "bo"), later))
    == (phase is :underway and user_id == "mia" and role is not :hiker)
}

fn note(reason: Reason) -> Private<Note> {
  Private("e", Note { reason, author_id: "olga", at: noon })
}

fn ruling(decision: Decision, revoked: Reason? = none) -> Ruling {
  Ruling { number: 1, decision, made: note("Stolen"), revoked: revoked.map(it => note(it)) }
}

fn put_rulings(edit db: State, rulings: List<Ruling>) {
  db.rulings.put(("e", whole_course), rulings)
}

test "only an impartial organizer makes or revokes a ruling, while the event is underway" {
  (phase, user_id, role) = (each(Phase.all), each("olga", "ann"), each(Role.all))
  var before = sample(phase)
  put_rulings(edit before, [ruling(:void(1))])
  changed: List<Ruling> = if each(true, false) {
    [ruling(:void(1), "Found")]
  } else {
    [ruling(:void(1)), ruling(:void(2))]
  }

  expect is_allowed_on(before, user_id, role, db => put_rulings(edit db, changed))
    == (phase is :underway and user_id == "olga" and role is :organizer)
}

fn may_become(earlier: List<Ruling>, later: List<Ruling>?) -> Bool {
  var before = sample(:underway)
  put_rulings(edit before, earlier)
  is_allowed_on(before, "olga", :organizer, db => match later {
    some(rulings) => put_rulings(edit db, rulings)
    none => db.rulings.remove(("e", whole_course))
  })
}

test "no ruling is ever edited or removed, and nor is its revocation" {
  (standing, revoked) = (ruling(:void(1)), ruling(:void(1), "Found"))
  expect may_become([standing], [revoked]) and may_become([revoked], [revoked, standing])
  expect not may_become([standing], none) and not may_become([revoked, standing], [revoked])
  expect not may_become([revoked], [each(standing, ruling(:void(1), "Seen"))])

  edited = each(
    Ruling { ..standing, number: 2 },
    Ruling { ..standing, made: note("Lost") },
    ruling(:void(2)),
    ruling(:void(2), "Found"),
  )
  expect not may_become([standing], [edited])
}

test "a team that a ruling names is in its event, and stays there even if that's revoked" {
  named = each("ann", "di")
  rulings: List<Ruling> = [ruling(:disqualify, revoked: each(none, some("A mistake")))]
  expect organizer_may(:underway, db => db.rulings.put(("e", named), rulings)) == (named == "ann")

  var before = sample(:underway)
  before.rulings.put(("e", named), rulings)
  expect is_allowed_on(before, "ann", :hiker, db => db.teams.remove(("e", "ann")))
    == (named == "di")
}
