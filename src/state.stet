// What the server saves, and the rules that it follows. Rows are held in memory, and each change is
// synced to a log on disk before the reply is sent.
import server/members
import server/private_rows { Private }
import server/saved_state
import server/store
import ../share/announcement { Details, Phase, Terms }
import ../share/course { Course }
import ../share/decisions { Decision, Reason }
import ../share/entrant { Entry, Label, Times }
import ./roles { Role }
import ./rules
import ./words { Posted, Sheet }

// A form shows the message that follows each `where`.
pub type UserName = Text
  where not it.is_blank() and it.char_count() <= 100, "Enter a name of up to 100 characters."

pub data Event {
  details: Details,
  phase: Phase = :draft,
  course: Course = Course {},

  // The last number that was given to a checkpoint, and not to a team or a ruling. A checkpoint's
  // is never used again, since its sign may still be out on the hill.
  last_number: Size = 0,
}

pub data Team {
  entry: Entry,
  times: Times = Times {},

  // When its time for handing in began. An earlier release didn't save this.
  hand_in_from: Moment? = none,

  // This is 0 in a row from before teams had numbers, until the server gives it one as it starts.
  number: Size = 0,
}

pub fn Team.label(self) -> Label { Label(@number, @entry) }

// This is none until the team is back. If no start was saved, the time runs from its return.
pub fn Team.hand_in_start(self) -> Moment? {
  returned_at = try @times.returned_at
  @hand_in_from else returned_at
}

// The last second in which its sheet is taken.
pub fn Team.sheet_due_at(self, terms: Terms) -> Moment? {
  (try @hand_in_start()) + 1m * terms.hand_in_time
}

pub data Submission { sheet: Sheet, handed_in_at: Moment }

// Why a ruling was made or revoked, by whom and when.
pub data Note { reason: Reason, author_id: Text, at: Moment }

// An event's rulings are numbered as they're made. A note's owner is the event.
pub data Ruling {
  number: Size,
  decision: Decision,
  made: Private<Note>,
  revoked: Private<Note>? = none,
}

// A ruling's subject is the id of the team that it names, or else this, which is nobody's id.
pub const whole_course: Text = ""

pub type State {
  // By user id. Show these to others, and not email addresses.
  pub names: store.Table<Text, UserName> = store.Table(),
  pub events: store.Table<Text, Event> = store.Table(),  // by id

  // By event and checkpoint number. Their owner is the event.
  pub words: store.Table<(Text, Int), Private<Posted>> = store.Table(),

  // By event and team. A team's id is its captain's, so nobody has two in one event.
  pub teams: store.Table<(Text, Text), Team> = store.Table(),

  // By event and number, the id of the team that was given it. A row stays if its team withdraws.
  pub team_numbers: store.Table<(Text, Int), Text> = store.Table(),

  // By event and team. Their owner is the team.
  pub sheets: store.Table<(Text, Text), Private<Submission>> = store.Table(),

  // By event and user. They were an organizer while the event was open, and may not enter it.
  // The row is only added as their role changes.
  pub former_organizers: store.Table<(Text, Text), ()> = store.Table(),

  // By event and subject, oldest first. So a score reads two rows, and neither is about a rival.
  pub rulings: store.Table<(Text, Text), List<Ruling>> = store.Table(),
}

pub State is store.Tables

pub const database = saved_state.Database<State>.new()

// Users sign in with an email address that they've shown is theirs. Their session is in a cookie.
pub const store_options: saved_state.Options = saved_state.Options {
  members: members.Options {
    token_transport: :cookie,
    names: :confirmed_emails,
    // So that an organizer who leaves can be removed by another.
    top_role: Role.organizer.rank(),
  },
}

pub State is saved_state.Stored {
  keeps_members = true
  keeps_jobs = true
  staff_role = Role.marshal.rank()  // The lowest rank for an export that takes `Staff`.

  // This runs after every change, whichever mutation, job or sign-up made it. If a rule is broken,
  // nothing is saved. rules.tests breaks each one on purpose.
  fn rules(before: State, after: State, edit tx: saved_state.Tx) {
    tx.guard_rule("only staff can set someone else's name", rules.own_name(before, after, tx))

    set_by_organizer = tx.keeps_rule(
      "only an impartial organizer changes an event or its words",
      rules.set_by_organizer(before, after, tx),
    )
    proved require set_by_organizer

    phases_in_order = tx.keeps_rule(
      "an event only moves on, and only a draft is deleted",
      rules.phases_in_order(before, after),
    )
    proved require phases_in_order

    scoring_is_fixed = tx.keeps_rule(
      "the course and its terms are fixed once underway",
      rules.scoring_is_fixed(before, after),
    )
    proved require scoring_is_fixed

    closed_is_final =
      tx.keeps_rule("nothing in a closed event changes", rules.closed_is_final(before, after))
    proved require closed_is_final

    // This isn't an invariant, since a later Stet may take more spellings to match. A closed
    // event's words can't be mended, and mustn't then stop the server from starting.
    words_are_distinct = tx.keeps_rule(
      "no two checkpoints of an event share a word",
      rules.words_are_distinct(before, after),
    )
    proved require words_are_distinct

    // Nor is this, since names are compared as words are. A start only looks for exact repeats.
    names_are_distinct = tx.keeps_rule(
      "no two teams in an event share a name",
      rules.names_are_distinct(before, after),
    )
    proved require names_are_distinct

    entered_by_captain = tx.keeps_rule(
      "only a hiker enters a team, and only they change its entry",
      rules.entered_by_captain(before, after, tx),
    )
    proved require entered_by_captain

    entry_is_fixed = tx.keeps_rule(
      "a team's name and walkers are fixed while it has a start",
      rules.entry_is_fixed(before, after),
    )
    proved require entry_is_fixed

    numbers_are_kept = tx.keeps_rule(
      "a team enters with a number, which never changes",
      rules.numbers_are_kept(before, after),
    )
    proved require numbers_are_kept

    entered_without_words = tx.keeps_rule(
      "nobody enters an event whose words they could have read as an organizer",
      rules.entered_without_words(before, after, tx),
    )
    proved require entered_without_words

    organizers_are_remembered = tx.keeps_rule(
      "an event never forgets a former organizer",
      rules.organizers_are_remembered(before, after),
    )
    proved require organizers_are_remembered

    timed_by_marshal = tx.keeps_rule(
      "only an impartial marshal records times, while the event is underway",
      rules.timed_by_marshal(before, after, tx),
    )
    proved require timed_by_marshal

    times_have_passed =
      tx.keeps_rule("no recorded time is in the future", rules.times_have_passed(before, after, tx))
    proved require times_have_passed

    sheet_is_final =
      tx.keeps_rule("a sheet is never changed or removed", rules.sheet_is_final(before, after))
    proved require sheet_is_final

    handed_in_by_captain = tx.keeps_rule(
      "only its captain hands in a sheet, while the event is underway",
      rules.handed_in_by_captain(before, after, tx),
    )
    proved require handed_in_by_captain

    handed_in_on_time =
      tx.keeps_rule("no sheet is taken after it's due", rules.handed_in_on_time(before, after, tx))
    proved require handed_in_on_time

    ruled_by_organizer = tx.keeps_rule(
      "only an impartial organizer makes or revokes a ruling, while the event is underway",
      rules.ruled_by_organizer(before, after, tx),
    )
    proved require ruled_by_organizer

    rulings_are_kept =
      tx.keeps_rule("no ruling is ever edited or removed", rules.rulings_are_kept(before, after))
    proved require rulings_are_kept

    named_teams_stay = tx.keeps_rule(
      "a team that a ruling names is in its event, and is never withdrawn",
      rules.named_teams_stay(before, after),
    )
    proved require named_teams_stay
  }

  fn invariants(before: State, after: State, edit checks: saved_state.Checks) {
    sheet_means_back =
      checks.keeps_rule("a team whose sheet is in is back", rules.sheet_means_back(before, after))
    proved require sheet_means_back

    numbers_are_unique = checks.keeps_rule(
      "no other team in its event ever has a team's number",
      rules.numbers_are_unique(before, after),
    )
    proved require numbers_are_unique

    // Every release has refused this much, however it compared names.
    no_name_is_repeated = checks.keeps_rule(
      "no two teams in an event have exactly the same name",
      rules.no_name_is_repeated(before, after),
    )
    proved require no_name_is_repeated

    courses_are_whole = checks.keeps_rule(
      "every checkpoint has a number of its own, a valley and a word",
      rules.courses_are_whole(before, after),
    )
    proved require courses_are_whole

    valleys_are_distinct = checks.keeps_rule(
      "a valley is in its course only once",
      rules.valleys_are_distinct(before, after),
    )
    proved require valleys_are_distinct
  }
}
