// The event that the scenes share, and every helper that more than one file of them needs. Those
// for accounts are in account.tests and people.tests.
import calls { Edit, ExportCall, Seen }
import test_tabs { BrowserTab, css }
import time
import server/scenarios { TestClient, becomes_true, wait }
import ../share/announcement { Details, HandInMinutes, Minutes, Terms }
import ../share/course { CheckpointNumber }
import ../share/decisions { Reason }
import ../share/entrant { Entry }
import ./account { joined, signed_in }
import ./courses { CheckpointForm, SecondWord, ValleyForm }
import ./desk { TimesForm, Timing }
import ./events
import ./phases
import ./results
import ./rulings { ListedRuling }
import ./sheets { Breakdown }
import ./teams
import ./words { Sheet, Word }

// ## Events

// It's on the day that a scene starts. Teams have three hours, and lose 2 points a minute.
pub fn three_valleys() -> Details {
  Details {
    name: "Three Valleys Round",
    day: time.Date { year: 2027, month: 3, day: 1 },
    briefing: "Start and finish at the Wasdale village hall. Carry a map, a whistle and a pencil.",
    terms: Terms { time_limit: 180, penalty: 2 },
  }
}

// The checkpoints are numbered from 1 in this order. All of them and the bonuses come to 390.
const valleys: List<(ValleyForm, List<CheckpointForm>)> = [
  (
    ValleyForm { name: "Mosedale", bonus: 30 },
    [
      CheckpointForm {
        name: "Packhorse Bridge",
        clue: "Under the arch",
        points: 10,
        word: "bracken",
      },
      CheckpointForm {
        name: "Ritson's Force",
        clue: "By the lower pool",
        points: 20,
        word: "dipper",
      },
      CheckpointForm {
        name: "Black Sail Pass",
        clue: "On the iron gate",
        points: 40,
        word: "raven",
      },
    ],
  ),
  (
    ValleyForm { name: "Lingmell Beck", bonus: 50 },
    [
      CheckpointForm { name: "Emerald Pool", clue: "On the rowan", points: 15, word: "juniper" },
      CheckpointForm { name: "Sty Head", clue: "Behind the rescue box", points: 35, word: "slate" },
      CheckpointForm { name: "Napes Needle", clue: "At its foot", points: 60, word: "arête" },
    ],
  ),
  (
    ValleyForm { name: "Miterdale", bonus: 60 },
    [
      CheckpointForm {
        name: "Maiden Castle",
        clue: "In the stone ring",
        points: 25,
        word: "heather",
      },
      CheckpointForm { name: "Burnmoor Tarn", clue: "At the outflow", points: 45, word: "curlew" },
    ],
  ),
]

// Has the organizer set up the event and its course, and returns its id.
pub fn drafted() -> Text { drafted_as(three_valleys(), valleys) }

fn drafted_as(details: Details, course: [(ValleyForm, List<CheckpointForm>)]) -> Text {
  olga = signed_in("admin")
  event = olga.send(Server.events.create(details))
  for (valley, checkpoints) in course {
    valley_id = olga.send(Server.courses.add_valley(event, valley))
    for checkpoint in checkpoints {
      olga.send(Server.courses.add_checkpoint(event, valley_id, checkpoint))
    }
  }

  event
}

// Has the organizer take the event to its next phase.
pub fn move_on(event: Str) {
  olga = signed_in("admin")
  olga.send(Server.phases.advance(Seen.of(olga.send(Server.events.overview(event)).progress)))
}

pub fn underway() -> Text {
  event = drafted()
  move_on(event)
  move_on(event)
  event
}

// Like `underway`, but with only Miterdale, whose words "heather curlew" are worth 130.
pub fn short_round(hand_in_time: HandInMinutes = 15) -> Text {
  var details = three_valleys()
  details.terms.hand_in_time = hand_in_time
  event = drafted_as(details, valleys[2..])
  move_on(event)
  move_on(event)
  event
}

// ## Words

pub fn rewording_sty_head(event: Str, word: Word) -> ExportCall<CheckpointForm> {
  saved = valleys[1].1[1]
  Server.courses.update_checkpoint(event, 5, Edit.of(saved, CheckpointForm { ..saved, word }))
}

// The call that an organizer sends by opening a checkpoint's form now, editing it and saving.
pub fn editing(
  event: Str,
  number: CheckpointNumber,
  change: fn(edit CheckpointForm),
) -> ExportCall<CheckpointForm> {
  shown = signed_in("admin").send(Server.courses.show(event))
  checkpoint = shown.course.checkpoints.first_where(it => it.number == number) else never
  posted = shown.words.get(number) else never
  saved = CheckpointForm {
    name: checkpoint.name,
    clue: checkpoint.clue,
    points: checkpoint.points,
    word: posted.first,
    second_word: posted.second else "",
  }

  var typed = copy saved
  change(edit typed)
  Server.courses.update_checkpoint(event, number, Edit.of(saved, typed))
}

pub fn seconding(
  event: Str,
  number: CheckpointNumber,
  word: SecondWord,
) -> ExportCall<CheckpointForm> {
  editing(event, number, it => { it.second_word = word })
}

pub fn give_second(event: Str, number: CheckpointNumber, word: SecondWord) {
  _ = signed_in("admin").send(seconding(event, number, word))
}

// ## Teams and their times

// Has someone join and enter a team.
pub fn entered(event: Str, captain: Str, name: Str) -> TestClient {
  client = joined(captain)
  client.send(Server.teams.enter(event, Entry { name }))
  client
}

pub fn timing_of(event: Str, team: Str) -> Seen<Timing> {
  timings = signed_in("admin").send(Server.desk.list(event)).map(it => it.timing)
  Seen.of(timings.first_where(it => it.entry.name == team) else panic("no such team"))
}

pub fn id_of_team(event: Str, team: Str) -> Text { timing_of(event, team).value.team_id }

// The call that replaces the times that a marshal saw.
pub fn correction(
  event: Str,
  seen: Seen<Timing>,
  left_at: Moment?,
  returned_at: Moment?,
) -> ExportCall<TimesForm> {
  Timing { team_id, times, .. } = seen.value
  began = TimesForm { left_at: times.left_at, returned_at: times.returned_at }
  Server.desk.correct(event, team_id, Edit.of(began, TimesForm { left_at, returned_at }))
}

// Has the organizer type in a team's times.
pub fn set_times(event: Str, team: Str, left_at: Moment?, returned_at: Moment?) {
  _ = signed_in("admin").send(correction(event, timing_of(event, team), left_at, returned_at))
}

pub fn leaves(event: Str, team: Str) {
  _ = signed_in("admin").send(Server.desk.send_off(event, timing_of(event, team)))
}

pub fn returns(event: Str, team: Str) {
  _ = signed_in("admin").send(Server.desk.check_in(event, timing_of(event, team)))
}

// Returns the captain of a new team that has just come back.
pub fn walked(event: Str, captain: Str, team: Str, time_out: Duration) -> TestClient {
  (client, now) = (entered(event, captain, team), Clock.now())
  set_times(event, team, now - time_out, now)
  client
}

// Returns the captain of a new team whose sheet is in.
pub fn finished(event: Str, team: Str, time_out: Duration, typed: Str) -> TestClient {
  captain = walked(event, team.lower_ascii(), team, time_out)
  captain.send(Server.sheets.hand_in(event, sheet_of(typed)))
  captain
}

// Teams 1 to 6 have each status in turn.
pub fn six_teams() -> Text {
  event = underway()
  _ = entered(event, "ann", "Goats")
  joined("bo").send(Server.teams.enter(event, Entry { name: "Hares", members: "Ann and Al" }))
  _ = (
    entered(event, "cy", "Owls"),
    entered(event, "di", "Stoats"),
    walked(event, "ed", "Robins", 2h),
  )
  wait(16m)
  leaves(event, "Hares")
  now = Clock.now()
  set_times(event, "Owls", now - 4h, none)
  set_times(event, "Stoats", now - 2h, now)
  walked(event, "flo", "Route 66", 2h).send(Server.sheets.hand_in(event, sheet_of("bracken")))
  event
}

// ## Sheets and scores

// `typed` has a word for each checkpoint in turn, or "-" for one that's left out.
pub fn sheet_of(typed: Str) -> Sheet {
  var sheet = Sheet { words: Map() }
  for i, word in typed.split(' ').list() {
    if word != "-" { sheet.words[i + 1] = word }
  }

  sheet
}

// Presses the button on a sheet, and says yes to its question.
pub fn hand_in_by_form(tab: BrowserTab) {
  tab.click("Hand in sheet")
  tab.click("Hand it in")
}

// The captain's own breakdown, which is none until their sheet is in.
pub fn breakdown_for(captain: TestClient, event: Str) -> Breakdown? {
  captain.send(Server.teams.mine(event)).breakdown
}

pub fn total_of(captain: TestClient, event: Str) -> Int? {
  breakdown_for(captain, event)?.score.total
}

// Each team's place, name and total, as an organizer sees them.
pub fn table_of(event: Str) -> Text {
  standings = signed_in("admin").send(Server.results.show(event))?.standings else never
  standings.map(it => "{it.place} {it.finish.entry.name} {it.finish.score.total}").join(", ")
}

// ## Rulings

// Has the organizer make or revoke a ruling.
pub fn rule(call: ExportCall<()>) { signed_in("admin").send(call) }

pub fn allowing(
  event: Str,
  team: Str,
  number: CheckpointNumber,
  reason: Reason = "A slip",
) -> ExportCall<()> {
  Server.rulings.allow(event, id_of_team(event, team), number, reason)
}

pub fn crediting(event: Str, team: Str, minutes: Minutes) -> ExportCall<()> {
  Server.rulings.credit(event, id_of_team(event, team), minutes, "Stopped for a casualty")
}

pub fn disqualifying(event: Str, team: Str) -> ExportCall<()> {
  Server.rulings.disqualify(event, id_of_team(event, team), "Took the bus")
}

pub fn record_of(event: Str) -> List<ListedRuling> {
  signed_in("admin").send(Server.rulings.list(event)) else never
}

pub fn revoking(event: Str, number: Size, reason: Reason = "A mistake") -> ExportCall<()> {
  Server.rulings.revoke(event, record_of(event)[number - 1].subject, number, reason)
}

// ## The clock

// A time on the day that a scene starts, in UTC.
pub fn today_at(time_of_day: Str) -> Moment {
  time.parse("2027-03-01T{time_of_day}Z") else panic("not a time")
}

// Waits for a new second and returns it, so that a call that's sent next is stamped with it.
pub fn next_second() -> Moment {
  wait(Clock.now().round_down(1s) + 1s - Clock.now())
  Clock.now().round_down(1s)
}

// For a screen that has to follow someone else's change.
pub fn expect_soon(tab: BrowserTab, text: Str) {
  expect becomes_true(1m, () => tab.has_text(css("main"), text))
}
