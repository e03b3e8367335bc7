// Starting on rows that an earlier release saved. A scene's start doesn't test the invariants, so
// test/repeated_name.stet does that.
import time
import server/private_rows { Private }
import server/saved_state
import server/scenarios
import server/store
import ../share/announcement { Briefing, Minutes, Name, Phase, Points }
import ../share/course { Checkpoint, CheckpointNumber, Course, Valley }
import ../share/entrant { Entry, Times }
import ./account { joined, signed_in }
import ./courses
import ./desk
import ./fixtures { give_second, record_of, set_times, sheet_of, table_of, timing_of }
import ./main { play }
import ./old_rows { restart_on_old_rows, start_on_old_rows }
import ./results
import ./state { Submission, UserName }
import ./teams
import ./words { Posted, Word }

with scenarios

// ## The saved types from before teams had numbers, with no rules

data Terms { time_limit: Minutes = 240, penalty: Points = 2 }
data Details { name: Name, day: time.Date, briefing: Briefing = "", terms: Terms = Terms {} }

data Event {
  details: Details,
  phase: Phase = :draft,
  course: Course = Course {},
  last_number: Size = 0,
}

data Team { entry: Entry, times: Times = Times {} }

type State {
  names: store.Table<Text, UserName> = store.Table(),
  events: store.Table<Text, Event> = store.Table(),
  words: store.Table<(Text, Int), Private<Word>> = store.Table(),
  teams: store.Table<(Text, Text), Team> = store.Table(),
  sheets: store.Table<(Text, Text), Private<Submission>> = store.Table(),
}

State is store.Tables

State is saved_state.Stored {
  keeps_members = true
  keeps_jobs = true

  fn rules(_before: State, _after: State, edit _tx: saved_state.Tx) {}
}

// Its words, "heather curlew", are worth 130.
fn State.add_event(edit self, id: Str, phase: Phase) {
  var course = Course { valleys: [Valley { id: "v", name: "Miterdale", bonus: 60 }] }
  posted: List<(CheckpointNumber, Word, Points)> = [(1, "heather", 25), (2, "curlew", 45)]
  for (number, word, points) in posted {
    course.checkpoints.push(Checkpoint { number, valley_id: "v", name: "Cairn", clue: "", points })
    @words.put((id, number), Private(id, word))
  }

  day = time.Date { year: 2027, month: 3, day: 1 }
  details = Details { name: "Round", day, terms: Terms { time_limit: 180 } }
  @events.put(id, Event { details, phase, course, last_number: 2 })
}

fn back_at(name: Name, returned_at: Moment, time_out: Duration = 2h) -> Team {
  Team { entry: Entry { name }, times: Times { left_at: returned_at - time_out, returned_at } }
}

// ## Scenes

test "a closed event with look-alike names starts, with a number for each team and its old score" {
  play(() => {
    day_before = Clock.now().round_down(1s) - 24h
    start_on_old_rows<State>(db => {
      db.add_event("e", :closed)
      db.teams.put(("e", "ann"), back_at("Bog Trotters", day_before))
      db.teams.put(("e", "bo"), back_at("Bog  Trotters", day_before, time_out: 3h + 61s))
      for id in ["ann", "bo"] {
        submission = Submission { sheet: sheet_of("heather curlew"), handed_in_at: day_before + 9h }
        db.sheets.put(("e", id), Private(id, submission))
      }
    })

    // The second start changes nothing.
    for is_second in [false, true] {
      if is_second { restart_on_old_rows() }
      olga = signed_in("admin")
      expect olga.send(Server.desk.list("e")).map(it => (it.timing.number, it.timing.entry.name))
        == [(1, "Bog Trotters"), (2, "Bog  Trotters")]
      standings = olga.send(Server.results.show("e"))?.standings else never
      expect standings.map(it => (it.place, it.finish.team_id, it.finish.score.total))
        == [(1, "ann", 130), (2, "bo", 126)]
      expect record_of("e").is_empty()
      expect olga.send(Server.courses.show("e")).words.values()
        == [Posted { first: "heather", second: none }, Posted { first: "curlew", second: none }]
    }
  })
}

test "each event's saved teams are numbered from 1, and a new team comes after them" {
  play(() => {
    start_on_old_rows<State>(db => {
      for event in ["e", "f"] { db.add_event(event, :entries) }
      db.teams.put(("e", "ann"), Team { entry: Entry { name: "Goats" } })
      db.teams.put(("e", "bo"), Team { entry: Entry { name: "Hares" } })
      db.teams.put(("f", "bo"), Team { entry: Entry { name: "Hares" } })
    })

    joined("cy").send(Server.teams.enter("e", Entry { name: "Owls" }))
    expect ["Goats", "Hares", "Owls"].map(name => timing_of("e", name).value.number) == [1, 2, 3]
    expect timing_of("f", "Hares").value.number == 1
  })
}

test "a team that was already back has 15 minutes from its return, even if that's then corrected" {
  play(() => {
    returned_at = Clock.now().round_down(1s) - 10m
    start_on_old_rows<State>(db => {
      db.add_event("e", :underway)
      db.teams.put(("e", "ann"), back_at("Goats", returned_at))
    })

    olga = signed_in("admin")
    expect olga.send(Server.desk.list("e"))[0].sheet_due_at == returned_at + 15m
    set_times("e", "Goats", returned_at - 2h, returned_at + 9m)
    expect olga.send(Server.desk.list("e"))[0].sheet_due_at == returned_at + 15m
  })
}

test "a checkpoint that an earlier release saved can be given a second word" {
  play(() => {
    handed_in_at = Clock.now().round_down(1s)
    start_on_old_rows<State>(db => {
      db.add_event("e", :underway)
      db.teams.put(("e", "ann"), back_at("Goats", handed_in_at))
      submission = Submission { sheet: sheet_of("heather plover"), handed_in_at }
      db.sheets.put(("e", "ann"), Private("ann", submission))
    })

    expect table_of("e") == "1 Goats 25"
    give_second("e", 2, "plover")

    // The saved rows are now a mix of the old kind and the new.
    restart_on_old_rows()
    expect table_of("e") == "1 Goats 130"
  })
}
