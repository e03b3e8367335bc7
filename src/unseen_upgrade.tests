// Starting on rows that were saved while the Braille blank counted as a letter.
import calls { Edit }
import test_tabs { css }
import server/backend { fake_user }
import server/private_rows { Private }
import server/scenarios
import ../share/announcement { Name }
import ../share/entrant { Entry, Times }
import ./account { signed_in }
import ./courses
import ./fixtures { editing, sheet_of, three_valleys, underway }
import ./main { play }
import ./old_rows { Unchecked, start_on_old_rows }
import ./state { Event, Note, Ruling, State, Submission, Team, whole_course }
import ./teams
import ./words { Posted }

with scenarios

const names: List<Name> = ["Goats", "Goats\u{2800}", "\u{2800}"]

// Restarts the server on a copy of the usual event, whose id is "e".
fn start_on_braille_blanks() {
  (shown, at) =
    (signed_in("admin").send(Server.courses.show(underway())), Clock.now().round_down(1s))
  start_on_old_rows<Unchecked>(db => {
    var event = Event {
      details: three_valleys(),
      phase: :underway,
      course: shown.course,
      last_number: 8,
    }

    event.course.checkpoints[7].name = "\u{2800}"
    db.events.put("e", event)
    for number, posted in shown.words { db.words.put(("e", number), Private("e", posted)) }
    db.words.put(("e", 8), Private("e", Posted { first: "\u{2800}" }))

    times = Times { left_at: at - 2h, returned_at: at }
    for i, name in names {
      db.teams.put(("e", "{i}"), Team { entry: Entry { name }, times })
    }

    submission = Submission { sheet: sheet_of("- - raven\u{2800}"), handed_in_at: at }
    db.sheets.put(("e", "0"), Private("0", submission))

    made = Private("e", Note { reason: "\u{2800}", author_id: "olga", at })
    db.rulings.put(("e", whole_course), [Ruling { number: 1, decision: :void(1), made }])
  })
}

test "names, words and reasons that would now be refused still open, and old sheets are rescored"
    with test_tabs {
  play(() => {
    start_on_braille_blanks()
    tab = signed_in("admin").open_tab("/events/e")
    expect tab.texts(css(".word")).last() == "\u{2800}"
    tab.click("Marshal's desk")
    expect tab.texts(css(".team-name bdi")) == ["Goats", "Goats\u{2800}", "\u{2800}"]
    tab.click("Rulings")
    expect tab.texts(css(".note > bdi")) == ["\u{2800}"]
    tab.click("Results")
    expect tab.texts(css("td")) == ["1. Team 1 Goats", "2:00:00", "40", "0", "0", "40"]
  })
}

test "two saved teams whose names now count as the same can each still change their walkers" {
  var db = State {}
  db.events.put("e", Event { details: three_valleys(), phase: :entries })
  for i, name in names {
    db.teams.put(("e", "{i}"), Team { entry: Entry { name }, number: i + 1 })
  }

  for i, name in names {
    edited = Entry { name, members: "Ann and Al" }
    expect teams.update(fake_user("{i}"), edit db, "e", Edit.of(Entry { name }, edited)) == edited
  }
}

test "a saved checkpoint whose name and word would now be refused can have its word corrected" {
  play(() => {
    start_on_braille_blanks()
    expect signed_in("admin").send(editing("e", 8, it => { it.word = "curlew" })).name == "\u{2800}"
  })
}
