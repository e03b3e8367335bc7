// A checkpoint's second word, as the page takes it and shows it.
import test_tabs { BrowserTab, css }
import server/scenarios { kill, start }
import ../share/detours { Detour }
import ./account { signed_in }
import ./fixtures {
  drafted, expect_soon, finished, give_second, move_on, sheet_of, underway, walked,
}
import ./main { play }
import ./people { invited }
import ./sheets
import ./words { Sheet }

with scenarios, test_tabs

fn save_second_word(tab: BrowserTab, checkpoint: Str, word: Str) {
  tab.click("Edit {checkpoint}")
  tab.type("Second word", word)
  tab.click("Save")
}

test "an organizer adds a second word on the day, and a captain's open breakdown follows" {
  play(() => {
    event = underway()
    hares =
      finished(event, "Hares", 2h + 40m, "bracken dipper crow").open_tab("/events/{event}/team")
    expect hares.is_visible("“crow” isn't the word") and hares.texts(css(".total dd"))[0] == "30"

    office = signed_in("admin").open_tab("/events/{event}")
    save_second_word(office, "Black Sail Pass", "crow")
    expect office.texts(css(".word"))[2..5] == ["raven", "crow", "juniper"]
    expect_soon(hares, "“crow” is right")
    expect hares.texts(css(".total dd")) == ["100", "of a possible 390"]
    expect not hares.screen().contains("raven")

    save_second_word(office, "Black Sail Pass", "")
    expect_soon(hares, "“crow” isn't the word")
    expect hares.texts(css(".total dd"))[0] == "30"
  })
}

test "the detour's verdict follows a second word" {
  play(() => {
    event = underway()
    goats = walked(event, "ann", "Goats", 3h + 24m + 30s)
    typed = sheet_of("- dipper - - - - heather plover")
    goats.send(Server.sheets.hand_in(event, Sheet {
      ..typed,
      detour: Detour { number: 8, minutes: 40 },
    }))

    tab = goats.open_tab("/events/{event}/team")
    expect tab.is_visible("No, it cost 45 points.") and tab.texts(css(".verdict b")) == ["0", "45"]

    give_second(event, 8, "plover")
    expect_soon(tab, "Yes, it gained 55 points.")
    expect tab.texts(css(".verdict b")) == ["100", "45"]
  })
}

test "a checkpoint's form takes a second word, keeps it, refuses a bad one and clears it" {
  play(() => {
    tab = signed_in("admin").open_tab("/events/{drafted()}")
    tab.click("New checkpoint in Miterdale")
    tab.type("Name", "Low Tarn")
    tab.type("Word on the sign", "tarn")
    tab.type("Second word", "llyn")
    tab.click("Add checkpoint")
    expect tab.texts(css(".word"))[8..] == ["tarn", "llyn"]

    tab.click("Edit Low Tarn")
    expect tab.value("Second word") == "llyn"
    tab.type("Where to look", "On the north shore")
    tab.click("Save")
    kill()
    start([])
    tab.reload()
    expect tab.is_visible("On the north shore") and tab.texts(css(".word"))[8..] == ["tarn", "llyn"]

    refusals: List<(Text, Text)> = [
      ("l".repeat(41), "Keep the second word to 40 characters."),
      (
        "\u{200b}",
        "Enter a word that's more than accents and invisible characters, or leave this empty.",
      ),
      ("Slate", "Checkpoint 5 already has that word."),
    ]

    for (word, message) in refusals {
      save_second_word(tab, "Low Tarn", word)
      expect tab.is_visible(message)
      tab.click("Cancel")
      expect tab.texts(css(".word"))[8..] == ["tarn", "llyn"]
    }

    save_second_word(tab, "Low Tarn", "   ")
    expect tab.texts(css(".word"))[8..] == ["tarn"]
    save_second_word(tab, "Low Tarn", "llyn")
    expect tab.texts(css(".word"))[8..] == ["tarn", "llyn"]
    for button in ["Edit Low Tarn", "Remove checkpoint"] { tab.click(button) }
    expect tab.texts(css(".word"))[7..] == ["curlew"]
  })
}

test "correcting the first word keeps a second that's added while the form is open" {
  play(() => {
    event = underway()
    tab = invited("otto", :organizer).0.open_tab("/events/{event}")
    tab.click("Edit Black Sail Pass")
    tab.type("Word on the sign", "rook")
    give_second(event, 3, "crow")

    // The first press only points out the other organizer's change.
    for _ in 0..2 { tab.click("Save") }
    expect tab.texts(css(".word"))[2..5] == ["rook", "crow", "juniper"]
  })
}

test "only after the close do the course and a breakdown that missed it show a team both words" {
  play(() => {
    event = underway()
    give_second(event, 3, "crow")
    goats = finished(event, "Goats", 2h, "bracken dipper rook")
    (course, team) = (goats.open_tab("/events/{event}"), goats.open_tab("/events/{event}/team"))
    for tab in [copy course, copy team] {
      expect not tab.screen().contains("raven") and not tab.screen().contains("crow")
    }

    move_on(event)
    expect_soon(team, "The sign said raven or crow")
    expect team.is_visible("The sign said juniper")
    course.reload()
    expect course.texts(css(".place"))[2].ends_with("raven or crow")
  })
}
