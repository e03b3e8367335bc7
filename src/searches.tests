// Searching for teams, at the desk and in the standings.
import test_tabs { BrowserTab, css }
import server/scenarios { wait }
import ../share/announcement { Name }
import ./account { signed_in }
import ./fixtures { entered, set_times, six_teams, today_at, underway }
import ./main { play }

with scenarios, test_tabs

// The numbers of the teams that a search lists, from every page.
fn found(tab: BrowserTab, typed: Str) -> List<Int> {
  tab.type("Search", typed)
  wait(1s)
  var numbers = List<Int>()
  loop {
    for label in tab.texts(css("td .team-number")) { numbers.push(label[5..].to_int() else never) }
    if not tab.is_visible("Next page") or tab.is_disabled("Next page") { return numbers }
    tab.click("Next page")
  }
}

test "a number finds its own team among thirty that are out, and no date or time is searched" {
  set_time_limit(2m)
  play(() => {
    event = underway()
    left_at = today_at("09:27:20")
    wait(left_at - Clock.now())
    for size in 1..=30 {
      name = Name.of("B{"a".repeat(size)}") else never
      _ = entered(event, "captain{size}", name)
      set_times(event, name, left_at, none)
    }

    tab = signed_in("admin").open_tab("/events/{event}/desk")
    expect found(tab, "27") == [27] and found(tab, "team 27") == [27]
    expect found(tab, "Team 2") == [2] and found(tab, "20") == [20]
    expect found(tab, "2027").is_empty() and found(tab, "Team 31").is_empty()
    expect found(tab, "On the hill") == List.filled_by(30, i => i + 1)
  })
}

test "the desk finds a team by its name, walkers or status, and the standings by name or number" {
  play(() => {
    tab = signed_in("admin").open_tab("/events/{six_teams()}/desk")
    expect tab.texts(css("td .badge"))
      == ["Waiting", "On the hill", "Overdue", "Back", "Sheet overdue", "Sheet in"]
    expect found(tab, "overdue") == [3, 5]
    expect found(tab, "Sheet overdue") == [5] and found(tab, "Sheet in") == [6]
    expect found(tab, "OATS") == [1, 4] and found(tab, "ann") == [2] and found(tab, "66") == [6]

    tab.click("Results")
    for typed in ["Team 6", "6", "route"] { expect found(tab, typed) == [6] }
    expect found(tab, "Team 5").is_empty()
  })
}

test "a search follows the desk's order, and a number has to be written just so" {
  play(() => {
    tab = signed_in("admin").open_tab("/events/{six_teams()}/desk")
    tab.resize(820, 1180)
    tab.click(css("th button", text: "Team"))
    expect found(tab, "oats") == [1, 4]
    tab.click(css("th button", text: "Team"))
    expect found(tab, "oats") == [4, 1] and found(tab, "team6") == [6]
    expect found(tab, "Team 06").is_empty() and found(tab, "#6").is_empty()
  })
}

// What may be searched for in each of the six teams, at the desk. The first is its name.
const wordings: List<List<Text>> = [
  ["goats", "waiting"],
  ["hares", "ann and al", "on the hill"],
  ["owls", "overdue"],
  ["stoats", "back"],
  ["robins", "sheet overdue"],
  ["route 66", "sheet in"],
]

fn by_hand(typed: Str, is_desk: Bool) -> List<Int> {
  wanted = typed.lower_ascii()
  listed: List<Int> = if is_desk { [1, 2, 3, 4, 5, 6] } else { [6] }
  listed.filter(number => {
    texts = wordings[number - 1]
    wanted == "{number}"
      or wanted == "team {number}"
      or texts[0].contains(wanted)
      or (is_desk and texts.any(text => text.contains(wanted)))
  })
}

// Each word that the rows show, each pair of them both ways round, and the parts of the date.
fn searches_from(rows: [Text]) -> Set<Text> {
  var searches = Set.of(
    "{Clock.now()}".replace("T", "-").replace(":", "-").split('-').list().map(it => Text(it))
  )
  for row in rows {
    words = row.split(' ').list()
    for i, word in words {
      _ = searches.add(word.upper_ascii())
      _ = searches.add(word.first_bytes(2))
      next = words.get(i + 1) else continue
      _ = searches.add("{word} {next}")
      _ = searches.add("{next} {word}")
    }
  }

  searches
}

test "whatever is typed, and whenever, a search lists just the teams that a marshal would pick out" {
  set_time_limit(3m)
  (delay, screen) = (each(0s, 17h + 6m), each("desk", "results"))
  play(() => {
    wait(delay)
    tab = signed_in("admin").open_tab("/events/{six_teams()}/{screen}")
    for typed in searches_from(tab.texts(css("tbody tr"))) {
      expect (typed, found(tab, typed)) == (typed, by_hand(typed, screen == "desk"))
    }
  })
}

test "a search can be cleared when it finds nobody, and follows a status as it changes" {
  play(() => {
    tab = signed_in("admin").open_tab("/events/{six_teams()}/desk")
    expect found(tab, "otters").is_empty() and not tab.is_visible("No team has entered yet.")
    tab.click("Clear filters")
    expect tab.value("Search") == "" and tab.count(css("td .team-number")) == 6

    expect found(tab, "Sheet overdue") == [5]
    wait(16m)
    expect tab.texts(css("td .team-number")) == ["Team 4", "Team 5"]
  })
}

test "a name is found however its case, accents, spaces and invisible characters are typed" {
  play(() => {
    event = underway()
    _ = (entered(event, "ann", "Goats"), entered(event, "bo", "Ar\u{200b}ête  Club, 50%"))
    tab = signed_in("admin").open_tab("/events/{event}/desk")
    for typed in ["ARÊTE CLUB", " arete\u{a0}club ", "are\u{2800}te", "b, 50%"] {
      expect found(tab, typed) == [2]
    }

    expect found(tab, " ") == [1, 2] and found(tab, "club arete").is_empty()
  })
}
