// The desk in windows of every width, measured in a real browser.
import test_tabs { BoundingBox, BrowserTab, css, open_blank_tab }
import time
import server/scenarios { anonymous, checkpoint, wait }
import ../share/announcement { Name }
import ../share/entrant { Entry, Members }
import ./account { joined, mailed_code, sign_in_by_form, signed_in }
import ./fixtures { entered, set_times, six_teams, today_at, underway }
import ./main { play }
import ./people
import ./reset
import ./teams

with scenarios, test_tabs

const buttons = "td button"
const details = "td :is(.team-number, bdi, small, .badge, .clock, .clock > span)"

// Whether all that the desk shows of each team is in the window, and nothing scrolls sideways.
fn fits(tab: BrowserTab, width: Int) -> Bool {
  expect tab.bounding_boxes(css(buttons)).size == 4 * tab.count(css("tbody tr"))
  tab.bounding_boxes(css("td, {details}, {buttons}"))
      .all(box => box.x >= 0.0 and box.x + box.width <= F64(width))
    and not tab.overflows_horizontally(css("html, div:has(> table), td, {details}, {buttons}"))
}

// This tries every tenth pixel, and both sides of each width where the layout changes.
fn widths_that_dont_fit(tab: BrowserTab) -> List<Int> {
  widths = List.filled_by(109, i => 360 + 10 * i) + [768, 769, 1023, 1024, 1152, 1153]
  widths.sorted().filter(width => {
    tab.resize(width, 800)
    not fits(tab, width)
  })
}

// Enters a team whose name and walkers are as long as they may be, and returns its name.
fn longest_entry(event: Str, captain: Str, letter: Str) -> Text {
  name = Name.of(letter.repeat(60)) else never
  members = Members.of(letter.repeat(200)) else never
  joined(captain).send(Server.teams.enter(event, Entry { name, members }))
  name
}

fn open_desk(event: Str, width: Int, height: Int) -> BrowserTab {
  tab = signed_in("admin").open_tab("/events/{event}/desk")
  tab.resize(width, height)
  tab
}

test "on a tablet held upright, a marshal sees whose Check in they press" {
  set_time_limit(2m)
  play(() => {
    tab = open_desk(six_teams(), 820, 1180)
    expect fits(tab, 820)
    number = tab.bounding_box(css(".team-number", text: "Team 2"))
    expect BoundingBox { ..number, width: 820.0 }.overlaps(
      tab.bounding_box("Check in Team 2 (Hares)")
    )
    tab.click("Check in Team 2 (Hares)")
    expect tab.texts(css("td .badge"))
      == ["Waiting", "Back", "Overdue", "Back", "Sheet overdue", "Sheet in"]
    expect fits(tab, 820)
  })
}

test "the desk fits a phone held sideways, and every other width" {
  set_time_limit(3m)
  play(() => {
    tab = open_desk(six_teams(), 1280, 800)
    expect widths_that_dont_fit(tab) == []
    tab.resize(844, 390)
    expect fits(tab, 844)
  })
}

test "a late team's return neither pushes the next one's Check in aside nor moves it down" {
  set_time_limit(2m)
  play(() => {
    (event, start) = (underway(), today_at("09:00:00"))
    for name in ["Goats", "Stoats"] {
      _ = entered(event, name.lower_ascii(), name)
      set_times(event, name, start, none)
    }

    wait(3h + 24m)
    tab = open_desk(event, 820, 1180)
    wait(start + 3h + 24m + 30s - Clock.now())
    expect fits(tab, 820)
    before = tab.bounding_box("Check in Team 2 (Stoats)")
    tab.click("Check in Team 1 (Goats)")
    expect tab.texts(css("tr:first-child .clock > span"))
      == ["3:24:30, 25 min late", "Sheet due 12:39:30 PM"]
    expect fits(tab, 820)
    expect tab.bounding_box("Check in Team 2 (Stoats)") == before
  })
}

test "the desk fits every width with the longest entry, back a day late" {
  set_time_limit(3m)
  play(() => {
    event = six_teams()
    (name, now) = (longest_entry(event, "gil", "m"), Clock.now())
    set_times(event, name, now - 26h - 24m - 30s, now)
    tab = open_desk(event, 820, 1180)
    expect tab.is_visible("26:24:30, 23 h 25 min late")
    expect widths_that_dont_fit(tab) == []
  })
}

test "on a tablet, the desk still fits once it's searched or sorted" {
  set_time_limit(2m)
  play(() => {
    tab = open_desk(six_teams(), 820, 1180)
    tab.type("Search", "oats")
    wait(1s)
    expect tab.texts(css("td .team-number")) == ["Team 1", "Team 4"]
    expect fits(tab, 820)

    tab.type("Search", "")
    wait(1s)
    tab.click(css("th button", text: "Team"))
    expect tab.texts(css("td .team-number")) == [1, 2, 3, 5, 6, 4].map(number => "Team {number}")
    expect fits(tab, 820)
  })
}

test "with its Status column hidden, the desk still finds a status, and fits a tablet" {
  set_time_limit(2m)
  play(() => {
    tab = open_desk(six_teams(), 820, 1180)
    tab.click(css("th button", text: "Team"))
    tab.click("Columns")
    tab.click(css("label", text: "Status"))
    tab.press("escape")
    tab.type("Search", "overdue")
    wait(1s)
    expect tab.count(css("td .badge")) == 0
    expect tab.texts(css("td .team-number")) == ["Team 3", "Team 5"]
    for width in [820, 769] {
      tab.resize(width, 1180)
      expect fits(tab, width)
    }
  })
}

// A browser that's set to Canadian English has longer times, as in "12:39:30 p.m.".
test "the desk fits every width on any device, with the longest of all that it can show" {
  set_time_limit(3m)
  is_touch = each(false, true)
  play(() => {
    wait(3h)
    (event, since) = (six_teams(), checkpoint())

    // A slip in a correction can put a start in any year.
    (ancient, now) = (time.parse("0001-01-01T10:50:50Z"), Clock.now())
    set_times(event, longest_entry(event, "gil", "W"), ancient, none)
    set_times(event, longest_entry(event, "hal", "@"), ancient, now)

    // The marshal's own name is in the bar at the top.
    signed_in("admin").send(Server.people.invite("W".repeat(100), "mia@example.com", :marshal))
    anonymous().send(Server.reset.set_password(mailed_code("mia", since), "a-password"))
    tab = open_blank_tab()
    tab.set_language("en-CA")
    if is_touch { tab.add_touch_screen() }
    tab.visit("/events/{event}/desk")
    sign_in_by_form(tab, "mia", "a-password")
    expect tab.is_visible("12:16:00 p.m.")
    expect widths_that_dont_fit(tab) == []
  })
}
