// Plays the small event in README.md, step by step. Change the two together.
import test_tabs { BrowserTab, css, open_tab }
import server/scenarios
import ./account { join_by_form, sign_in_by_form }
import ./fixtures { expect_soon, hand_in_by_form }
import ./main { play }

with scenarios, test_tabs

fn join_and_enter(tab: BrowserTab, captain: Str, team: Str) {
  join_by_form(tab, captain)
  for link in ["Spring Round", "Enter a team"] { tab.click(link) }
  tab.type("Team name", team)
  tab.click("Enter this event")
}

fn fill_in_sheet(tab: BrowserTab, at_bridge: Str, at_falls: Str) {
  expect_soon(tab, "Hand in sheet")
  tab.type("Bridge", at_bridge)
  tab.type("Falls", at_falls)
  hand_in_by_form(tab)
}

test "the README's event runs as it's shown" {
  set_time_limit(3m)
  play(() => {
    (office, phone) = (open_tab("/"), open_tab("/", browser: "private"))
    sign_in_by_form(office, "admin", "a-password")
    office.click("New event")
    office.type("Name", "Spring Round")
    office.type("Day", "2027-03-01")
    office.type("Time limit, in minutes", "60")
    office.type("Points lost per late minute", "2")
    office.click("Create event")

    office.click("New valley")
    office.type("Name", "Mosedale")
    office.type("Bonus for the whole set", "30")
    office.click("Add valley")
    for (name, points, word) in [("Bridge", 10, "bracken"), ("Falls", 20, "dipper")] {
      office.click("New checkpoint in Mosedale")
      office.type("Name", name)
      office.type("Points", "{points}")
      office.type("Word on the sign", word)
      office.click("Add checkpoint")
    }

    for button in ["Open entries", "Open them", "Start the event", "Start it"] {
      office.click(button)
    }

    join_and_enter(phone, "ann", "Goats")
    office.click("Marshal's desk")
    for press in ["Send off", "Check in"] { office.click("{press} Team 1 (Goats)") }
    fill_in_sheet(phone, "bracken", "heron")
    expect phone.is_visible("“heron” isn't the word") and phone.texts(css(".total dd"))[0] == "10"

    phone.click("Sign out")
    join_and_enter(phone, "bo", "Hares")
    expect_soon(office, "Hares")
    office.click("Correct the times of Team 2 (Hares)")
    office.type("Left at", "2027-02-28T09:00:00")
    office.type("Returned at", "2027-02-28T10:04:30")
    office.click("Save times")
    fill_in_sheet(phone, "bracken", "dipper")

    for button in ["Course", "Close the event", "Close it"] { office.click(button) }
    phone.click("Results")
    cells = phone.texts(css("td"))
    expect cells[..6] == ["1. Team 2 Hares", "1:04:30", "30", "+30", "−10", "50"]
    expect cells[6] == "2. Team 1 Goats" and cells[7].starts_with("0:00:")
    expect cells[8..] == ["10", "0", "0", "10"]
  })
}
