// The desk in windows of every width, measured in a real browser.
import test_tabs { BrowserTab, css }
import server/scenarios
import ./account { signed_in }
import ./fixtures { six_teams }
import ./main { play }

with scenarios, test_tabs

const buttons = "td button"
const details = "td :is(.team-number, bdi, small, .badge, .clock, .clock > span)"

// All that the desk shows of each team is in the window, and nothing scrolls sideways.
fn expect_fits(tab: BrowserTab, width: Int) {
  expect tab.bounding_boxes(css(buttons)).size == 4 * tab.count(css("tbody tr"))
  is_in_window = tab.bounding_boxes(css("td, {details}, {buttons}"))
    .all(box => box.x >= 0.0 and box.x + box.width <= F64(width))
  expect (width, is_in_window) == (width, true)
  for boxes in ["html", "div:has(> table)", "td, {details}, {buttons}"] {
    expect (width, boxes, tab.overflows_horizontally(css(boxes))) == (width, boxes, false)
  }
}

fn open_desk(event: Str, width: Int, height: Int) -> BrowserTab {
  tab = signed_in("admin").open_tab("/events/{event}/desk")
  tab.resize(width, height)
  tab
}

test "on a tablet held upright, a marshal sees whose Check in they press" {
  set_time_limit(2m)
  play(() => {
    tab = open_desk(six_teams(), 820, 1180)
    expect_fits(tab, 820)
    tab.click("Check in Team 2 (Hares)")
    expect tab.texts(css("td .badge"))
      == ["Waiting", "Back", "Overdue", "Back", "Sheet overdue", "Sheet in"]
    expect_fits(tab, 820)
  })
}
