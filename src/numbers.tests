// Each team has a number, which is shown wherever the team is named.
import test_tabs { css }
import server/scenarios
import ./account { signed_in }
import ./fixtures { entered, underway }
import ./main { play }

with scenarios

const look_alike = "R\u{435}d Kites"  // Its е is Cyrillic.

test "a marshal can tell apart two teams whose names look the same" with test_tabs {
  play(() => {
    event = underway()
    _ = (entered(event, "ann", "Red Kites"), entered(event, "bo", look_alike))
    desk = signed_in("admin").open_tab("/events/{event}/desk")
    as_read = desk.texts(css("tbody tr")).map(row => row.replace("\u{435}", "e"))
    expect as_read.size == 2 and as_read[0] != as_read[1]
  })
}
