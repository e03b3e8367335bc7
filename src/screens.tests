// Each screen about events, drawn in a real browser with the longest text that people may type.
import test_tabs { BrowserTab, css }
import server/scenarios
import ../share/announcement { Details }
import ../share/entrant { Entry }
import ./account { joined, signed_in }
import ./courses { CheckpointForm, ValleyForm }
import ./fixtures {
  allowing, crediting, disqualifying, id_of_team, leaves, move_on, returns, revoking, rule,
  sheet_of, three_valleys, timing_of, underway, walked,
}
import ./main { play }
import ./events
import ./rulings
import ./sheets
import ./teams

fn filler(pattern: Str, size: Int) -> Text { pattern.repeat(size).first_bytes(size) }

fn expect_all_readable(tab: BrowserTab, address: Str) {
  tab.visit(address)
  expect not tab.overflows_horizontally(css("html"))
  expect not tab.overflows_horizontally(
    css("main :is(h1, h2, h3, p, li, small, b, span, bdi.word, a, label)")
  )
}

test "no screen cuts off what someone typed, or is pushed sideways by it"
    with scenarios, test_tabs {
  set_time_limit(3m)
  (pattern, width) = (each("over the stile ", "m"), each(390, 1024, 1280))
  play(() => {
    (olga, ann, name, long) =
      (signed_in("admin"), joined("ann"), filler(pattern, 60), filler(pattern, 200))
    details = Details { ..three_valleys(), name, briefing: filler(pattern, 1_000) }
    event = olga.send(Server.events.create(details))
    valley = olga.send(Server.courses.add_valley(event, ValleyForm { name }))
    checkpoint = CheckpointForm {
      name,
      clue: long,
      word: filler(pattern, 40),
      second_word: filler("n", 40),
    }

    olga.send(Server.courses.add_checkpoint(event, valley, checkpoint))
    move_on(event)
    move_on(event)
    ann.send(Server.teams.enter(event, Entry { name, members: long }))
    leaves(event, name)
    returns(event, name)

    (office, tab) = (olga.open_tab("/"), ann.open_tab("/"))
    office.resize(width, 800)
    tab.resize(width, 800)
    for screen in ["", "/desk", "/results"] {
      expect_all_readable(office, "/events/{event}{screen}")
    }

    office.visit("/events/{event}")
    expect office.count(css(".word")) == 2
    office.click(css(".valley li button"))
    expect_dialog_fits(office, width)

    office.visit("/events/{event}/desk")
    expect office.bounding_boxes(css("td button")).all(box => box.x + box.width <= F64(width))

    for address in ["/", "/events/{event}/team"] { expect_all_readable(tab, address) }

    ann.send(Server.sheets.hand_in(event, sheet_of(filler("w", 40))))
    team_id = timing_of(event, name).value.team_id
    move_on(event)
    for screen in ["", "/team", "/results", "/results/{team_id}"] {
      expect_all_readable(tab, "/events/{event}{screen}")
    }
  })
}

// Everything in the dialog is readable, and in the window.
fn expect_dialog_fits(tab: BrowserTab, width: Int) {
  expect not tab.overflows_horizontally(css("dialog, dialog :is(p, [role=option])"))
  expect tab.bounding_boxes(css("dialog :is(input, select, button, [role=option])"))
    .all(box => box.x >= 0.0 and box.x + box.width <= F64(width))
}

test "the rulings' screens and forms fit a phone, with the longest text" with scenarios, test_tabs {
  set_time_limit(3m)
  (pattern, width) = (each("over the stile ", "m"), each(360, 1280))
  play(() => {
    (event, name, long) = (underway(), filler(pattern, 60), filler(pattern, 200))
    ann = walked(event, "ann", name, 4h)
    ann.send(
      Server.sheets.hand_in(
        event,
        sheet_of("{filler("w", 40)} {filler("w", 40)} {filler("w", 40)}"),
      )
    )
    rule(Server.rulings.void(event, 3, long))
    rule(allowing(event, name, 2, long))
    for call in [crediting(event, name, 2_880), disqualifying(event, name)] { rule(call) }
    rule(Server.rulings.void(event, 4, long))
    rule(revoking(event, 5, long))

    office = signed_in("admin").open_tab("/")
    office.resize(width, 800)
    for screen in ["", "/results", "/results/{id_of_team(event, name)}"] {
      expect_all_readable(office, "/events/{event}{screen}")
    }

    office.click("Allow checkpoint 1")
    expect_dialog_fits(office, width)

    expect_all_readable(office, "/events/{event}/rulings")
    expect office.bounding_boxes(css("td button")).all(box => box.x + box.width <= F64(width))
    office.click("Revoke ruling 2")
    expect_dialog_fits(office, width)
    office.click("Cancel")
    office.click("Allow a checkpoint")
    office.type("Team", "1")
    expect office.count(css("[role=option]")) == 1
    expect_dialog_fits(office, width)
  })
}
