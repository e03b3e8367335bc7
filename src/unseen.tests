// Characters that can't be seen count for nothing, wherever they're typed.
import calls { Edit }
import test_tabs
import server/scenarios { anonymous }
import ../share/announcement { Details }
import ../share/entrant { Entry }
import ./account { joined, signed_in }
import ./courses { CheckpointForm, ValleyForm }
import ./events
import ./fixtures {
  breakdown_for, drafted, editing, entered, finished, hand_in_by_form, rewording_sty_head,
  seconding, three_valleys, total_of, underway, walked,
}
import ./main { play }
import ./people
import ./rulings
import ./teams

with scenarios

const blanks: List<Text> = ["\u{2800}", "\u{fffb}", "\u{fffc}", "\u{1}"]

test "a word still scores with a character that can't be seen" {
  blank = each(blanks)
  play(() => {
    event = underway()
    expect total_of(finished(event, "Goats", 2h, "- - raven{blank}"), event) == 40
    expect total_of(finished(event, "Hares", 2h, "- - ra{blank}ven"), event) == 40
  })
}

test "a character that can't be seen isn't a name, a word or a reason, and makes no name new" {
  blank = each(blanks)
  play(() => {
    (olga, bo, event) = (signed_in("admin"), joined("bo"), underway())
    _ = entered(event, "ann", "Goats")
    expect bo.send(Server.teams.enter(event, Entry { name: "Goats{blank}" })) fails e
      and e.message == "Another team has that name."
    expect bo.send(Server.teams.enter(event, Entry { name: blank })) fails e
      and e.message == "Enter a name that can be read."
    expect olga.send(rewording_sty_head(event, blank)) fails e
      and e.message.starts_with("Enter a word that's more than spaces")
    expect olga.send(seconding(event, 5, blank)) fails e
      and e.message.starts_with("Enter a word that's more than accents")
    expect olga.send(Server.rulings.void(event, 5, blank)) fails e
      and e.message == "Enter a reason that can be read."
  })
}

test "a word of one Braille letter is taken, and scores when it's typed" {
  play(() => {
    event = underway()
    _ = signed_in("admin").send(rewording_sty_head(event, "\u{2801}"))
    expect total_of(finished(event, "Goats", 2h, "- - - - \u{2801}"), event) == 35
    expect total_of(finished(event, "Hares", 2h, "- - - - \u{2802}"), event) == 0
  })
}

test "nothing else can be named with just a character that can't be seen" {
  name = each(blanks)
  play(() => {
    (olga, event, details) = (signed_in("admin"), drafted(), Details { ..three_valleys(), name })
    valley = copy olga.send(Server.courses.show(event)).course.valleys[0]
    (was, now) = (ValleyForm { name: valley.name, bonus: valley.bonus }, ValleyForm { name })
    replies = [
      olga.post_call(Server.events.create(details)),
      olga.post_call(Server.events.update(event, Edit.of(three_valleys(), details))),
      olga.post_call(Server.courses.add_valley(event, now)),
      olga.post_call(Server.courses.update_valley(event, valley.id, Edit.of(was, now))),
      olga.post_call(Server.courses.add_checkpoint(event, valley.id, CheckpointForm {
        name,
        word: "otter",
      })),
      olga.post_call(editing(event, 1, it => { it.name = name })),
      olga.post_call(Server.people.invite(name, "ann@example.com", :hiker)),
      anonymous().post_call(Server.account.join(name, "bo@example.com", "a-password", none)),
    ]

    for reply in replies { expect reply.contains("Enter a name that can be read.") }
  })
}

test "an accent with no letter can name anything but a team, and isn't a word or a reason" {
  play(() => {
    (olga, name) = (signed_in("admin"), "\u{301}")
    draft = olga.send(Server.events.create(Details { ..three_valleys(), name }))
    valley_id = olga.send(Server.courses.add_valley(draft, ValleyForm { name }))
    olga.send(Server.courses.add_checkpoint(draft, valley_id, CheckpointForm { name, word: "yew" }))
    olga.send(Server.people.invite(name, "ann@example.com", :hiker))
    expect anonymous()
      .send(Server.account.join(name, "cy@example.com", "a-password", none)) succeeds

    event = underway()
    expect joined("bo").send(Server.teams.enter(event, Entry { name })) fails e
      and e.message == "Enter a name that can be read."
    expect olga.send(rewording_sty_head(event, name)) fails e
      and e.message == "Enter a word that's more than spaces and accents."
    expect olga.send(Server.rulings.void(event, 5, name)) fails e
      and e.message == "Enter a reason that can be read."
  })
}

test "a box with just a character that can't be seen isn't filled in" with test_tabs {
  play(() => {
    event = underway()
    ann = walked(event, "ann", "Goats", 2h)
    tab = ann.open_tab("/events/{event}/team")
    tab.paste("Sty Head", each("\u{200b}", "\u{2800}", "\u{fffb} \u{fffc}"))
    expect tab.value("Sty Head") != "" and tab.is_visible("0 of 8 checkpoints filled in")
    hand_in_by_form(tab)
    expect breakdown_for(ann, event)?.sheet.words.size == 0
  })
}
