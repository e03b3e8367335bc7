// Characters that can't be seen count for nothing, wherever they're typed.
import server/scenarios
import ../share/entrant { Entry }
import ./account { joined, signed_in }
import ./fixtures {
  entered, finished, rewording_sty_head, seconding, total_of, underway,
}
import ./main { play }
import ./rulings
import ./teams

with scenarios

const blanks: List<Text> = ["\u{2800}", "\u{fffb}", "\u{fffc}", "\u{1}"]

test "a word still scores with a character that can't be seen" {
  blank = each(blanks)
  play(() => {
    event = underway()
    expect total_of(finished(event, "Goats", 2h, "- - raven{blank}"), event) == 40
    expect total_of(finished(event, "Hares", 2h, "- - ra{blank}ven"), event) == 40
  })
}

test "a character that can't be seen isn't a name, a word or a reason, and makes no name new" {
  blank = each(blanks)
  play(() => {
    (olga, bo, event) = (signed_in("admin"), joined("bo"), underway())
    _ = entered(event, "ann", "Goats")
    expect bo.send(Server.teams.enter(event, Entry { name: "Goats{blank}" })) fails e
      and e.message == "Another team has that name."
    expect bo.send(Server.teams.enter(event, Entry { name: blank })) fails e
      and e.message == "Enter a name that can be read."
    expect olga.send(rewording_sty_head(event, blank)) fails e
      and e.message.starts_with("Enter a word that's more than spaces")
    expect olga.send(seconding(event, 5, blank)) fails e
      and e.message.starts_with("Enter a word that's more than accents")
    expect olga.send(Server.rulings.void(event, 5, blank)) fails e
      and e.message == "Enter a reason that can be read."
  })
}

test "a word of one Braille letter is taken, and scores when it's typed" {
  play(() => {
    event = underway()
    _ = signed_in("admin").send(rewording_sty_head(event, "\u{2801}"))
    expect total_of(finished(event, "Goats", 2h, "- - - - \u{2801}"), event) == 35
    expect total_of(finished(event, "Hares", 2h, "- - - - \u{2802}"), event) == 0
  })
}
