// When a sheet is due, and who can change that.
import server/scenarios { wait }
import ./fixtures { sheet_of, underway, walked }
import ./main { play }
import ./sheets
import ./teams

with scenarios

test "a team can't check in, go back out for more words, and hand them in" {
  play(() => {
    event = underway()
    ann = walked(event, "ann", "Goats", 2h)
    wait(1h)
    expect ann.send(Server.sheets.hand_in(event, sheet_of("bracken dipper raven"))) fails e
      and e.message.contains("See a marshal")
    expect ann.send(Server.teams.mine(event)).breakdown is none
  })
}
