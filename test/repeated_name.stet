// Saves two teams as "Red Kites", and checks that the built server won't start on them. A scene
// can't show this, since a start only tests the rows that another build saved.
import exec
import server/rules
import server/saved_state
import server/store

data Entry { name: Text }
data Team { entry: Entry }

type State { teams: store.Table<(Text, Text), Team> = store.Table() }

State is store.Tables

State is saved_state.Stored {
  fn rules(_before: State, _after: State, edit _tx: saved_state.Tx) {}
}

const database = saved_state.Database<State>.new()

fn named(name: Str) -> Team { Team { entry: Entry { name } } }

fn main() -> u8 {
  with saved_state.Store = database.open_in("data") {
    database.change(rules.no_caller(), (db, _) => {
      db.teams.put(("look-alikes", "ann"), named("Bog Trotters"))
      db.teams.put(("look-alikes", "bo"), named("Bog  Trotters"))
      db.teams.put(("repeats", "ann"), named("Red Kites"))
      db.teams.put(("repeats", "bo"), named("Red Kites"))
    })

    database.close()
  }

  program = Env.get("PROGRAM") else panic("PROGRAM isn't set")
  ran = exec.run("{exec.any_program(program)}", timeout: 1m)
  log = ran.error.utf8_lossy()
  Console.print(log)

  // The check goes through the events in order, and names the one where it stopped.
  is_refused = ran.code() != 0 and log.contains("have exactly the same name")
  if is_refused and log.contains("repeats") and not log.contains("look-alikes") { 0 } else { 1 }
}
