// Starting the server on rows that it didn't save itself, such as an earlier release's.
import server/private_rows { Private }
import server/rules
import server/saved_state
import server/scenarios { main_host, send_sigterm, start }
import server/store
import ./state { Event, Ruling, Submission, Team }
import ./words { Posted }

// Stops the server, saves the rows in a new folder, and starts it on that. `S` is the State that
// they're saved as.
pub fn start_on_old_rows<S: saved_state.Stored>(save: pure fn(edit S)) {
  send_sigterm()
  main_host().run_function(() => {
    earlier = saved_state.Database<S>.new()
    with saved_state.Store = earlier.open_in("old", state.store_options) {
      earlier.change(rules.no_caller(), (db, _) => save(edit db))
      earlier.close()
    }
  })

  restart_on_old_rows()
}

// Opens that folder again, with whatever has been saved in it since.
pub fn restart_on_old_rows() { start(["DATA=old"]) }

// Today's saved types, with no rules.
pub type Unchecked {
  pub events: store.Table<Text, Event> = store.Table(),
  pub words: store.Table<(Text, Int), Private<Posted>> = store.Table(),
  pub teams: store.Table<(Text, Text), Team> = store.Table(),
  pub sheets: store.Table<(Text, Text), Private<Submission>> = store.Table(),
  pub rulings: store.Table<(Text, Text), List<Ruling>> = store.Table(),
}

pub Unchecked is store.Tables

pub Unchecked is saved_state.Stored {
  keeps_members = true
  keeps_jobs = true

  fn rules(_before: Unchecked, _after: Unchecked, edit _tx: saved_state.Tx) {}
}
