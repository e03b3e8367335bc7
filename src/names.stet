// What an event, a valley, a checkpoint or a person may be called.
import calls
import ../share/unseen

// This isn't in a name's type, since one that an earlier release saved has to open, and may stay as
// it `was`.
pub fn check_visible(name: Str, was: Str = "") {
  if name != was and unseen.looks_blank(name) {
    fail calls.invalid("Enter a name that can be read.", field: "name")
  }
}
