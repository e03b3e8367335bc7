// What an event, a valley, a checkpoint or a person may be called.
import calls
import ../share/reading

// A name that an earlier release saved may stay as it `was`, even if it would now be refused.
pub fn check_visible(name: Str, was: Str = "") {
  if name != was and not reading.is_visible(name) {
    fail calls.invalid("Enter a name that can be read.", field: "name")
  }
}
