// Warns a marshal of each Send off or Check in that was slow to be confirmed. The server saves the
// time when a press reaches it, which may then be well after the team left or returned.
import json { Json }
import page
import storage
import ./wording

const longest_wait = 5s

data LatePress { key id: Text, button: Text, team: Text, pressed_at: Moment, saved_at: Moment }

LatePress is Json

// These are stored, so that a reload doesn't dismiss them.
live undismissed = storage.slot("late-presses", List<LatePress>())

// `send` gives the time that the server saved. The wait goes by this device's clock alone, so it
// doesn't matter if that differs from the server's.
pub fn send_timed<E>(button: Text, team: Text, send: fn() -> Moment fails E) {
  pressed_at = Clock.now()
  saved_at = await send()
  if Clock.now() - pressed_at > longest_wait {
    late = LatePress { id: page.uuid(), button, team, pressed_at, saved_at }
    @undismissed.change(all => all.push(late))
  }
}

pub view LatePresses() {
  if not @undismissed.value.is_empty() {
    <div class="stack late-presses">
      for press in @undismissed.value {
        LatePress { id, button, team, pressed_at, saved_at } = press
        (pressed, saved) = (wording.time_of_day(pressed_at), wording.time_of_day(saved_at))
        <div class="alert warning late-press" role="alert">
          <p>
            "{button} for {team} was slow to be confirmed. It was pressed at {pressed} by this device's clock, and saved as {saved}. Correct the time if it's wrong."
          </p>
          <button
            aria-label="Dismiss the warning about {team}"
            on.click={@undismissed.change(all => all.retain(it => it.id != id))}
          >
            "Dismiss"
          </button>
        </div>
      }
    </div>
  }
}
