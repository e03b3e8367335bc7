// Signing out, which takes the draft of a sheet off the device, since teams borrow each other's
// phones. site.Config's `erase_unsent_at_sign_out` would also erase it when a session just ends.
import calls

// Setting a password by a mailed link ends the session too, and that erases nothing.
var was_pressed = false

pub view SignOutButton() {
  <button class="ghost" on.click={sign_out()}>"Sign out"</button>
}

fn sign_out() {
  @was_pressed = true
  erase_drafts()
  Server.sign_out("/")
}

// A sheet that's on its way is stored again when it fails, which a sign-out waits for.
task erase_drafts_again {
  await calls.at_sign_out(() => if @was_pressed { erase_drafts() })
}

// These are only the account's own. `drafts.discard` would leave one that's being sent.
fn erase_drafts() {
  for key in Storage.keys(:unsent) { _ = Storage.set(:unsent, key, none) }
}
