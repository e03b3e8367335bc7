// Inviting someone, who is then mailed a link to choose a password.
import widgets/toasts
import ../../src/people
import ../../src/roles { Role }
import ./layout { Field, FormButtons, FormDialog }

pub view InviteDialog(is_organizer: Bool, on.close) {
  <FormDialog title="An invitation" on.close={on.close()}>
    <form
      on.submit={
        await Server.people.invite(form)
        toasts.show("The invitation is on its way.", kind: :success)
        on.close()
      }
    >
      <Field label="Their name" name="name" required autocomplete="off"/>
      <Field label="Their email" name="email" type="email" required autocomplete="off"/>
      <label>
        "Their role"
        <select name="role">
          for role in Role.all.filter(it => is_organizer or it is :hiker) key role {
            <option value={role}>{role.name}</option>
          }
        </select>
      </label>
      if is_organizer {
        <p class="muted">"An organizer sees the words, and can demote or disable you."</p>
      }
      <FormButtons submit="Invite" on.cancel={on.close()}/>
    </form>
  </FormDialog>
}
