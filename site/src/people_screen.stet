// The staff's list of accounts. For anyone else the query is refused, and they get the error page.
import icons { Icon }
import extra/data_table
import widgets/dialog
import widgets/menus
import ../../src/account
import ../../src/people { Person }
import ../../src/roles { Role }
import ./invite_dialog { InviteDialog }
import ./layout { Shell }

view PeopleScreen() at "/people" in Shell {
  live everyone = await Server.people.list()
  live me = await Server.account.me()
  live is_organizer = @me.role is :organizer
  var is_inviting = false

  <title>"People"</title>
  <header>
    <hgroup>
      <h1>"People"</h1>
      <p>"Organizers set the courses, marshals time the teams, and hikers enter them."</p>
    </hgroup>
    <button class="primary" on.click={@is_inviting = true}>
      <Icon name={icons.plus}/>"Invite someone"
    </button>
  </header>
  <PeopleTable everyone={@everyone} is_organizer={@is_organizer}/>
  if @is_inviting {
    <InviteDialog is_organizer={@is_organizer} on.close={@is_inviting = false}/>
  }
}

view PeopleTable(everyone: List<Person>, is_organizer: Bool) {
  live columns = [
    data_table.column("name", "Name", cell_class: "wrap", also_shows: ["email"]),
    data_table.column("role", "Role", filter: true),
    data_table.actions_column("Changes"),
  ]
  live table = data_table.table(everyone, person => person.id, @columns, default_sort: "name")

  <data_table.DataTable table={@table} label="People">
    view cell(person, field) {
      match field {
        "name" => <div class="two-lines"><b>{person.name}</b><small>{person.email}</small></div>
        "role" => <RoleBadges person={person}/>
        else => {
          if person.may_change {
            <PersonMenu person={person} is_organizer={is_organizer}/>
          }
        }
      }
    }
  </data_table.DataTable>
}

view RoleBadges(person: Person) {
  <div class="row">
    match person.role {
      :hiker => <span class="badge">"Hiker"</span>
      :marshal => <span class="badge hue-1">"Marshal"</span>
      :organizer => <span class="badge primary">"Organizer"</span>
    }
    if person.is_invited { <span class="status warning">"Invited"</span> }
    if person.is_disabled { <span class="status danger">"Disabled"</span> }
  </div>
}

view PersonMenu(person: Person, is_organizer: Bool) {
  // Taking the role back can't make someone forget the words, so a slip here has to be caught.
  fn give(role: Role) {
    question = "Make {person.name} an organizer?"
    warning = "They'll see the words of every event that they have no team in, and can demote you."
    if role is not :organizer or await dialog.confirm(question, detail: warning, accept: "Do it") {
      await Server.people.set_role(person.id, role)
    }
  }

  <menus.Menu class="ghost icon" aria-label="Change {person.email}">
    view label() { <Icon name={icons.ellipsis}/> }
    for role in Role.all.filter(it => is_organizer and it != person.role) key role {
      <menus.MenuItem on.click={await give(role)}>"Make {role.name}"</menus.MenuItem>
    }
    <menus.MenuItem on.click={await Server.people.set_disabled(person.id, not person.is_disabled)}>
      if person.is_disabled { "Enable" } else { "Disable" }
    </menus.MenuItem>
    if person.is_invited {
      <menus.MenuItem on.click={await Server.people.withdraw(person.id)}>
        "Withdraw invitation"
      </menus.MenuItem>
    }
  </menus.Menu>
}
