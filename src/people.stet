// What marshals and organizers do to other people's accounts. Each can change those of a lower
// rank, and organizers can also demote or disable each other. Nobody can change their own, so an
// organizer is always left. Someone with a team in an event can't change any until it closes.
//
// Nothing here sets a password or an address, since whoever can do that can sign in as anyone, and
// read what's private to them. People choose their own passwords, by a link that's mailed to them.
import fields
import server/backend { After, Staff, Tx }
import server/members
import server/password_reset
import ./access
import ./account
import ./account { UserName }
import ./account_mail
import ./names
import ./on_record
import ./roles
import ./roles { Role }
import ./state { database, State }

// If the role went to whoever joined first, a stranger could take over a new server. If no admin
// can sign in, a new ADMIN_EMAIL adds another, who can then disable the old ones.
pub fn add_first_admin() {
  members.add_admin_from_env_with(
    "ADMIN_EMAIL",
    "ADMIN_PASSWORD",
    database,
    Role.organizer.rank(),
    (draft, admin) => { draft.state.names.insert(admin.id, "Organizer") },
  )
}

pub data Person {
  key id: Text,
  name: Text,
  email: Text,
  role: Role,
  is_invited: Bool,
  is_disabled: Bool,
  may_change: Bool,
}

pub Person is fields.Fields

export query list(staff: Staff) -> List<Person> {
  database.members().list().items.map(member => Person {
    id: member.id,
    name: account.name_of(database.state(), member.id),
    email: member.name,
    role: roles.with_rank(member.role),
    is_invited: member.invited,
    is_disabled: member.disabled,
    may_change: member.role < staff.role
      or (member.role == staff.role
        and staff.role >= Role.organizer.rank()
        and member.id != staff.id),
  })
}

// Adds a member, and mails them a link. Until they've used it, inviting them again sends a new one.
// Checking the mail settings needs a port, which a transaction can't use. So this returns `After`,
// and Invitation's `save` is the transaction.
export mutation invite(_: Staff, name: UserName, email: Text, role: Role) -> After<Invitation, ()> {
  names.check_visible(name)
  account_mail.check_can_send()
  After(Invitation { name, email, role })
}

data Invitation { name: UserName, email: Text, role: Role }

Invitation is backend.Change {
  fn save(self, staff: Staff, edit db: State, edit tx: Tx) {
    if @role is not :hiker { roles.check_at_least(staff.role, :organizer) }
    permission = access.over_accounts(db, staff)
    member = password_reset.invite(edit tx, @email, permission, database)
    give_role(edit db, edit tx, member.id, @role, permission)
    db.names.put(member.id, @name)
  }
}

// Removes someone who hasn't accepted, which ends their link and frees their address.
export mutation withdraw(staff: Staff, edit db: State, edit tx: Tx, id: Text) {
  members.withdraw_invitation(edit tx, id, access.over_accounts(db, staff), database)
  db.names.remove(id)
}

export mutation set_role(staff: Staff, edit db: State, edit tx: Tx, id: Text, role: Role) {
  roles.check_at_least(staff.role, :organizer)
  give_role(edit db, edit tx, id, role, access.over_accounts(db, staff))
}

// Every change of role is made here, so that no event misses an organizer who stands down.
pub fn give_role(edit db: State, edit tx: Tx, id: Str, role: Role, permission: members.Permission) {
  spec was_organizer = (old tx).members.get(id) is some(it) and it.role >= Role.organizer.rank()
  claim every key: (Text, Text) {
    (db.former_organizers.row(key) is not none)
      == ((old db).former_organizers.row(key) is not none
        or (succeeds and was_organizer and key.1 == id and on_record.is_open(db, key.0)))
  }

  held = tx.members.get(id)?.role else Role.hiker.rank()
  members.set_role(edit tx, id, role.rank(), permission, database)
  if held < Role.organizer.rank() { return }
  for (event_id, event) in db.events.all().to_list() {
    if event.phase is not :closed { db.former_organizers.put((event_id, id), ()) }
  }
}

// For someone who has left. They're signed out and can't sign in, and their rows stay.
export mutation set_disabled(
  staff: Staff,
  edit db: State,
  edit tx: Tx,
  id: Text,
  is_disabled: Bool,
) {
  permission = access.over_accounts(db, staff)
  if is_disabled {
    members.disable(edit tx, id, permission, database)
  } else {
    members.enable(edit tx, id, permission, database)
  }
}
