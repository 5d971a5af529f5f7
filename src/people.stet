// What managers do to other people's accounts. They can demote or disable each other, but not
// themselves, so a manager is always left.
//
// Nothing here sets a password or an address, since whoever can do that can sign in as anyone, and
// read what's private to them. People choose their own passwords, by a link that's mailed to them.
import calls
import fields
import server/backend { After, Staff, Tx }
import server/members
import server/password_reset
import ./account
import ./account { UserName }
import ./account_mail
import ./homes
import ./logbook
import ./names
import ./roles
import ./roles { Role }
import ./state { database, State }

// The type has this tested at build time, which tells the proof of State.rules that it's legible.
const first_managers_name: LegibleName = "Manager"
type LegibleName = UserName where names.is_legible(it)

// If the role went to whoever joined first, a stranger could take over a new server. If no manager
// can sign in, a new ADMIN_EMAIL adds another, who can then disable the old ones.
pub fn add_first_manager() {
  members.add_admin_from_env_with(
    "ADMIN_EMAIL",
    "ADMIN_PASSWORD",
    database,
    Role.manager.rank(),
    (draft, manager) => { draft.state.names.insert(manager.id, first_managers_name) },
  )
}

pub data Person {
  key id: Text,
  name: Text,
  email: Text,
  role: Role,
  apartment: Text?,
  claimed_home: Text?,
  is_waiting: Bool,
  is_invited: Bool,
  is_disabled: Bool,
  may_change: Bool,
}

pub Person is fields.Fields

export query list(manager: Staff) -> List<Person> {
  db = database.state()
  database.members().list().items.map(member => {
    apartment = homes.placement_of(db, member.id).apartment
    Person {
      id: member.id,
      name: account.name_of(db, member.id),
      email: member.name,
      role: roles.with_rank(member.role),
      is_waiting: apartment is none and not member.disabled and not roles.is_manager(member.role),
      apartment,
      claimed_home: db.claimed_homes.get(member.id),
      is_invited: member.invited,
      is_disabled: member.disabled,
      may_change: member.id != manager.id,
    }
  })
}

// Adds a resident, and mails them a link. Until they've used it, inviting them again sends a new
// one. Checking the mail settings needs a port, which a transaction can't use. So this returns
// `After`, and Invitation's `save` is the transaction.
export mutation invite(
  _: Staff,
  name: UserName,
  email: Text,
  apartment: Text?,
) -> After<Invitation, ()> {
  account_mail.check_can_send()
  After(Invitation { name, email, apartment })
}

data Invitation { name: UserName, email: Text, apartment: Text? }

Invitation is backend.Change {
  fn save(self, manager: Staff, edit db: State, edit tx: Tx) {
    names.check_legible(@name)
    member = password_reset.invite(edit tx, @email, members.as_staff(manager), database)

    // As in account.rename, a newcomer's name stays out of the logbook.
    is_let_in = db.homes.has(member.id) or @apartment is not none or roles.is_manager(member.role)
    if is_let_in and db.names.get(member.id) is some(old_name) and old_name != @name {
      deed = "changed {old_name}'s name to {@name}"
      prove deed.contains(old_name) and deed.contains(@name)  // State.rules asks for both.
      logbook.record(edit db, edit tx, deed)
    }

    db.names.put(member.id, @name)
    if @apartment is some(label) { homes.move_in(edit db, edit tx, member.id, label) }
  }
}

// Removes someone who hasn't accepted, which ends their link and frees their address.
export mutation withdraw(manager: Staff, edit db: State, edit tx: Tx, id: Text) {
  was = tx.members.get(id)
  members.withdraw_invitation(edit tx, id, members.as_staff(manager), database)
  if was is some(member) and roles.is_manager(member.role) {
    logbook.record(edit db, edit tx, "withdrew {account.name_of(db, id)}'s invitation")
  }

  homes.move_out(edit db, edit tx, id)
  db.names.remove(id)
}

export mutation set_role(manager: Staff, edit db: State, edit tx: Tx, id: Text, role: Role) {
  // A new role gets a line, and nothing else does.
  spec account_before = (old tx).members.get(id)
  spec owed = "made {account.name_of(old db, id)} a {role.name}"
  claim if succeeds and account_before?.role != role.rank() { logbook.gained(old db, db, owed) }
  claim if succeeds and account_before?.role == role.rank() {
    every key: Text { db.logbook.row(key) == (old db).logbook.row(key) }
  }

  // Nobody is announced as a manager while they can't sign in.
  claim if succeeds and role is :manager { account_before?.disabled == false }

  was = tx.members.get(id) else fail calls.not_found("That person has been removed.")

  // Only a manager's disabling gets a line, so the logbook may not have told of this one.
  if role is :manager and was.disabled { fail calls.invalid("Enable their account first.") }
  members.set_role(edit tx, id, role.rank(), members.as_staff(manager), database)
  if was.role != role.rank() {
    logbook.record(edit db, edit tx, "made {account.name_of(db, id)} a {role.name}")
  }
}

// For someone who has left. They're moved out and signed out, and can't sign in.
export mutation set_disabled(
  manager: Staff,
  edit db: State,
  edit tx: Tx,
  id: Text,
  is_disabled: Bool,
) {
  // State.rules can't see accounts, so this claim is what requires the line.
  spec changes_a_manager = (old tx).members.get(id) is some(member)
    and roles.is_manager(member.role)
    and member.disabled != is_disabled
  spec name = account.name_of(old db, id)
  spec owed = if is_disabled { "disabled {name}" } else { "enabled {name}" }
  claim if succeeds and changes_a_manager { logbook.gained(old db, db, owed) }

  was = tx.members.get(id)
  if is_disabled {
    members.disable(edit tx, id, members.as_staff(manager), database)
    homes.move_out(edit db, edit tx, id)
  } else {
    members.enable(edit tx, id, members.as_staff(manager), database)
  }

  if was is some(member) and roles.is_manager(member.role) and member.disabled != is_disabled {
    verb = if is_disabled { "disabled" } else { "enabled" }
    logbook.record(edit db, edit tx, "{verb} {account.name_of(db, id)}")
  }
}
