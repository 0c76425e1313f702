// What keepers do to other people's accounts. They can demote or disable each other too. Nobody can
// change their own, so a keeper is always left.
//
// Nothing here sets a password or an address, since whoever can do that can sign in as anyone, and
// read what's private to them. People choose their own passwords, by a link that's mailed to them.
import unicode
import server/backend { After, Staff, Tx }
import server/members
import server/password_reset
import ./account
import ./account { UserName }
import ./account_mail
import ./names
import ./roles
import ./roles { Role }
import ./rows/invitation { EndedInvitation }
import ./state { database, State }

// If the role went to whoever joined first, a stranger could take over a new server. If no keeper
// can sign in, a new ADMIN_EMAIL adds another, who can then disable the old ones.
pub fn add_first_keeper() {
  members.add_admin_from_env_with(
    "ADMIN_EMAIL",
    "ADMIN_PASSWORD",
    database,
    Role.keeper.rank(),
    (draft, keeper) => {
      draft.state.names.insert(keeper.id, free_keeper_name(draft.state))
    },
  )
}

// No two people share a name, so if "Keeper" is taken this is "Keeper 2", and so on.
fn free_keeper_name(db: State) -> UserName {
  taken = Set.of(db.names.all().values().map(name => names.key_of(name)))
  var name: Text = "Keeper", count = 1
  while taken.has(names.key_of(name)) {
    count += 1
    name = "Keeper {count}"
  }

  name
}

pub data Person {
  key id: Text,
  name: Text,
  email: Text,
  role: Role,
  is_invited: Bool,
  is_disabled: Bool,
  has_ended: Bool = false,  // This is only an invitation that has ended, and not an account.
  may_change: Bool,
}

export query list(staff: Staff) -> List<Person> {
  accounts = database.members().list().items.map(member => Person {
    id: member.id,
    name: account.name_of(database.state(), member.id),
    email: member.name,
    role: roles.with_rank(member.role),
    is_invited: member.invited,
    is_disabled: member.disabled,
    may_change: member.id != staff.id,
  })

  accounts + database.state().ended_invitations.all().to_list().map(((id, ended)) => Person {
    id,
    name: ended.name,
    email: ended.email,
    role: ended.role,
    is_invited: true,
    is_disabled: false,
    has_ended: true,
    may_change: true,
  })
}

// Adds a member, and mails them a link. Until they've used it, inviting them again sends a new one.
// Checking the mail settings needs a port, which a transaction can't use. So this returns `After`,
// and Invitation's `save` is the transaction.
export mutation invite(_: Staff, name: UserName, email: Text, role: Role) -> After<Invitation, ()> {
  account_mail.check_can_send()
  After(Invitation { name, email, role })
}

data Invitation { name: UserName, email: Text, role: Role }

Invitation is backend.Change {
  fn save(self, staff: Staff, edit db: State, edit tx: Tx) {
    member = password_reset.invite(edit tx, @email, members.as_staff(staff), database)
    members.set_role(edit tx, member.id, @role.rank(), members.as_staff(staff), database)
    account.check_name_is_free(db, member.id, @name)
    db.names.put(member.id, @name)
    db.inviters.put(member.id, tx.user_id)
    for (id, ended) in db.ended_invitations.all().to_list() {
      if unicode.lower(ended.email) == unicode.lower(member.name) {
        db.ended_invitations.remove(id)
      }
    }
  }
}

// Takes someone who hasn't accepted off the list.
export mutation withdraw(staff: Staff, edit db: State, edit tx: Tx, id: Text) {
  if db.ended_invitations.has(id) {
    db.ended_invitations.remove(id)
  } else {
    remove_invitee(staff, edit db, edit tx, id)
  }
}

// This ends their link, and frees their address and their name.
fn remove_invitee(staff: Staff, edit db: State, edit tx: Tx, id: Str) {
  members.withdraw_invitation(edit tx, id, members.as_staff(staff), database)
  db.names.remove(id)
  db.inviters.remove(id)
}

// Each account is removed, since one that was only disabled could be enabled and sent a new link.
fn end_invitations_from(staff: Staff, edit db: State, edit tx: Tx, keeper_id: Str) {
  for (id, inviter_id) in db.inviters.all().to_list() {
    member = tx.members.get(id) else continue
    if inviter_id != keeper_id or not member.invited { continue }
    (name, role) = (account.name_of(db, id), roles.with_rank(member.role))
    db.ended_invitations.put(id, EndedInvitation { name, email: member.name, role })
    remove_invitee(staff, edit db, edit tx, id)
  }
}

export mutation set_role(staff: Staff, edit db: State, edit tx: Tx, id: Text, role: Role) {
  members.set_role(edit tx, id, role.rank(), members.as_staff(staff), database)
  if role is not :keeper { end_invitations_from(staff, edit db, edit tx, id) }
}

// For someone who has left. They're signed out and can't sign in, and their rows stay.
export mutation set_disabled(
  staff: Staff,
  edit db: State,
  edit tx: Tx,
  id: Text,
  is_disabled: Bool,
) {
  if is_disabled {
    members.disable(edit tx, id, members.as_staff(staff), database)
    end_invitations_from(staff, edit db, edit tx, id)
  } else {
    members.enable(edit tx, id, members.as_staff(staff), database)
  }
}
