// What a head does to other people's accounts, including another head's. Nobody can change their
// own, so a head is always left.
//
// Nothing here sets a password or an address, since whoever can do that can sign in as anyone, and
// read what's private to them. People choose their own passwords, by a link that's mailed to them.
import calls
import fields
import server/backend { After, Staff, Tx }
import server/members
import server/password_reset
import ./access
import ./account
import ./account { UserName }
import ./account_mail
import ./roles
import ./roles { Role }
import ./sitting_out
import ./state { database, State }

// If the role went to whoever joined first, a stranger could take over a new server. If no head
// can sign in, a new ADMIN_EMAIL adds another, who can then disable the old ones. So this is never
// refused for its name.
pub fn add_first_head() {
  members.add_admin_from_env_with(
    "ADMIN_EMAIL",
    "ADMIN_PASSWORD",
    database,
    Role.head.rank(),
    (draft, head) => {
      // A proof doesn't know the role that this change is made with.
      if draft.tx.role < Role.head.rank() { panic("a head is added as a head") }
      draft.state.names.insert(head.id, "Head of the lab")
    },
  )
}

pub type Status = active | invited | disabled

pub data Person {
  key id: Text,
  name: Text,
  email: Text,
  role: Role,
  status: Status,
  may_change: Bool,
  may_present: Bool,
}

pub Person is fields.Fields

fn status_of(member: members.Member) -> Status {
  if member.disabled { :disabled } else if member.invited { :invited } else { :active }
}

export query list(staff: Staff) -> List<Person> {
  database.members().list().items.map(member => Person {
    id: member.id,
    name: account.name_of(database.state(), member.id),
    email: member.name,
    role: roles.with_rank(member.role),
    status: status_of(member),
    may_change: member.id != staff.id,
    may_present: access.is_current_student(member),
  })
}

// Adds a member, and mails them a link. Until they've used it, inviting them again sends a new one.
// Checking the mail settings needs a port, which a transaction can't use. So this returns `After`,
// and Invitation's `save` is the transaction.
export mutation invite(_: Staff, name: UserName, email: Text, role: Role) -> After<Invitation, ()> {
  account_mail.check_can_send()
  After(Invitation { name, email, role })
}

data Invitation { name: UserName, email: Text, role: Role }

Invitation is backend.Change {
  fn save(self, staff: Staff, edit db: State, edit tx: Tx) {
    member = password_reset.invite(edit tx, @email, members.as_staff(staff), database)
    give_role(staff, edit db, edit tx, member.id, @role)

    // If this refuses the name, the member and their mail go with the rest of the transaction.
    account.set_name(edit db, member.id, @name)
  }
}

// Removes someone who hasn't accepted, which ends their link and frees their address.
export mutation withdraw(staff: Staff, edit db: State, edit tx: Tx, id: Text) {
  for planned in db.meetings.all().values() {
    if not planned.parts_of(id).is_empty() {
      fail calls.invalid(
        "They have a part of “{planned.details.title}”. Give it to someone else, or disable their account."
      )
    }
  }

  members.withdraw_invitation(edit tx, id, members.as_staff(staff), database)
  db.names.remove(id)
}

export mutation set_role(staff: Staff, edit db: State, edit tx: Tx, id: Text, role: Role) {
  give_role(staff, edit db, edit tx, id, role)
}

// This is the only way to change a role (see main.stet).
pub fn give_role(staff: Staff, edit db: State, edit tx: Tx, id: Str, role: Role) {
  spec was_head = (old tx).members.get(id) is some(member) and member.role >= Role.head.rank()
  claim if succeeds and (old db).is_valid() { db.is_valid() }
  claim if was_head and role is :student {
    every meeting_id: Text { sitting_out.notes_former_head(old db, db, id, meeting_id) }
  }

  if role is :student {
    if tx.members.get(id) is some(member) and roles.with_rank(member.role) is :student { return }
    sitting_out.note_former_head(edit db, id)
  }

  members.set_role(edit tx, id, role.rank(), members.as_staff(staff), database)
}

// For someone who has left. They're signed out and can't sign in, and their rows stay.
export mutation set_disabled(
  staff: Staff,
  edit _db: State,
  edit tx: Tx,
  id: Text,
  is_disabled: Bool,
) {
  if is_disabled {
    members.disable(edit tx, id, members.as_staff(staff), database)
  } else {
    members.enable(edit tx, id, members.as_staff(staff), database)
  }
}
