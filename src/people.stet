// What a head does to other people's accounts, including another head's. Nobody can change their
// own, so a head is always left.
//
// Nothing here sets a password or an address, since whoever can do that can sign in as anyone, and
// read what's private to them. People choose their own passwords, by a link that's mailed to them.
import calls
import fields
import server/backend { After, Staff, Tx }
import server/members
import server/password_reset
import ./access
import ./account
import ./account { UserName }
import ./account_mail
import ./meeting { Meeting, Reader }
import ./roles
import ./roles { Role }
import ./state { database, State }

// If the role went to whoever joined first, a stranger could take over a new server. If no head
// can sign in, a new ADMIN_EMAIL adds another, who can then disable the old ones. So this is never
// refused for its name.
pub fn add_first_head() {
  members.add_admin_from_env_with(
    "ADMIN_EMAIL",
    "ADMIN_PASSWORD",
    database,
    Role.head.rank(),
    (draft, head) => {
      // A proof doesn't know the role that this change is made with.
      if draft.tx.role < Role.head.rank() { panic("a head is added as a head") }
      draft.state.names.insert(head.id, "Head of the lab")
    },
  )
}

pub type Status = active | invited | disabled

pub data Person {
  key id: Text,
  name: Text,
  email: Text,
  role: Role,
  status: Status,
  may_change: Bool,
  may_present: Bool,
}

pub Person is fields.Fields

fn status_of(member: members.Member) -> Status {
  if member.disabled { :disabled } else if member.invited { :invited } else { :active }
}

export query list(staff: Staff) -> List<Person> {
  database.members().list().items.map(member => Person {
    id: member.id,
    name: account.name_of(database.state(), member.id),
    email: member.name,
    role: roles.with_rank(member.role),
    status: status_of(member),
    may_change: member.id != staff.id,
    may_present: access.is_current_student(member),
  })
}

// Adds a member, and mails them a link. Until they've used it, inviting them again sends a new one.
// Checking the mail settings needs a port, which a transaction can't use. So this returns `After`,
// and Invitation's `save` is the transaction.
export mutation invite(_: Staff, name: UserName, email: Text, role: Role) -> After<Invitation, ()> {
  account_mail.check_can_send()
  After(Invitation { name, email, role })
}

data Invitation { name: UserName, email: Text, role: Role }

Invitation is backend.Change {
  fn save(self, staff: Staff, edit db: State, edit tx: Tx) {
    member = password_reset.invite(edit tx, @email, members.as_staff(staff), database)
    give_role(staff, edit db, edit tx, member.id, @role)

    // If this refuses the name, the member and their mail go with the rest of the transaction.
    account.set_name(edit db, member.id, @name)
  }
}

// Removes someone who hasn't accepted, which ends their link and frees their address.
export mutation withdraw(staff: Staff, edit db: State, edit tx: Tx, id: Text) {
  for planned in db.meetings.all().values() {
    if not planned.parts_of(id).is_empty() {
      fail calls.invalid(
        "They have a part of “{planned.details.title}”. Give it to someone else, or disable their account."
      )
    }
  }

  members.withdraw_invitation(edit tx, id, members.as_staff(staff), database)
  db.names.remove(id)
}

export mutation set_role(staff: Staff, edit db: State, edit tx: Tx, id: Text, role: Role) {
  give_role(staff, edit db, edit tx, id, role)
}

// This is the only way to change a role (see main.stet).
pub fn give_role(staff: Staff, edit db: State, edit tx: Tx, id: Str, role: Role) {
  spec was_head = (old tx).members.get(id) is some(member) and member.role >= Role.head.rank()
  claim if succeeds and (old db).is_valid() { db.is_valid() }
  claim if was_head and role is :student {
    every meeting_id: Text { notes_former_head(old db, db, id, meeting_id) }
  }

  if role is :student {
    if tx.members.get(id) is some(member) and roles.with_rank(member.role) is :student { return }
    note_former_head(edit db, id)
  }

  members.set_role(edit tx, id, role.rank(), members.as_staff(staff), database)
}

// They may have read the keys of the meetings that haven't closed, so their answers would say
// nothing about the talks. The same goes for any talk that has a question by now, if it's later
// carried over.
fn note_former_head(edit db: State, user_id: Str) {
  spec was = old db
  claim every id: Text { notes_former_head(was, db, user_id, id) }
  claim identical(db, State { ..was, meetings: db.meetings })
  claim if was.is_valid() { db.is_valid() }

  ids = db.meetings.keys_in(:all)
  written = talks_with_questions(db)
  for done, id in ids {
    invariant every other: Text {
      if ids[done..].has(other) {
        identical(db.meetings.row(other), was.meetings.row(other))
      } else {
        notes_former_head(was, db, user_id, other)
      }
    }

    invariant if was.is_valid() { db.is_valid() }

    var saved = db.meetings.get(id) else continue
    if not saved.has_secret_key() { continue }
    if saved.stage is not :closed and not saved.sitting_out.has(user_id) {
      saved.sitting_out.push(user_id)
    }

    saved.readers = saved.readers.filter(it => it.user_id != user_id)
      + saved.parts
        .filter(part => written.has(part.id))
        .map(part => Reader { part_id: part.id, user_id })
    db.meetings.put(id, saved)
  }
}

fn talks_with_questions(db: State) -> List<Text> {
  claim every part_id: Text { result.has(part_id) == has_question(db, part_id) }

  db.meetings.all().values().flat_map(saved => saved.questions.map(question => question.part_id))
}

// ## What making a head a student has to do

// They sit the meeting out unless it has closed. Of its talks that may yet be carried over, they're
// a reader of just those that have a question. Nothing changes for anyone else.
spec fn notes_former_head(was: State, db: State, user_id: Text, meeting_id: Str) -> Bool {
  earlier = was.meetings.row(meeting_id) else return db.meetings.row(meeting_id) is none
  later = db.meetings.row(meeting_id) else return false
  identical(later, Meeting { ..earlier, sitting_out: later.sitting_out, readers: later.readers })
    and (every id: Text {
      later.sitting_out.has(id)
        == (earlier.sitting_out.has(id) or (id == user_id and earlier.stage is not :closed))
    })
    and (every part in earlier.parts {
      (earlier.stage is :closed and part.is_given)
        or later.readers.has(Reader { part_id: part.id, user_id }) == has_question(was, part.id)
    })
    and every reader: Reader {
      reader.user_id == user_id or later.readers.has(reader) == earlier.readers.has(reader)
    }
}

spec fn has_question(db: State, part_id: Str) -> Bool {
  any id: Text {
    db.meetings.row(id) is some(saved) and saved.questions.any(it => it.part_id == part_id)
  }
}

// For someone who has left. They're signed out and can't sign in, and their rows stay.
export mutation set_disabled(
  staff: Staff,
  edit _db: State,
  edit tx: Tx,
  id: Text,
  is_disabled: Bool,
) {
  if is_disabled {
    members.disable(edit tx, id, members.as_staff(staff), database)
  } else {
    members.enable(edit tx, id, members.as_staff(staff), database)
  }
}
