// Who may see and do what. Queries and mutations get their rows from these functions, and don't
// test the user themselves. An export that only a head may use says so by taking `Staff`.
import calls
import server/backend { Staff, User }
import ./meeting { Meeting }
import ./state { State }

const no_such_meeting = "There's no such meeting. It may have been deleted."

// ## Meetings

// The meetings that this user may see, with their ids.
pub fn meetings(db: State, _user: User) -> List<(Text, Meeting)> { db.meetings.all().to_list() }

pub fn meeting(db: State, _user: User, id: Str) -> Meeting {
  db.meetings.get(id) else fail calls.not_found(no_such_meeting)
}

// Any head may run any meeting.
pub fn meeting_to_run(db: State, _head: Staff, id: Str) -> Meeting {
  db.meetings.get(id) else fail calls.not_found(no_such_meeting)
}
