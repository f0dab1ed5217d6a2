// What a head does to a whole meeting.
import calls { Edit, Seen }
import server/backend { Staff, Tx }
import ./access
import ./meeting { Details, Meeting }
import ./state { State }

export mutation add(_head: Staff, edit db: State, edit tx: Tx, details: Details) -> Text {
  id = tx.new_id()
  db.meetings.insert(id, Meeting { details })
  id
}

export mutation set_details(
  head: Staff,
  edit db: State,
  id: Text,
  change: Edit<Details>,
) -> Details {
  var saved = access.meeting_to_run(db, head, id)
  saved.details = change.over(saved.details)
  db.meetings.put(id, saved)
  saved.details
}

// What a head knew of a meeting when they chose to delete it.
pub data Summary { id: Text, title: Text }

export mutation delete(head: Staff, edit db: State, seen: Seen<Summary>) {
  id = seen.value.id
  saved = access.meeting_to_run(db, head, id)
  seen.check_unchanged(Summary { id, title: saved.details.title })
  db.meetings.remove(id)
  db.keys.remove(id)
}
