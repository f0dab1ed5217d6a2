// Listing meetings, and what a head does to a whole meeting.
import server/backend { Staff, Tx, User }
import ./meeting { Details, Meeting }
import ./state { State }

pub data Listing { key id: Text, details: Details }

// The earliest meeting comes first.
export query list(_user: User, db: State) -> List<Listing> {
  listings = db.meetings.all().map(row => Listing { id: row.key(), details: row.value().details })
  listings.sorted_by(listing => (listing.details.day, listing.details.starts))
}

export mutation add(_head: Staff, edit db: State, edit tx: Tx, details: Details) -> Text {
  id = tx.new_id()
  db.meetings.insert(id, Meeting { details })
  id
}
