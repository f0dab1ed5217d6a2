// What the whole lab may read about its meetings.
import server/backend { User }
import ./access
import ./meeting { Details }
import ./state { State }

pub data Listing { key id: Text, details: Details }

// The earliest meeting comes first.
export query list(user: User, db: State) -> List<Listing> {
  listings = access.meetings(db, user).map(((id, saved)) => Listing { id, details: saved.details })
  listings.sorted_by(listing => (listing.details.day, listing.details.starts))
}

pub data Agenda { id: Text, details: Details }

export query agenda(user: User, db: State, id: Text) -> Agenda {
  Agenda { id, details: access.meeting(db, user, id).details }
}
