// What the whole lab may read about its meetings.
import server/backend { User }
import ../share/stage { Stage }
import ./access
import ./account
import ./meeting { Details, Part }
import ../share/question { Question }
import ./state { State }

pub data Listing { key id: Text, details: Details, stage: Stage }

// The earliest meeting comes first.
export query list(user: User, db: State) -> List<Listing> {
  listings = access.meetings(db, user)
    .map(((id, saved)) => Listing { id, details: saved.details, stage: saved.stage })
  listings.sorted_by(listing => (listing.details.day, listing.details.starts))
}

// `presenter` is a name.
pub data Talk { part: Part, presenter: Text?, is_mine: Bool, questions: List<Question> }

pub data Agenda { id: Text, details: Details, stage: Stage, talks: List<Talk>, gaps: List<Text> }

export query agenda(user: User, db: State, id: Text) -> Agenda {
  saved = access.meeting(db, user, id)
  talks = saved.parts.map(part => Talk {
    part,
    presenter: part.outline.presenter_id.map(presenter_id => account.name_of(db, presenter_id)),
    is_mine: part.is_presented_by(user.id),
    questions: saved.questions_on(part),
  })

  Agenda { id, details: saved.details, stage: saved.stage, talks, gaps: saved.gaps() }
}
