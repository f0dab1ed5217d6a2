// What the whole lab may read about its meetings.
import server/backend { User }
import ../share/question { Question }
import ../share/stage { Stage }
import ./access
import ./account
import ./meeting { Details, Meeting, Part }
import ./roles { Role }
import ./state { State }

pub data Listing {
  key id: Text,
  details: Details,
  stage: Stage,
  parts: Size,
  questions: Size,
  my_parts: List<Text>,  // their titles
  missed: List<Text>,    // the titles of those that this user is marked as having missed
  asked: Size,           // the questions that they need to finish the round
  answered: Size?,       // of those, by this user, in the round that's open to them
}

// The earliest meeting comes first.
export query list(user: User, db: State) -> List<Listing> {
  claim succeeds and every listing in result { may_be_shown(db, user, listing.id) }

  listings = access.meetings(db, user).map(((id, saved)) => listing_of(db, user, id, saved))
  listings.sorted_by(listing => (listing.details.day, listing.details.starts))
}

fn listing_of(db: State, user: User, id: Str, saved: Meeting) -> Listing {
  round = if access.answering_refusal(user, saved) is none {
    saved.stage.open_round()
  } else {
    none
  }

  missed = access.own_missed(db, user, id)
  asked = saved.questions_for(user.id, round else :first, missed)
  Listing {
    id,
    details: saved.details,
    stage: saved.stage,
    parts: saved.parts.size,
    questions: saved.questions.size,
    my_parts: saved.talks_by(user.id).map(part => part.outline.title),
    missed: saved.parts.filter(part => missed.has(part.id)).map(part => part.outline.title),
    asked: asked.size,
    answered: round.map(open => access.own_sheet(db, user, id, open).count_answered(asked)),
  }
}

// `presenter` is a name. `is_missed` is this user's own mark.
pub data Talk {
  part: Part,
  presenter: Text?,
  is_mine: Bool,
  is_missed: Bool,
  questions: List<Question>,
}

pub data Agenda {
  id: Text,
  details: Details,
  stage: Stage,
  talks: List<Talk>,
  gaps: List<Text>,
  why_no_answers: Text?,
}

export query agenda(user: User, db: State, id: Text) -> Agenda {
  claim succeeds == may_be_shown(db, user, id)

  saved = access.meeting(db, user, id)
  missed = access.own_missed(db, user, id)
  talks = saved.parts.map(part => Talk {
    part,
    presenter: part.outline.presenter_id.map(presenter_id => account.name_of(db, presenter_id)),
    is_mine: part.is_presented_by(user.id),
    is_missed: missed.has(part.id),
    questions: saved.questions_on(part),
  })

  Agenda {
    id,
    details: saved.details,
    stage: saved.stage,
    talks,
    gaps: saved.gaps(),
    why_no_answers: access.answering_refusal(user, saved).map(reason => Text(reason)),
  }
}

// A student isn't shown a draft. This doesn't ask access.stet, or a mistake there would change the
// rule along with the code.
pub spec fn may_be_shown(db: State, user: User, id: Str) -> Bool {
  db.meetings.row(id) is some(saved)
    and (saved.stage is not :draft or user.role >= Role.head.rank())
}
