// How a meeting's parts and their presenters are shown.
import locale
import ../../src/meetings { Agenda, Talk }
import ./layout { Named }

pub fn titles_text(titles: [Text]) -> Text { locale.list(titles.map(title => "“{title}”")) }

pub fn missed_text(titles: [Text]) -> Text {
  "You're marked as having missed {titles_text(titles)}."
}

// A student's own marks, while they can still be taken back.
pub view MissedNotice(agenda: Agenda) {
  live titles =
    agenda.talks.filter(talk => talk.is_missed).map(talk => Text(talk.part.outline.title))

  if not @titles.is_empty() {
    <p class="alert warning" role="status">
      "{missed_text(@titles)} If that's wrong, tell the head before the meeting closes."
    </p>
  }
}

// Goes at the top of a meeting's results.
pub view NotGivenNotice(agenda: Agenda) {
  live titles =
    agenda.talks.filter(talk => not talk.part.is_given).map(talk => Text(talk.part.outline.title))

  if not @titles.is_empty() {
    <p class="not-given muted">
      "Not given, and so left out of these results: {titles_text(@titles)}."
    </p>
  }
}

view NotGivenBadge(talk: Talk) {
  if not talk.part.is_given { <span class="badge warning">"Not given"</span> }
}

// `more` is drawn under each presenter.
pub view RunningOrder(agenda: Agenda, more: view(Talk) = view(_talk) {}) {
  <ol class="list running-order" aria-label="Talks">
    for i, talk in agenda.talks key talk.part.id {
      <li>
        <span class="muted number">"{i + 1}"</span>
        <div>
          <strong>{talk.part.outline.title}</strong>
          <small>{presenter_text(talk)}</small>
          more(talk)
        </div>
        <NotGivenBadge talk={talk}/>
      </li>
    }
  </ol>
}

fn presenter_text(talk: Talk) -> Text {
  if talk.is_mine { "You" } else { talk.presenter else "No presenter yet" }
}

pub view TalkHeading(talk: Talk) {
  <div class="row" style.justify-content="space-between">
    <hgroup>
      <h2 class="part-title">{talk.part.outline.title}</h2>
      if not talk.part.outline.pages.is_blank() { <p>{talk.part.outline.pages}</p> }
    </hgroup>
    <div class="row">
      <NotGivenBadge talk={talk}/>
      if talk.is_mine {
        <span class="badge primary">"Your part"</span>
      } else if talk.presenter is some(name) {
        <Named name={name}/>
      }
    </div>
  </div>
}
