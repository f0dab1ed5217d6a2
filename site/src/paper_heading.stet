// The top of each of a meeting's screens.
import icons { Icon }
import locale
import ../../src/meeting { Details }

// `children` are the screen's buttons.
pub view PaperHeading(details: Details, children: view()) {
  <header class="paper">
    <hgroup>
      <h1>{details.title}</h1>
      if not details.citation.is_blank() { <p class="citation">{details.citation}</p> }
      <p class="facts">
        <span><Icon name={icons.calendar}/>{when(details)}</span>
        if not details.place.is_blank() { <span><Icon name={icons.map_pin}/>{details.place}</span> }
        if details.link is some(link) and safe_href(link) is some(address) {
          <a href={address} target="_blank" rel="noreferrer">
            <Icon name={icons.file_text}/>
            "Read the paper"
          </a>
        }
      </p>
    </hgroup>
    <div class="row">children()</div>
  </header>
}

pub fn when(details: Details) -> Text {
  "{locale.date(details.day)}, {locale.time(details.starts)}"
}
