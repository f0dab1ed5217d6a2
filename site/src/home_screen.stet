// The first screen: what each person has to do for the coming meetings, and then the past ones.
import icons { Icon }
import locale
import ../../src/account
import ../../src/meetings { Listing }
import ./details_forms { NewMeetingDialog }
import ./layout { Shell }
import ./paper_heading { when }
import ./stage_controls { StageBadge }
import ./talks { missed_text, titles_text }

view HomeScreen() at "/" in Shell {
  live me = await Server.account.me()
  live listings = await Server.meetings.list()
  live is_head = @me.role is :head
  live coming = @listings.filter(listing => listing.stage is not :closed)
  live past = @listings.filter(listing => listing.stage is :closed).reversed()
  var is_adding = false

  <header>
    <h1>"Meetings"</h1>
    if @is_head {
      <button class="primary" on.click={@is_adding = true}>
        <Icon name={icons.plus}/>"New meeting"
      </button>
    }
  </header>
  if @coming.is_empty() {
    <p class="empty">
      if @is_head {
        "Nothing is planned. Invite your students on the People screen, and start a meeting with a paper that's worth the trouble."
      } else {
        "Nothing is planned. The next paper will be here once it's published."
      }
    </p>
  }
  for listing in @coming { <ComingMeeting listing={listing} is_head={@is_head}/> }
  if not @past.is_empty() {
    <div class="stack">
      <h2 class="later">"Past meetings"</h2>
      <ul class="list past">
        for listing in @past { <PastMeeting listing={listing}/> }
      </ul>
    </div>
  }
  if @is_adding { <NewMeetingDialog on.close={@is_adding = false}/> }
}

view ComingMeeting(listing: Listing, is_head: Bool) {
  live details = listing.details
  live address: Href = if listing.stage is :draft {
    "/meetings/{listing.id}/edit"
  } else {
    "/meetings/{listing.id}"
  }

  live is_due = not is_head and listing.answered is some(count) and count < listing.asked

  <div class="card coming" class.due={@is_due}>
    <div class="leaf" aria-hidden="true">
      <small>{locale.month_name(@details.day.month, short: true)}</small>
      "{@details.day.day}"
    </div>
    <div class="about">
      <h3><a href={@address}>{@details.title}</a></h3>
      <p class="muted">
        {when(@details)} if not @details.place.is_blank() { " · {@details.place}" }
      </p>
      <div class="row">
        <StageBadge stage={listing.stage}/>
        <span class="to-do">
          {if is_head { size_text(listing) } else { to_do(listing) }}
        </span>
      </div>
      if not listing.my_parts.is_empty() {
        <p class="mine">
          <Icon name={icons.presentation}/>"You present {titles_text(listing.my_parts)}"
        </p>
      }
      if not listing.missed.is_empty() { <p class="warning">{missed_text(listing.missed)}</p> }
    </div>
    <a class="button" class.primary={@is_due} href={@address}>
      if @is_due {
        "Answer the questions"
      } else if listing.stage is :draft {
        "Keep writing"
      } else {
        "View"
      }
    </a>
  </div>
}

fn size_text(listing: Listing) -> Text {
  "{listing.parts.with_noun("part", "parts")}, {listing.questions.with_noun("question", "questions")}"
}

fn to_do(listing: Listing) -> Text {
  if listing.answered is some(answered) and listing.asked > 0 {
    on_which = if listing.my_parts.is_empty() { "" } else { " on the others' parts" }
    return "You've answered {answered} of {listing.asked}{on_which}"
  }

  "You have nothing to answer for now"
}

view PastMeeting(listing: Listing) {
  <li>
    <div>
      <a href="/meetings/{listing.id}">{listing.details.title}</a>
      <small>
        {locale.date(listing.details.day)}
        if not listing.my_parts.is_empty() { " · You presented {titles_text(listing.my_parts)}" }
      </small>
    </div>
  </li>
}
