// The first screen, which lists the meetings.
import locale
import ../../src/meetings
import ./layout { Shell }

view HomeScreen() at "/" in Shell {
  live listings = await Server.meetings.list()

  <header>
    <h1>"Meetings"</h1>
  </header>
  <ul class="list">
    for listing in @listings {
      <li><h2>{listing.details.title}</h2>{locale.date(listing.details.day)}</li>
    }
  </ul>
}
