// The first screen, which lists the meetings.
import locale
import ../../src/meetings
import ./layout { Layout }

view HomeScreen() at "/" in Layout {
  live listings = await Server.meetings.list()

  <header>
    <h1>"Meetings"</h1>
    <button on.click={Server.sign_out("/")}>"Sign out"</button>
  </header>
  <ul class="list">
    for listing in @listings {
      <li><h2>{listing.details.title}</h2>{locale.date(listing.details.day)}</li>
    }
  </ul>
}
