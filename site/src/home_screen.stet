// The first screen, which lists the meetings.
import icons { Icon }
import ../../src/meetings
import ./details_forms { NewMeetingDialog }
import ./layout { Shell }
import ./paper_heading { when }
import ./stage_controls { StageBadge }
import ../../src/account

view HomeScreen() at "/" in Shell {
  live me = await Server.account.me()
  live listings = await Server.meetings.list()
  var is_adding = false

  <header>
    <h1>"Meetings"</h1>
    if @me.role is :head {
      <button class="primary" on.click={@is_adding = true}>
        <Icon name={icons.plus}/>"New meeting"
      </button>
    }
  </header>
  <ul class="list">
    for listing in @listings {
      <li>
        <h3><a href="/meetings/{listing.id}">{listing.details.title}</a></h3>
        {when(listing.details)}
        <StageBadge stage={listing.stage}/>
      </li>
    }
  </ul>
  if @is_adding { <NewMeetingDialog on.close={@is_adding = false}/> }
}
