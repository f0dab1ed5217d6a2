// Results over time: a student's own, and the whole lab's for a head.
import locale
import ../../share/tally { Tally }
import ../../src/history { MeetingResult, Standing }
import ./corrections { corrected_text }
import ./layout { Shell }
import ./tally_table { TallyRow, TallyTable }
import ./tally_views { Rise, Score }

view MyProgress() at "/progress" in Shell {
  live results = await Server.history.mine()
  live talks = @results.filter_map(it => line_for(it, try it.presenting))
  live gains = @results
    .filter(it => it.listening.total() > 0 or it.counted_at_closing)
    .map(it => line_for(it, it.listening))

  <title>"Your progress"</title>
  <hgroup>
    <h1>"Your progress"</h1>
    <p>
      "How many answers were right before the talks and after them. Only you and the head see this."
    </p>
  </hgroup>
  <div class="columns">
    <Timeline title="As a presenter" lines={@talks} empty="Your first talk's result will be here."/>
    <Timeline
      title="As a listener"
      lines={@gains}
      empty="Answer in both rounds of a meeting, and your gains will be here."
    />
  </div>
}

data Line { key id: Text, title: Text, day: Text, tally: Tally, corrected: Size }

fn line_for(meeting: MeetingResult, tally: Tally) -> Line {
  Line {
    id: meeting.id,
    title: meeting.details.title,
    day: locale.date(meeting.details.day),
    tally,
    corrected: meeting.corrected,
  }
}

view Timeline(title: Str, lines: List<Line>, empty: Str) {
  live overall = Tally.sum(lines.map(line => line.tally))

  <div class="card stack" role="region" aria-label={title}>
    <h2>{title}</h2>
    if lines.is_empty() {
      <p class="empty">{empty}</p>
    } else {
      <p class="headline">
        <Score score={@overall.score()}/>
        " percentage points, over {@overall.total().with_noun("answer", "answers")}"
      </p>
      <ul class="timeline">
        for line in lines {
          <li>
            <div>
              <a href="/meetings/{line.id}">{line.title}</a><small class="muted">{line.day}</small>
              if line.corrected > 0 {
                <small class="warning">{corrected_text(line.corrected)}</small>
              }
            </div>
            <Score score={line.tally.score()}/>
            <Rise tally={line.tally}/>
          </li>
        }
      </ul>
    }
  </div>
}

view LabProgress() at "/lab" in Shell {
  live standings = await Server.history.of_lab()

  <title>"The lab's progress"</title>
  <hgroup>
    <h1>"The lab's progress"</h1>
    <p>
      "Every closed meeting, added up. A gain is how far the share of right answers rose, in percentage points."
    </p>
  </hgroup>
  if not @standings.corrected.is_empty() {
    <div class="alert warning">
      <div>
        <p>"These totals follow the corrected keys."</p>
        for it in @standings.corrected {
          <p><a href="/meetings/{it.id}">{it.title}</a>": {corrected_text(it.questions)}."</p>
        }
      </div>
    </div>
  }
  <h2>"As presenters"</h2>
  <TallyTable
    who="Presenter"
    detail="Gave"
    rows={rows_for(@standings.presenters, "talk", "talks")}
  />
  <h2>"As listeners"</h2>
  <TallyTable
    who="Listener"
    detail="Counted at"
    rows={rows_for(@standings.listeners, "meeting", "meetings")}
  />
}

fn rows_for(standings: [Standing], one: Str, many: Str) -> List<TallyRow> {
  standings.map(it => TallyRow(it.id, it.name, it.tally, detail: it.times.with_noun(one, many)))
}
