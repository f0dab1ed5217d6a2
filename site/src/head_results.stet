// A head's screen once the second round has closed. It opens on a tab that names nobody, since the
// room may be watching.
import widgets/tabs
import ../../src/meetings { Agenda }
import ../../src/overview { Overview }
import ./advice { Advice }
import ./corrections { CorrectionNotice }
import ./talk_report { TalkReports, talk_of }
import ./tally_table { TallyRow, TallyTable }
import ./tally_views { TallyCard }

table Subject | label: Str {
  room        | "The whole room"
  presenters  | "Presenters"
  listeners   | "Listeners"
}

pub view HeadResults(agenda: Agenda) {
  live loaded = Server.overview.of_meeting(agenda.id)
  var subject = Subject.room

  overview = @loaded else return

  <CorrectionNotice count={overview.corrected}/>
  <tabs.Tabs
    id="subjects"
    aria-label="Results"
    items={Subject.all}
    selected={@subject}
    on.select={@subject = value}
  >
    view label(tab) { {tab.label} }
  </tabs.Tabs>
  <tabs.Panel id="subjects" class="sections">
    match @subject {
      :room => <Room overview={overview}/>
      :presenters => <Presenters agenda={agenda} overview={overview}/>
      :listeners => <TallyTable
        who="Listener"
        rows={overview.listeners.map(it => TallyRow(it.id, it.name, it.gains))}
      />
    }
  </tabs.Panel>
}

view Room(overview: Overview) {
  if overview.tally.total() == 0 {
    <p class="empty">"There are no results, since no answers count."</p>
  } else {
    <div class="with-aside">
      <aside><TallyCard title="What the talks changed" tally={overview.tally}/></aside>
      <Advice
        title="Worth going over together"
        questions={overview.reports.flat_map(report => report.questions)}
      />
    </div>
  }
}

view Presenters(agenda: Agenda, overview: Overview) {
  live rows = overview.reports.filter_map(report => {
    talk = try talk_of(agenda, report)
    TallyRow(report.part_id, talk.presenter else "", report.tally, detail: talk.part.outline.title)
  })

  <TallyTable who="Presenter" detail="Part" rows={@rows} sort="-score"/>
  <TalkReports agenda={agenda} reports={overview.reports}/>
}
