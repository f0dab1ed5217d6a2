// A student's screen once the second round has closed.
import widgets/tabs
import ../../src/meetings { Agenda }
import ../../src/results
import ./corrections { CorrectionNotice }
import ./listener_results { ListenerResults }
import ./talk_report { TalkReports }

table Side  | label: Str {
  presenter | "As a presenter"
  listener  | "As a listener"
}

pub view StudentResults(agenda: Agenda) {
  live results = Server.results.mine(agenda.id)
  var side = Side.presenter

  mine = @results else return

  <CorrectionNotice count={mine.corrected}/>
  if mine.presented.is_empty() {
    <ListenerResults agenda={agenda} results={mine}/>
  } else {
    <tabs.Tabs
      id="sides"
      aria-label="Your results"
      items={Side.all}
      selected={@side}
      on.select={@side = value}
    >
      view label(tab) { {tab.label} }
    </tabs.Tabs>
    <tabs.Panel id="sides" class="sections">
      if @side is :listener {
        <ListenerResults agenda={agenda} results={mine}/>
      } else {
        <TalkReports agenda={agenda} reports={mine.presented}/>
      }
    </tabs.Panel>
  }
}
