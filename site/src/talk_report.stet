// How one talk went, for its presenter or a head.
import ../../src/meetings { Agenda, Talk }
import ../../src/reports { PartReport, QuestionReport }
import ./advice { Advice }
import ./choices { ChoiceLabel, Choices, Why }
import ./corrections { QuestionLabels, is_struck }
import ./talks { TalkHeading }
import ./tally_views { ChangeCounts, TallyCard }

pub fn talk_of(agenda: Agenda, report: PartReport) -> Talk? {
  agenda.talks.first_where(talk => talk.part.id == report.part_id)
}

pub view TalkReports(agenda: Agenda, reports: [PartReport]) {
  for report in reports {
    if talk_of(agenda, report) is some(talk) { <TalkReport talk={talk} report={report}/> }
  }
}

view TalkReport(talk: Talk, report: PartReport) {
  live title = if talk.is_mine { "Your result as a presenter" } else { "The presenter's result" }

  <div class="stack">
    <TalkHeading talk={talk}/>
    if report.listeners == 0 {
      <p class="empty">
        if report.questions.all(it => is_struck(it.strike)) {
          "This talk has no score, since all of its questions are struck."
        } else {
          "This talk has no result, since none of the answers to its questions count."
        }
      </p>
      for it in report.questions if it.strike is not none key it.question.id {
        <QuestionVotes report={it}/>
      }
    } else {
      <div class="with-aside">
        <aside class="stack">
          <TallyCard title={@title} tally={report.tally}/>
          <small class="muted">
            "From {report.listeners.with_noun("listener", "listeners")} who answered in both rounds. "
            "The presenter's own answers are left out, and so is anyone who missed the talk."
          </small>
        </aside>
        <div class="stack">
          <Advice title="What to explain better" questions={report.questions}/>
          for it in report.questions key it.question.id { <QuestionVotes report={it}/> }
        </div>
      </div>
    }
  </div>
}

view QuestionVotes(report: QuestionReport) {
  <div class="card question">
    <h3 class="prompt">{report.question.wording.prompt}</h3>
    <QuestionLabels
      question={report.question}
      corrected_from={report.corrected_from}
      strike={report.strike}
    />
    if report.strike is not none and report.tally.total() == 0 {
      <Choices wording={report.question.wording} solution={report.solution}/>
    } else {
      <ChangeCounts tally={report.tally}/>
      <div class="votes">
        <div aria-hidden="true"><span></span><small>"Before"</small><small>"After"</small></div>
        for i, votes in report.votes key i {
          <div class.is-key={votes.pick == :choice(report.solution.choice_id)}>
            <ChoiceLabel
              wording={report.question.wording}
              solution={report.solution}
              pick={votes.pick}
            />
            <Bar count={votes.before} total={report.tally.total()} when="before"/>
            <Bar count={votes.after} total={report.tally.total()} when="after"/>
          </div>
        }
      </div>
    }
    <Why solution={report.solution}/>
  </div>
}

view Bar(count: Int, total: Int, when: Str) {
  <span class="bar" role="img" aria-label="{count} {when}">
    <span class="track"><span style.width="{100 * count / max(1, total)}%"></span></span>
    <span class="number" class.muted={count == 0}>"{count}"</span>
  </span>
}
