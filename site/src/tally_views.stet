// The figures and drawings that show a Tally.
import ../../share/tally { Change, Tally }

pub fn signed(number: Int) -> Text {
  if number > 0 { "+{number}" } else if number < 0 { "−{-number}" } else { "0" }
}

pub view Score(score: Int?) {
  if score is some(points) {
    <span class="score" class.up={points > 0} class.down={points < 0}>{signed(points)}</span>
  } else {
    <span class="score muted" title="No answers count">"–"</span>
  }
}

pub view ChangeBadge(change: Change) {
  <span class="change badge {change.name}">{change.label}</span>
}

pub view ChangeCounts(tally: Tally) {
  <div class="row" style.gap="0.4rem">
    for change in Change.all if tally.count(change) > 0 {
      <span class="change badge {change.name}">
        "{tally.count(change)} {change.label.lower_ascii()}"
      </span>
    }
  </div>
}

// The score, the drawing and the four counts. `tally` mustn't be empty.
pub view TallyCard(title: Str, tally: Tally) {
  <div class="card stack tally">
    <h2>{title}</h2>
    <p class="headline"><Score score={tally.score()}/>" percentage points"</p>
    <Flow tally={tally}/>
    <dl class="counts">
      for change in Change.all {
        <div class="change {change.name}">
          <dt>{change.label}</dt><dd>"{tally.count(change)}"</dd>
        </div>
      }
    </dl>
  </div>
}

// The answers share `flow_height`, and a gap parts the right ones above from the wrong ones below.
const flow_height = 120.0
const flow_gap = 16.0

// Each ribbon carries the answers that made one change, from before the talks on the left to after
// them on the right.
view Flow(tally: Tally) {
  <figure class="flow-chart">
    <figcaption>
      <FlowEnd when="Before" right={tally.right_before()} tally={tally}/>
      <FlowEnd when="After" right={tally.right_after()} tally={tally}/>
    </figcaption>
    <svg viewBox="0 0 280 {flow_height + flow_gap}" aria-hidden="true">
      for change in Change.all.reversed() if tally.count(change) > 0 {
        (start, end) = ribbon_tops(tally, change)
        size = height_of(tally, tally.count(change))
        <path
          class="change {change.name}"
          d="M8 {start} C140 {start} 140 {end} 272 {end} v{size} C140 {end + size} 140 {start + size} 8 {start + size} Z"
        />
      }
      <FlowPost x={0} right_height={height_of(tally, tally.right_before())}/>
      <FlowPost x={272} right_height={height_of(tally, tally.right_after())}/>
    </svg>
  </figure>
}

view FlowEnd(when: Str, right: Int, tally: Tally) {
  <span><small>{when}</small><strong>"{right} of {tally.total()} right"</strong></span>
}

view FlowPost(x: Int, right_height: F64) {
  <rect class="post-right" x={x} y="0" width="8" height={right_height}/>
  <rect
    class="post-wrong"
    x={x}
    y={right_height + flow_gap}
    width="8"
    height={flow_height - right_height}
  />
}

fn height_of(tally: Tally, count: Int) -> F64 { flow_height * F64(count) / F64(tally.total()) }

// Where a ribbon's top edge is on the left, and on the right.
fn ribbon_tops(tally: Tally, change: Change) -> (F64, F64) {
  under_stayed_right = height_of(tally, tally.stayed_right)
  match change {
    :stayed_right => (0.0, 0.0)
    :lost => (under_stayed_right, flow_gap + height_of(tally, tally.right_after()))
    :gained => (flow_gap + height_of(tally, tally.right_before()), under_stayed_right)
    :stayed_wrong => {
      top = flow_gap + height_of(tally, tally.total() - tally.stayed_wrong)
      (top, top)
    }
  }
}

// The share of right answers before, as a ring, and after, as a dot, on a line from 0 to 100%.
pub view Rise(tally: Tally) {
  before = tally.percent(tally.right_before()) else return
  after = tally.percent(tally.right_after()) else return

  <div class="rise" class.up={after > before} class.down={after < before}>
    <svg height="14" aria-hidden="true">
      <line x1="0" x2="100%" y1="7" y2="7"/>
      <line class="moved" x1="{before}%" x2="{after}%" y1="7" y2="7"/>
      <circle class="before" cx="{before}%" cy="7" r="4.5"/>
      <circle cx="{after}%" cy="7" r="6"/>
    </svg>
    <small class="muted">"{before}% → {after}%"</small>
  </div>
}
