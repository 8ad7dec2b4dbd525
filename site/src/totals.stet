// The four figures below the chart, for a session's panel or a study's.
import ../../share/blend
import ../../share/plan { Plan }
import ../../share/threshold { Outcome }
import ./staircase { Step }

pub view Totals(plan: Plan, panel: List<Outcome>) {
  live steps = staircase.steps(plan.ladder, panel)
  live first = @steps.first_where(step => step.share.noticing > 0)
  live half = @steps.first_where(step => 2 * step.share.noticing >= step.share.finished)

  <dl class="stats">
    <div><dt>"First noticed at"</dt><dd>{label_of(@first)}</dd></div>
    <div><dt>"Half notice by"</dt><dd>{label_of(@half)}</dd></div>
    <div>
      <dt>"No threshold found"</dt>
      <dd>"{panel.count(outcome => outcome is :not_found)}"</dd>
      <dd class="muted">"Counted as not noticing"</dd>
    </div>
    <div>
      <dt>"Didn't finish"</dt>
      <dd>"{panel.count(outcome => outcome is :unfinished)}"</dd>
      <dd class="muted">"Left out of the share"</dd>
    </div>
  </dl>
}

fn label_of(step: Step?) -> Text { step.map(it => blend.label(it.blend)) else "Not reached" }
