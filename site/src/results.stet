// A closed session, as its panel and every technician see it.
import icons { Icon }
import ../../share/blend
import ../../share/plan { Plan }
import ../../share/threshold { Outcome }
import ../../src/results { Results }
import ./explorer { Explorer }
import ./scorecards { Scorecards }
import ./staircase { Step }

pub view ResultsBody(results: Results) {
  live panel = results.scorecards.map(card => card.outcome)
  live unfinished = @panel.count(outcome => outcome is :unfinished)

  if results.scorecards.first_where(card => card.is_yours) is some(yours) {
    <YourOutcome plan={results.plan} outcome={yours.outcome}/>
  }
  if @unfinished == @panel.size {
    <p class="empty">"Nobody finished this session, so there's nothing to chart."</p>
  } else {
    <Explorer plan={results.plan} panel={@panel}/>
    <Totals plan={results.plan} panel={@panel}/>
  }
  <Scorecards results={results}/>
  <Method plan={results.plan}/>
}

pub view Totals(plan: Plan, panel: List<Outcome>) {
  live steps = staircase.steps(plan.ladder, panel)
  live first = @steps.first_where(step => step.share.noticing > 0)
  live half = @steps.first_where(step => 2 * step.share.noticing >= step.share.finished)

  <dl class="stats">
    <div><dt>"First noticed at"</dt><dd>{label_of(@first)}</dd></div>
    <div><dt>"Half notice by"</dt><dd>{label_of(@half)}</dd></div>
    <div>
      <dt>"No threshold found"</dt>
      <dd>"{panel.count(outcome => outcome is :not_found)}"</dd>
      <dd class="muted">"Counted as not noticing"</dd>
    </div>
    <div>
      <dt>"Didn't finish"</dt>
      <dd>"{panel.count(outcome => outcome is :unfinished)}"</dd>
      <dd class="muted">"Left out of the share"</dd>
    </div>
  </dl>
}

fn label_of(step: Step?) -> Text { step.map(it => blend.label(it.blend)) else "Not reached" }

// `children` are any more points to make.
pub view Method(plan: Plan, children: view() = view() {}) {
  <section class="method">
    <h2>"How to read this"</h2>
    <ul>
      <li>
        "Each blend of {plan.new_source.name} was served beside two cups of {plan.usual_water.name}. A person's threshold is the weakest blend that they got right along with every stronger one."
      </li>
      <li>
        "One guess in three is right, and that isn't corrected for. So the share runs high at the strongest blend or two."
      </li>
      <li>
        "At a blend that was tasted, the likely range is a 95% Wilson interval. It allows for the panel's size, and assumes that the panel tastes as customers do."
      </li>
      <li>
        "Between two tasted blends, the panel can't say where people begin to notice. So the range runs from the bottom of the weaker one's to the top of the stronger one's. Below the weakest, it runs from 0% to the top of that one's. There's no range for the usual water, or beyond the strongest blend."
      </li>
      children()
    </ul>
  </section>
}

view YourOutcome(plan: Plan, outcome: Outcome) {
  <div class="card yours">
    <Icon name={icons.glass_water}/>
    <hgroup>
      match outcome {
        :threshold(weakest) => {
          <h2>"Your threshold is {blend.label(weakest)}"</h2>
          <p>"From that much {plan.new_source.name} up, you picked the odd cup every time."</p>
        }
        :not_found => {
          <h2>"No threshold was found for you"</h2>
          <p>"You missed the strongest blend. That's just as useful to know."</p>
        }
        :unfinished => {
          <h2>"You didn't finish this session"</h2>
          <p>"It was closed before your last round, so you have no threshold."</p>
        }
      }
    </hgroup>
  </div>
}
