// A closed session, as its panel and every technician see it.
import icons { Icon }
import ../../share/blend
import ../../share/plan { Plan }
import ../../share/threshold { Outcome }
import ../../src/results { Results }
import ./explorer { Explorer }
import ./method { Method }
import ./scorecards { Scorecards }
import ./totals { Totals }

pub view ResultsBody(results: Results) {
  live panel = results.scorecards.map(card => card.outcome)
  live unfinished = @panel.count(outcome => outcome is :unfinished)

  if results.scorecards.first_where(card => card.is_yours) is some(yours) {
    <YourOutcome plan={results.plan} outcome={yours.outcome}/>
  }
  if @unfinished == @panel.size {
    <p class="empty">"Nobody finished this session, so there's nothing to chart."</p>
  } else {
    <Explorer plan={results.plan} panel={@panel}/>
    <Totals plan={results.plan} panel={@panel}/>
  }
  <Scorecards results={results}/>
  <Method plan={results.plan}/>
}

view YourOutcome(plan: Plan, outcome: Outcome) {
  <div class="card yours">
    <Icon name={icons.glass_water}/>
    <hgroup>
      match outcome {
        :threshold(weakest) => {
          <h2>"Your threshold is {blend.label(weakest)}"</h2>
          <p>"From that much {plan.new_source.name} up, you picked the odd cup every time."</p>
        }
        :not_found => {
          <h2>"No threshold was found for you"</h2>
          <p>"You missed the strongest blend. That's just as useful to know."</p>
        }
        :unfinished => {
          <h2>"You didn't finish this session"</h2>
          <p>"It was closed before your last round, so you have no threshold."</p>
        }
      }
    </hgroup>
  </div>
}
