// A study's screen, which only technicians can open.
import ../../share/advice { Limit }
import ../../share/blend { Ladder }
import ../../share/threshold { Outcome }
import ../../src/findings
import ./explorer { Explorer }
import ./layout { Shell }
import ./method { Method }
import ./participants { Participants }
import ./study_settings { Settings, SittingList }
import ./totals { Totals }

view StudyScreen(id: Text) at "/studies/{id}" in Shell {
  live study = await Server.findings.of(id)
  live plan = @study.plan
  live panel = @study.people.map(person => person.outcome)

  <title>{@plan.title}</title>
  <header>
    <hgroup>
      <h1>{@plan.title}</h1>
      <p>
        "A study of {@plan.new_source.name} in {@plan.usual_water.name} · {@study.sittings.size.with_noun("session", "sessions")} · {@panel.size.with_noun("person", "people")}"
      </p>
    </hgroup>
  </header>
  <Advice ladder={@plan.ladder} panel={@panel} limit={@study.outline.limit}/>
  if @panel.any(outcome => outcome is not :unfinished) {
    <Explorer key={@plan.proposed.units} plan={@plan} panel={@panel}/>
    <Totals plan={@plan} panel={@panel}/>
  }
  <div class="columns screen-only">
    <SittingList id={id} sittings={@study.sittings}/>
    <Settings study={@study.outline}/>
  </div>
  <Participants study={@study}/>
  <Method plan={@plan}>
    <li>
      "Each person counts once, however many sessions they were at. Their thresholds from the sessions that they finished are put in order from weakest to strongest, with “None found” last. Their threshold in the study is the middle one, or the later of the middle two. Someone who finished none is left out of the share."
    </li>
    <li>
      "The advice is the strongest tasted blend whose likely range has a top no higher than the limit, which is the share of customers that we can accept noticing. The fewer people who finish, the wider the range, so a small study may have no advice even if nobody noticed."
    </li>
  </Method>
}

view Advice(ladder: Ladder, panel: List<Outcome>, limit: Limit) {
  live finished = panel.count(outcome => outcome is not :unfinished)
  live needed = advice.people_needed(limit)

  <div class="card advice" role="status">
    if advice.strongest_within(ladder, panel, limit) is some(advised) {
      <p>
        "Up to a blend of {blend.label(advised)}, at most {limit}% of customers are likely to notice."
      </p>
      if advised == ladder.last() { <p>"Nothing stronger was tasted."</p> }
    } else {
      <p>"This study can't show that any blend keeps within {limit}%."</p>
      if @finished < @needed {
        <p>
          "That takes at least {@needed.with_noun("person who finishes", "people who finish")}, and it has {@finished}."
        </p>
      }
    }
  </div>
}
