// A session as the technicians who run it see it, until it's closed.
import calls
import router
import widgets/dialog
import ../../share/blend
import ../../share/plan { Water }
import ../../src/bench { Bench, Setup }
import ../../src/sessions
import ./panel { PanelList }

pub view BenchBody(bench: Bench) {
  <div class="columns">
    <PanelList bench={bench}/>
    <PlanSummary setup={bench.setup}/>
  </div>
}

view PlanSummary(setup: Setup) {
  live plan = setup.plan
  live decision = calls.deciding_on(setup)

  <section class="stack">
    <h2>"Plan"</h2>
    <dl class="facts">
      <dt>"Usual water"</dt>
      <dd>{describe(@plan.usual_water)}</dd>
      <dt>"New source"</dt>
      <dd>{describe(@plan.new_source)}</dd>
      <dt>"Proposed blend"</dt>
      <dd>"{blend.label(@plan.proposed)} new source"</dd>
    </dl>
    <ol class="ladder" aria-label="Ladder">
      for round, rung in @plan.ladder key round {
        <li style.--strength="{F64(round + 1) / F64(@plan.ladder.size)}">{blend.label(rung)}</li>
      }
    </ol>
    if @plan.ladder.all(rung => rung < @plan.proposed) {
      <p class="alert warning">"The ladder stops short of the proposed blend."</p>
    }
    <div class="row">
      <a class="button" href="/sessions/{setup.id}/sheet">"Pouring sheet"</a>
      <a class="button" href="/sessions/{setup.id}/plan">"Edit the plan"</a>
      <button
        class="ghost danger"
        on.click={
          if await dialog.confirm("Delete {@plan.title}?", accept: "Delete", is_destructive: true) {
            await Server.sessions.delete(@decision.seen)
            router.replace("/")
          }
        }
      >
        "Delete session"
      </button>
    </div>
  </section>
}

fn describe(water: Water) -> Text {
  if water.solids is some(solids) {
    "{water.name}, {solids.with_commas()} mg/L"
  } else {
    water.name
  }
}
