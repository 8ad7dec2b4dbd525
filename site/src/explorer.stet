// Answers "how many would notice?" for any blend, starting with the one that was proposed.
import icons { Icon }
import ../../share/blend { Mix, Percent }
import ../../share/noticing { Share }
import ../../share/plan { Plan }
import ../../share/threshold { Outcome }
import ./chart { Chart, Legend }
import ./staircase { Axis, Step }

pub view Explorer(plan: Plan, panel: List<Outcome>) {
  var chosen: Mix = plan.proposed

  // The axis reaches this, and not `chosen`, or its scale would change under a slider that's held.
  var typed: Mix = plan.proposed
  live steps = staircase.steps(plan.ladder, panel)
  live share = noticing.share_at(panel, @chosen)
  live axis = Axis.reaching(max(max(plan.ladder.max() else 0, plan.proposed), @typed))

  <section class="card explorer">
    <div class="answer">
      <label>
        "Blend to check"
        <span class="input">
          <input inputmode="decimal" value={edit @chosen} on.input={@typed = @chosen}/>
          <span>"%"</span>
        </span>
      </label>
      <Answer plan={plan} panel={panel} steps={@steps} chosen={@chosen} share={@share}/>
      if @chosen != plan.proposed {
        <button class="link" on.click={(@chosen, @typed) = (plan.proposed, plan.proposed)}>
          "Back to the proposed {blend.label(plan.proposed)}"
        </button>
      }
    </div>
    <div class="figure">
      <h2>"Who would notice"</h2>
      <Legend/>
      <Chart axis={@axis} steps={@steps} chosen={@chosen} share={@share}/>
      <input
        type="range"
        aria-label="Slide to a blend"
        min="0"
        max={@axis.end.units}
        step={if @axis.end > 25 { 5 } else { 1 }}
        aria-valuetext={blend.label(@chosen)}
        value={@chosen.units}
        on.input={if Mix.of(Percent.units(value)) is some(slid_to) { @chosen = slid_to }}
      />
      <p class="axis-title">"{plan.new_source.name} in the blend"</p>
    </div>
  </section>
}

view Answer(plan: Plan, panel: List<Outcome>, steps: List<Step>, chosen: Mix, share: Share) {
  live next_step = steps.first_where(step => step.blend >= chosen)

  <div class="stack" role="status">
    <p class="headline">
      if @next_step is none { <small>"At least "</small> }
      "{share.percent()}%"
    </p>
    <p class="verdict">
      "{share.noticing} of {share.finished.with_noun("panelist", "panelists")} would notice a blend of {blend.label(chosen)}"
      if plan.solids_in(chosen) is some(solids) { " (about {solids.with_commas()} mg/L)" }
      "."
    </p>
    <div class="people" aria-hidden="true">
      for person in 0..share.finished {
        <span class.notices={person < share.noticing}><Icon name={icons.user_round}/></span>
      }
    </div>
    if noticing.range_at(plan.ladder, panel, chosen) is some(range) {
      <p class="range">"Among customers, that's likely to be {range.low}% to {range.high}%."</p>
    }
    match @next_step {
      none => <p class="caveat">
        "That's stronger than any blend that was tasted, so more may notice."
      </p>
      some(_) if chosen == 0 => <p class="caveat">
        "That's the usual water, so there's nothing to notice."
      </p>
      some(step) => if step.share != share {
        <p class="caveat">
          "This blend wasn't tasted, so more may notice. At the next one up, {blend.label(step.blend)}, it was {step.share.noticing} of {step.share.finished}."
        </p>
      }
    }
  </div>
}
