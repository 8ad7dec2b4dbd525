// Answers "how many would notice?" for any blend, starting with the one that was proposed.
import editing { Draft }
import icons { Icon }
import ../../share/blend { Mix, Percent }
import ../../share/noticing
import ../../share/plan { Plan }
import ../../share/threshold { Outcome }
import ./chart { Chart, Cursor, Legend }
import ./staircase { Axis, Step }

pub view Explorer(plan: Plan, panel: List<Outcome>) {
  // A draft keeps text that isn't a blend, where a plain number would keep the last one that was.
  var entry = Draft.of(Mix(plan.proposed))
  live chosen = @entry.value()

  // The axis reaches this, and not `chosen`, or its scale would change under a slider that's held.
  var typed: Mix = plan.proposed
  live steps = staircase.steps(plan.ladder, panel)
  live axis = Axis.reaching(max(max(plan.ladder.max() else 0, plan.proposed), @typed))
  live thumb = @chosen else @typed

  <section class="card explorer">
    <div class="answer">
      <label>
        "Blend to check"
        <span class="input">
          <input
            inputmode="decimal"
            aria-invalid={if @chosen is none { "true" }}
            aria-describedby={if @chosen is none { "blend-problem" }}
            value={edit @entry}
            on.input={if @chosen is some(mix) { @typed = mix }}
          />
          <span>"%"</span>
        </span>
      </label>
      <div class="stack" role="status">
        if @chosen is some(mix) {
          <Answer plan={plan} panel={panel} steps={@steps} chosen={mix}/>
        } else {
          <p id="blend-problem" class="field-error">
            "Enter a percentage from 0 to 100, to one decimal place."
          </p>
        }
      </div>
      if @chosen != plan.proposed {
        <button
          class="link"
          on.click={
            @entry.set(plan.proposed)
            @typed = plan.proposed
          }
        >
          "Back to the proposed {blend.label(plan.proposed)}"
        </button>
      }
    </div>
    <div class="figure">
      <h2>"Who would notice"</h2>
      <Legend/>
      <Chart axis={@axis} steps={@steps}>
        if @chosen is some(mix) {
          <Cursor axis={@axis} chosen={mix} share={noticing.share_at(panel, mix)}/>
        }
      </Chart>
      <input
        type="range"
        aria-label="Slide to a blend"
        min="0"
        max={@axis.end.units}
        step={if @axis.end > 25 { 5 } else { 1 }}
        aria-valuetext={blend.label(@thumb)}
        value={@thumb.units}
        on.input={if Mix.of(Percent.units(value)) is some(slid_to) { @entry.set(slid_to) }}
      />
      <p class="axis-title">"{plan.new_source.name} in the blend"</p>
    </div>
  </section>
}

// Any more would push the range out of sight.
const max_icons = 40

view Answer(plan: Plan, panel: List<Outcome>, steps: List<Step>, chosen: Mix) {
  live share = noticing.share_at(panel, chosen)
  live next_step = steps.first_where(step => step.blend >= chosen)

  <p class="headline">
    if @next_step is none { <small>"At least "</small> }
    "{@share.percent()}%"
  </p>
  <p class="verdict">
    "{@share.noticing} of {@share.finished.with_noun("panelist", "panelists")} would notice a blend of {blend.label(chosen)}"
    if plan.solids_in(chosen) is some(solids) { " (about {solids.with_commas()} mg/L)" }
    "."
  </p>
  if @share.finished <= max_icons {
    <div class="people" aria-hidden="true">
      for person in 0..@share.finished {
        <span class.notices={person < @share.noticing}><Icon name={icons.user_round}/></span>
      }
    </div>
  }
  if noticing.range_at(plan.ladder, panel, chosen) is some(range) {
    <p class="range">"Among customers, that's likely to be {range.low}% to {range.high}%."</p>
  }
  match @next_step {
    none => <p class="caveat">
      "That's stronger than any blend that was tasted, so more may notice."
    </p>
    some(_) if chosen == 0 => <p class="caveat">
      "That's the usual water, so there's nothing to notice."
    </p>
    some(step) => if step.share != @share {
      <p class="caveat">
        "This blend wasn't tasted, so more may notice. At the next one up, {blend.label(step.blend)}, it was {step.share.noticing} of {step.share.finished}."
      </p>
    }
  }
}
