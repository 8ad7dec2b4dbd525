// The forms in which a technician plans a session, and changes the plan.
import editing { Draft }
import icons { Icon }
import locale
import router
import ../../share/blend { Ladder, max_rounds }
import ../../share/plan { Plan, Water }
import ../../src/sessions
import ./layout { Field, Shell }

table Preset | label: Str       | ladder: Ladder {
  doubling   | "Double to 100%" | [3, 6, 12.5, 25, 50, 100]
  even       | "Even steps"     | [10, 20, 30, 40, 50, 60]
  faint      | "Faint blends"   | [1, 2, 4, 8, 16]
}

view NewSession() at "/sessions/new" in Shell {
  var today = locale.local_date(Clock.now())
  var draft = Draft<Plan>.blank().preset((edit plan) => {
    if @today is some(day) { plan.day.set(day) }
    plan.ladder.set(Preset.doubling.ladder)
  })

  <title>"Plan a session"</title>
  <h1>"Plan a session"</h1>
  <form
    class="plan"
    edits={edit @draft}
    key={1}
    on.submit={
      id = await Server.sessions.create(form)
      router.replace("/sessions/{id}")
    }
  >
    <PlanFields plan={edit @draft}/>
    <footer>
      <button class="primary">"Create session"</button>
      <button type="button" on.click={router.push("/")}>"Cancel"</button>
    </footer>
  </form>
}

view EditSession(id: Text) at "/sessions/{id}/plan" in Shell {
  live setup = await Server.sessions.plan_to_edit(id)
  var draft = Draft.of(@setup.plan)
  live is_open = @setup.stage is not :preparing

  // If the session opens meanwhile, an edit to what's now fixed could be neither saved nor undone.
  task restore_fixed_parts {
    run while @is_open

    @draft.ladder.set(@setup.plan.ladder)
    @draft.usual_water.name.set(@setup.plan.usual_water.name)
    @draft.new_source.name.set(@setup.plan.new_source.name)
  }

  <title>"Edit the plan"</title>
  <h1>"Edit the plan"</h1>
  <form
    class="plan"
    edits={edit @draft}
    key={id}
    on.submit={
      await Server.sessions.change_plan(id, form)
      router.push("/sessions/{id}")
    }
  >
    <PlanFields plan={edit @draft} is_open={@is_open}/>
    <footer>
      <button class="primary">"Save"</button>
      <button type="button" on.click={router.push("/sessions/{id}")}>"Cancel"</button>
    </footer>
  </form>
}

view PlanFields(edit plan: Draft<Plan>, is_open: Bool = false) {
  <div class="field-pair">
    <Field label="Title" value={edit @plan.title} required/>
    <Field label="Date" type="date" value={edit @plan.day} required/>
  </div>
  <section class="card stack">
    <hgroup>
      <h2>"The two waters"</h2>
      <p>"Give the total dissolved solids (TDS) of both to see each blend in mg/L too."</p>
    </hgroup>
    <WaterFields label="Usual water" water={edit @plan.usual_water} is_name_fixed={is_open}/>
    <WaterFields label="New source" water={edit @plan.new_source} is_name_fixed={is_open}/>
    if is_open {
      <p class="muted">"The waters' names can't change now that the session is open."</p>
    }
    <div class="field-pair">
      <Field
        label="Proposed blend (% new source)"
        inputmode="decimal"
        value={edit @plan.proposed}
        required
      />
    </div>
  </section>
  if is_open {
    <p class="muted">"The ladder can't change now that the session is open."</p>
  } else {
    <LadderFields ladder={edit @plan.ladder}/>
  }
}

view WaterFields(label: Str, edit water: Draft<Water>, is_name_fixed: Bool) {
  <div class="field-pair">
    <Field label={label} value={edit @water.name} disabled={is_name_fixed} required/>
    <Field label="{label} TDS (mg/L)" inputmode="numeric" value={edit @water.solids}/>
  </div>
}

view LadderFields(edit ladder: Draft<Ladder>) {
  <section class="card stack">
    <hgroup>
      <h2>"The ladder"</h2>
      <p>
        "The percentage of new source in each round's blend. Start where nobody should taste it, and go well past the proposed blend."
      </p>
    </hgroup>
    <div class="rungs" role="group" aria-label="Ladder" tabindex="-1" form-part={edit @ladder}>
      for i, _ in @ladder key i {
        <Field label="Round {i + 1}" inputmode="decimal" value={edit @ladder[i]} required/>
      }
    </div>
    <div class="row">
      <button type="button" disabled={@ladder.size >= max_rounds} on.click={_ = @ladder.add()}>
        <Icon name={icons.plus}/>
        "Add a round"
      </button>
      <button type="button" disabled={@ladder.size <= 2} on.click={_ = @ladder.pop()}>
        <Icon name={icons.minus}/>
        "Remove the last"
      </button>
      <div class="row end">
        <small class="muted">"Start from"</small>
        for preset in Preset.all {
          <button type="button" class="small" on.click={@ladder.set(preset.ladder)}>
            {preset.label}
          </button>
        }
      </div>
    </div>
  </section>
}
