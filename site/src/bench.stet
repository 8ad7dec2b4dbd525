// A session as the technicians who run it see it, until it's closed.
import calls
import icons { Icon }
import router
import widgets/dialog
import ../../share/blend
import ../../share/plan { Water }
import ../../src/bench { Bench, Setup }
import ../../src/sessions
import ./panel { PanelList }

pub view BenchBody(bench: Bench) {
  if bench.setup.stage is :preparing {
    <Opening setup={bench.setup}/>
  } else {
    <Closing bench={bench}/>
  }
  <div class="columns">
    <PanelList bench={bench}/>
    <PlanSummary setup={bench.setup} may_delete={bench.tasters.all(it => it.rounds_done == 0)}/>
  </div>
}

view Opening(setup: Setup) {
  live decision = calls.deciding_on(setup)

  action open() {
    skip if running

    is_sure = await dialog.confirm(
      "Open the session?",
      detail: "Check that the trays were poured from the sheet for session {setup.number}, version {setup.sheet_version}. The waters' names, the ladder and the cups can't change after this.",
      accept: "Open",
    )
    if is_sure { await Server.sessions.open(@decision.seen) }
  }

  <div class="card next-step">
    <hgroup>
      if setup.trays.is_empty() {
        <h2>"First, choose the panel"</h2>
        <p>"Then pour their trays from the sheet, and open the session."</p>
      } else {
        <h2>"Pour {setup.trays.size.with_noun("tray", "trays")}, and then open the session"</h2>
        <p>"Nobody can pick a cup until you do."</p>
      }
    </hgroup>
    <SheetLink id={setup.id}/>
    <button class="primary" disabled={setup.trays.is_empty()} on.click={open()}>
      "Open session"
    </button>
  </div>
}

view Closing(bench: Bench) {
  live decision = calls.deciding_on(bench.setup)
  live unfinished =
    bench.tasters.filter(taster => taster.rounds_done < bench.setup.plan.ladder.size)

  action close() {
    skip if running

    var detail =
      "The panel will see the correct cups and one another's picks. It can't be reopened."
    if not @unfinished.is_empty() {
      detail.add(
        " Not finished, so left out of the share: {@unfinished.map(it => it.name).join(", ")}."
      )
    }

    if await dialog.confirm("Close the session?", detail: detail, accept: "Close") {
      await Server.sessions.close(@decision.seen)
    }
  }

  <div class="card next-step">
    <hgroup>
      <h2>"{bench.tasters.size - @unfinished.size} of {bench.tasters.size} finished"</h2>
      <p>"Picks stay hidden from everyone, you included, until you close the session."</p>
    </hgroup>
    <SheetLink id={bench.setup.id}/>
    <button class="primary" on.click={close()}>"Close session"</button>
  </div>
}

view SheetLink(id: Text) {
  <a class="button" href="/sessions/{id}/sheet">
    <Icon name={icons.clipboard_list}/>"Pouring sheet"
  </a>
}

view PlanSummary(setup: Setup, may_delete: Bool) {
  live plan = setup.plan
  live decision = calls.deciding_on(setup)

  action delete() {
    skip if running

    if await dialog.confirm("Delete {@plan.title}?", accept: "Delete", is_destructive: true) {
      await Server.sessions.delete(@decision.seen)
      router.replace("/")
    }
  }

  <section class="stack">
    <h2>"Plan"</h2>
    <dl class="facts">
      <dt>"Usual water"</dt>
      <dd>{describe(@plan.usual_water)}</dd>
      <dt>"New source"</dt>
      <dd>{describe(@plan.new_source)}</dd>
      <dt>"Proposed blend"</dt>
      <dd>"{blend.label(@plan.proposed)} new source"</dd>
    </dl>
    <ol class="ladder" aria-label="Ladder">
      for round, rung in @plan.ladder key round {
        <li style.--strength="{F64(round + 1) / F64(@plan.ladder.size)}">{blend.label(rung)}</li>
      }
    </ol>
    if @plan.ladder.all(rung => rung < @plan.proposed) {
      <p class="alert warning">"The ladder stops short of the proposed blend."</p>
    }
    <div class="row">
      <a class="button" href="/sessions/{setup.id}/plan">"Edit the plan"</a>
      if may_delete {
        <button class="ghost danger" on.click={delete()}>"Delete session"</button>
      }
    </div>
  </section>
}

fn describe(water: Water) -> Text {
  if water.solids is some(solids) {
    "{water.name}, {solids.with_commas()} mg/L"
  } else {
    water.name
  }
}
