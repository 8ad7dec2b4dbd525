// The pouring sheet. It has a screen of its own, so that it can be printed, and so that the correct
// cups show only when a technician asks for them.
import calls
import fields
import icons { Icon }
import locale
import extra/data_table { column }
import widgets/dialog
import ../../share/blend
import ../../share/plan { Plan }
import ../../share/threshold { Cup }
import ../../src/sheet { Tray }
import ./layout { Shell }
import ./parts { round_columns, round_in, whole_panel }

view SheetScreen(id: Text) at "/sessions/{id}/sheet" in Shell {
  live sheet = await Server.sheet.of(id)
  live setup = @sheet.setup
  live identity = "Session {@setup.number} · Version {@setup.sheet_version}"
  live decision = calls.deciding_on(@setup)

  action reshuffle() {
    skip if running

    is_sure = await dialog.confirm(
      "Reshuffle every tray?",
      detail: "Trays that are already poured will have to be poured again.",
      accept: "Reshuffle",
    )
    if is_sure { await Server.sheet.reshuffle(@decision.seen) }
  }

  <title>"Pouring sheet"</title>
  <div class="running-head"><p>{@identity}</p></div>
  <nav><a href="/sessions/{id}">"← Back to the session"</a></nav>
  <header>
    <hgroup>
      <h1>"Pouring sheet"</h1>
      <p>"{@setup.plan.title} · {locale.date(@setup.plan.day, :long)} · {@identity}"</p>
    </hgroup>
    if @setup.stage is :preparing and not @sheet.trays.is_empty() {
      <button class="screen-only" on.click={reshuffle()}>
        <Icon name={icons.shuffle}/>
        "Reshuffle cups"
      </button>
    }
    <button class="primary screen-only" on.click={Window.print()}>
      <Icon name={icons.printer}/>
      "Print"
    </button>
  </header>
  <p class="alert warning">"This sheet has the answers. Keep it out of the panel's sight."</p>
  <Recipes plan={@setup.plan}/>
  <Trays plan={@setup.plan} trays={@sheet.trays}/>
}

data Recipe { round: Text, blend: Text, new_source: Int, usual_water: Int, solids: Int? }

Recipe is fields.Fields

// A tenth of a percent of a litre is a millilitre.
fn recipe(plan: Plan, round: Int) -> Recipe {
  rung = plan.ladder[round]
  Recipe {
    round: "Round {round + 1}",
    blend: blend.label(rung),
    new_source: rung.units,
    usual_water: 1000 - rung.units,
    solids: plan.solids_in(rung),
  }
}

view Recipes(plan: Plan) {
  live recipes = List.filled_by(plan.ladder.size, round => recipe(plan, round))
  live columns = [
    column("round", "Round", sortable: false),
    column("blend", "Blend", sortable: false, numeric: true),
    column("new_source", "{plan.new_source.name} (mL)", sortable: false),
    column("usual_water", "{plan.usual_water.name} (mL)", sortable: false),
    column("solids", "TDS (mg/L)", sortable: false, hidden: plan.solids_in(plan.proposed) is none),
  ]

  live table = data_table.table(@recipes, row => row.round, @columns)

  <section class="recipes stack">
    <hgroup><h2>"1. Mix the blends"</h2><p>"Each row makes one litre."</p></hgroup>
    <data_table.Table table={@table} label="Blends to mix" style.max-width="46rem"/>
  </section>
}

view Trays(plan: Plan, trays: List<Tray>) {
  var query = whole_panel
  live columns = [
    column("number", "Tray", width: 64),
    column("name", "Panelist", cell_class: "named"),
  ] + round_columns(plan.ladder)
  live table =
    data_table.table(trays, tray => "{tray.number}", @columns, @query, on.query: @query = value)

  <section class="trays stack">
    <hgroup>
      <h2>"2. Pour the trays"</h2>
      <p>"The circled cup gets that round's blend. The other two get {plan.usual_water.name}."</p>
    </hgroup>
    <data_table.Table table={@table} label="Trays to pour" empty="Nobody is on the panel yet.">
      view cell(tray, field) {
        if round_in(field) is some(round) and tray.odd_cups.get(round) is some(odd_cup) {
          <span class="cups" role="img" aria-label="Blend in cup {odd_cup.letter}">
            for cup in Cup.all { <span class.odd={cup == odd_cup}>{cup.letter}</span> }
          </span>
        } else {
          "{@table.cell_text(tray, field)}"
        }
      }
    </data_table.Table>
  </section>
}
