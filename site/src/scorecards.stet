// The table of everyone's picks and thresholds.
import fields
import icons { Icon }
import extra/data_table { column }
import ../../share/blend { Blend }
import ../../share/noticing
import ../../src/results { Results, Scorecard }
import ./parts { outcome_label, round_columns, round_in, whole_panel }
import ./spreadsheet

// `rank` sorts the keenest tasters first.
data Line { tray: Int, name: Text, rank: Int, card: Scorecard }

Line is fields.Fields

fn line_for(card: Scorecard) -> Line {
  Line { tray: card.tray, name: card.name, rank: card.outcome.rank(), card }
}

pub view Scorecards(results: Results) {
  var query = whole_panel
  live ladder = results.plan.ladder
  live lines = results.scorecards.map(line_for)
  live columns = [column("name", "Panelist", cell_class: "named"), column("rank", "Threshold")]
    + round_columns(@ladder)
  live table = data_table.table(
    @lines,
    line => "{line.tray}",
    @columns,
    @query,
    default_sort: "rank",
    on.query: @query = value,
  )

  <section class="scorecards stack">
    <header>
      <hgroup>
        <h2>"Everyone's picks"</h2>
        <p>
          "The filled picks are each person's unbroken run up to the strongest blend. After a miss, the odd cup is in brackets."
        </p>
      </hgroup>
      <button class="screen-only" on.click={Files.download(spreadsheet.file_for(results))}>
        <Icon name={icons.download}/>"Download CSV"
      </button>
    </header>
    <data_table.Table table={@table} label="Everyone's picks" cards={false} class="pin-first">
      view cell(line, field) {
        if round_in(field) is some(round) {
          <Mark card={line.card} round={round} rung={@ladder[round]}/>
        } else if field == "rank" {
          <strong class="outcome">{outcome_label(line.card.outcome)}</strong>
        } else {
          {line.name}
          if line.card.is_yours { <span class="muted">" (you)"</span> }
        }
      }
    </data_table.Table>
  </section>
}

view Mark(card: Scorecard, round: Int, rung: Blend) {
  live odd_cup = card.odd_cups[round]

  match card.picks.get(round) {
    none => <span class="mark" title="Not tasted">"–"</span>
    some(pick) if pick == @odd_cup => {
      <span class="mark right" class.in-run={noticing.would_notice(card.outcome, rung)}>
        "✓ {pick.letter}"
      </span>
    }
    some(pick) => <span class="mark">"✗ {pick.letter} ({@odd_cup.letter})"</span>
  }
}
