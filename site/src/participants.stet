// A study's table of everyone's thresholds.
import fields
import icons { Icon }
import locale
import unicode
import extra/data_table { column }
import ../../src/findings { Findings, Participant }
import ./parts { outcome_label, whole_panel }
import ./spreadsheet

// `rank` sorts the keenest tasters first.
data Line { name: Text, rank: Int, person: Participant }

Line is fields.Fields

pub view Participants(study: Findings) {
  var query = whole_panel
  live lines = study.people
    .sorted_by(person => unicode.name_key(person.name))
    .map(person => Line { name: person.name, rank: person.outcome.rank(), person })

  // A sitting's field is its position among the sittings.
  live columns = [column("name", "Panelist", cell_class: "named"), column("rank", "In the study")]
    + List.filled_by(study.sittings.size, i => {
      column("{i}", study.sittings[i].title, has_data: false)
    })

  live table = data_table.table(
    @lines,
    line => line.person.id,
    @columns,
    @query,
    default_sort: "rank",
    on.query: @query = value,
  )

  fn download() {
    Files.download(spreadsheet.file_for_study(study, @table.matching_rows().map(it => it.person)))
  }

  <section class="participants stack">
    <header>
      <hgroup>
        <h2>"Everyone's thresholds"</h2>
        <p>"A blank means that they weren't on that session's panel."</p>
      </hgroup>
      <button class="screen-only" on.click={download()}>
        <Icon name={icons.download}/>"Download CSV"
      </button>
    </header>
    <data_table.Table
      table={@table}
      label="Everyone's thresholds"
      empty="Nobody was on these sessions' panels."
      cards={false}
      class="pin-first"
    >
      view header(index, heading) {
        if heading.field.to_int() is some(i) and study.sittings.get(i) is some(sitting) {
          <th scope="col" class="sitting">
            <a href="/sessions/{sitting.id}">{sitting.title}</a>
            <small>"Session {sitting.number}"</small>
            <small>"{locale.date(sitting.day)}"</small>
          </th>
        } else {
          <data_table.Header table={@table} index={index} column={heading}/>
        }
      }
      view cell(line, field) {
        if field.to_int() is some(i) {
          if line.person.by_sitting.get(i) is some(some(outcome)) { {outcome_label(outcome)} }
        } else if field == "rank" {
          <strong class="outcome">{outcome_label(line.person.outcome)}</strong>
        } else {
          {line.name}
        }
      }
    </data_table.Table>
  </section>
}
