// The technicians' list of studies.
import extra/data_table { column }
import ../../src/studies
import ./layout { Shell }

view Studies() at "/studies" in Shell {
  live listings = await Server.studies.list()
  live columns = [
    column("title", "Study", cell_class: "named"),
    column("new_source", "New source", cell_class: "named"),
    column("sessions", "Sessions", numeric: true),
  ]

  live table = data_table.table(@listings, listing => listing.id, @columns)

  <title>"Studies"</title>
  <hgroup>
    <h1>"Studies"</h1>
    <p>"A study combines sessions, and says how strong a blend can be."</p>
  </hgroup>
  <data_table.DataTable
    table={@table}
    label="Studies"
    empty="There are no studies. Start one from a closed session's results."
  >
    view cell(listing, field) {
      match field {
        "title" => <a class="row-link" href="/studies/{listing.id}">{listing.title}</a>
        else => "{@table.cell_text(listing, field)}"
      }
    }
  </data_table.DataTable>
}
