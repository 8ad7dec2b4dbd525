// The first screen, which lists sessions.
import icons { Icon }
import locale
import extra/data_table { column }
import ../../src/account
import ../../src/sessions { Listing }
import ./layout { Shell }
import ./parts { StageBadge }

view Home() at "/" in Shell {
  live is_technician = await Server.account.is_technician()

  <header>
    <h1>"Sessions"</h1>
    if @is_technician {
      <a class="button primary" href="/new"><Icon name={icons.plus}/>"Plan a session"</a>
    }
  </header>
  if @is_technician { <AllSessions/> }
}

view AllSessions() {
  live listings = Server.sessions.list()
  live columns = [
    column("title", "Session", cell_class: "wrap"),
    column("day", "Date"),
    column("stage", "Stage"),
    column("run_by", "Run by", cell_class: "wrap"),
  ]

  live table = data_table.table(@listings, listing => listing.id, @columns, default_sort: "-day")

  <data_table.DataTable table={@table} label="All sessions" empty="No sessions have been planned.">
    view cell(listing, field) {
      match field {
        "title" => <a class="row-link" href="/sessions/{listing.id}">{listing.title}</a>
        "day" => "{locale.date(listing.day)}"
        "stage" => <StageBadge stage={listing.stage}/>
        else => "{@table.cell_text(listing, field)}"
      }
    }
  </data_table.DataTable>
}
