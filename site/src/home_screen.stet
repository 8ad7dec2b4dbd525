// The first screen, which lists sessions.
import icons { Icon }
import locale
import extra/data_table { column }
import ../../src/account
import ../../src/own_sessions
import ../../src/sessions { Listing }
import ./layout { Shell }
import ./panelist_home { OwnSessions }
import ./parts { StageBadge }

view Home() at "/" in Shell {
  live is_technician = await Server.account.is_technician()
  live own = await Server.own_sessions.list()

  <header>
    <h1>"Sessions"</h1>
    if @is_technician {
      <a class="button primary" href="/sessions/new"><Icon name={icons.plus}/>"Plan a session"</a>
    }
  </header>
  <OwnSessions sessions={@own}/>
  if @is_technician {
    if not @own.is_empty() { <h2>"All sessions"</h2> }
    <AllSessions/>
  } else if @own.is_empty() {
    <p class="empty">
      "You aren't on a panel yet. When a technician adds you to one, it will appear here."
    </p>
  }
}

view AllSessions() {
  live listings = Server.sessions.list()
  live columns = [
    column("title", "Session", cell_class: "named"),
    column("number", "Number"),
    column("day", "Date"),
    column("stage", "Stage"),
    column("run_by", "Run by", cell_class: "named"),
  ]

  live table = data_table.table(@listings, listing => listing.id, @columns, default_sort: "-day")

  <data_table.DataTable table={@table} label="All sessions" empty="No sessions have been planned.">
    view cell(listing, field) {
      match field {
        "title" => <a class="row-link" href="/sessions/{listing.id}">{listing.title}</a>
        "day" => "{locale.date(listing.day)}"
        "stage" => <StageBadge stage={listing.stage}/>
        else => "{@table.cell_text(listing, field)}"
      }
    }
  </data_table.DataTable>
}
