// The team's table of participants.
import extra/data_table { DataTable, FilterOption, Query }
import ../../src/matching { Standing }
import ../../src/participants
import ./case_views { CaseCell, standing_label }
import ./layout { Shell }

view ParticipantsScreen(
  edit search: Text = "",
  edit filter: Text = "",
  edit sort: Text = "",
  edit page: Int = 1,
  edit page_size: Int = 25,
) at "/participants" in Shell {
  live rows = await Server.participants.list()
  live standings =
    Standing.all.map(it => FilterOption { value: it.name, label: standing_label(it) })
  live columns = [
    data_table.column("name", "Name", also_shows: ["email"]),
    data_table.column("standing", "Progress", options: @standings),
    data_table.column("method", "Moved to"),
    data_table.column("last_day", "Last day"),
  ]
  live query = Query {
    search: @search,
    filter: @filter,
    sort: @sort,
    page: @page,
    page_size: @page_size,
  }

  live table = data_table.table(
    @rows,
    row => row.id,
    @columns,
    @query,
    default_sort: "name",
    on.query: (@search, @filter, @sort, @page, @page_size) = value.parts(),
  )

  <title>"Participants"</title>
  <header>
    <hgroup>
      <h1>"Participants"</h1>
      <p>"Everyone who has joined or been invited. Only they can mark themselves as moved."</p>
    </hgroup>
    <a class="button" href="/people">"Invite someone"</a>
  </header>
  <DataTable table={@table} label="Participants" empty="Nobody has joined yet." cell={CaseCell}/>
}
