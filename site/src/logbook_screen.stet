// Who did what, and when.
import extra/data_table { DataTable, Query }
import ../../share/naming { forwards }
import ../../src/logbook
import ./layout { Shell }

view LogbookScreen(
  edit search: Text = "",
  edit page: Int = 1,
  edit page_size: Int = 25,
) at "/logbook" in Shell {
  live query = Query { search: @search, page: @page, page_size: @page_size }
  live found =
    await Server.logbook.search(Query { search: @search, page: @page, page_size: @page_size })
  live columns = [
    data_table.column("time", "When", sortable: false),
    data_table.column("person", "Who", sortable: false),
    data_table.column("text", "What", sortable: false, cell_class: "wrap"),
  ]
  live table = data_table.table(
    @found.rows,
    line => line.id,
    @columns,
    @query,
    server_total: @found.total,
    is_loading: @found.query != @query,
    on.query: (@search, @page, @page_size) = (value.search, value.page, value.page_size),
  )

  <title>"Logbook · The Squeeze"</title>
  <hgroup>
    <h1>"Logbook"</h1>
    <p>"Every change to a trip, the limits or the roster. Nobody can edit or remove an entry."</p>
  </hgroup>
  <DataTable table={@table} label="Logbook" empty="Nothing has happened yet.">
    view cell(line, field) {
      if field == "text" and line.trip_id is some(trip_id) {
        <span>"{forwards(line.text)} " <a href="/trips/{trip_id}">"Open"</a></span>
      } else {
        {forwards(@table.cell_text(line, field))}
      }
    }
  </DataTable>
}
