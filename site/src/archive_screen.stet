// The requests that have been decided or withdrawn, to search through.
import locale
import extra/data_table { DataTable, FilterOption, Query }
import ../../src/archive
import ../../src/records { Outcome }
import ./layout { Shell }
import ./request_cells { BookingCell, ChangeCell, NamesCell }
import ./statuses { OutcomeStatus, outcome_title }

view ArchiveScreen(
  edit search: Text = "",
  edit filter: Text = "",
  edit sort: Text = "",
  edit page: Int = 1,
  edit page_size: Int = 25,
) at "/closed" in Shell {
  live query = Query {
    search: @search,
    filter: @filter,
    sort: @sort,
    page: @page,
    page_size: @page_size,
  }

  // This has to match `@query`, but can't use it. An awaited query runs before its view is drawn,
  // so its arguments can only come from the view's parameters.
  live found = await Server.archive.list(Query {
    search: @search,
    filter: @filter,
    sort: @sort,
    page: @page,
    page_size: @page_size,
  })

  live outcomes = Outcome.all.map(it => FilterOption { value: it.name, label: outcome_title(it) })
  live columns = [
    data_table.column("wanted", "Requested name", sortable: false, cell_class: "wrap"),
    data_table.column("reference", "Booking", sortable: false),
    data_table.column("change", "Change", has_data: false),
    data_table.column("outcome", "Outcome", sortable: false, filter: true, options: @outcomes),
    data_table.column("at", "Closed"),
  ]
  live table = data_table.table(
    @found.rows,
    row => "{row.booking_id}/{row.number}",
    @columns,
    @query,
    default_sort: "-at",
    server_total: @found.total,
    is_loading: @found.query != @query,
    on.query: (@search, @filter, @sort, @page, @page_size) = value.parts(),
  )

  <title>"Closed requests"</title>
  <hgroup>
    <h1>"Closed requests"</h1>
    <p>"Each keeps the count and the limit that it was closed with."</p>
  </hgroup>
  <DataTable table={@table} label="Requests" empty="No request has been closed yet.">
    view cell(row, field) {
      match field {
        "wanted" => <NamesCell
          id={row.booking_id}
          booked={row.booked}
          wanted={row.wanted}
          count={row.measures.size}
        />
        "reference" => <BookingCell reference={row.reference} airline={row.airline}/>
        "change" => <ChangeCell measures={row.measures}/>
        "outcome" => <OutcomeStatus outcome={row.outcome}/>
        else => <div class="two-lines">
          {locale.date_time(row.at)}<small class="closer">"by {row.by}"</small>
        </div>
      }
    }
  </DataTable>
}
