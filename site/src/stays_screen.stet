// Every stay in the book. The search, the filter and the order are kept in the address.
import locale
import extra/data_table { DataTable, Query }
import ../../src/listing { ListedStay }
import ./layout { Desk }
import ./parts { Amount, BookLink, StatusBadge }

view StaysScreen(
  edit search: Text = "",
  edit filter: Text = "",
  edit sort: Text = "",
  edit page: Int = 1,
  edit page_size: Int = 25,
) at "/stays" in Desk {
  live query = Query {
    search: @search,
    filter: @filter,
    sort: @sort,
    page: @page,
    page_size: @page_size,
  }

  // An awaited query runs before the view is drawn, so it can't use `query`, and repeats it.
  live found = await Server.listing.search(Query {
    search: @search,
    filter: @filter,
    sort: @sort,
    page: @page,
    page_size: @page_size,
  })

  live table = data_table.table(
    @found.rows,
    stay => "{stay.number}",
    columns(),
    @query,
    default_sort: "-number",
    server_total: @found.total,
    is_loading: @found.query != @query,
    on.query: (@search, @filter, @sort, @page, @page_size) = value.parts(),
  )

  <title>"Stays"</title>
  <header>
    <hgroup>
      <h1>"Stays"</h1>
      <p>"Search by a guest's name, phone or email, a wedding, or a stay's number."</p>
    </hgroup>
    <BookLink/>
  </header>
  <DataTable
    table={@table}
    label="Stays"
    class="in-pane"
    empty="No stays have been booked yet."
    cell={StayCell}
  />
}

fn columns() -> List<data_table.Column> {
  [
    data_table.column("guest", "Guest", cell_class: "wrap"),
    data_table.column("status", "Status", sortable: false, filter: true, cell_class: "card-top"),
    data_table.column("arrival", "Arrival"),
    data_table.column("departure", "Departure"),
    data_table.column("room_name", "Room", sortable: false),
    data_table.column("total", "Total", sortable: false),
    data_table.column("number", "Number"),
  ]
}

view StayCell(stay: ListedStay, field: Text) {
  match field {
    "guest" => {
      <a class="row-link" href="/stays/{stay.number}">{stay.guest}</a>
      if stay.wedding_name is some(name) { <small class="under">{name}</small> }
    }
    "status" => <StatusBadge status={stay.status}/>
    "arrival" => "{locale.date(stay.arrival)}"
    "departure" => "{locale.date(stay.departure)}"
    "room_name" => "{stay.room_name}"
    "total" => <Amount of={stay.total}/>
    else => "{stay.number}"
  }
}
