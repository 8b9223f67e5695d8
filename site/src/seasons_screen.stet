// The seasons, with their nights, minimums and prices.
import calls
import icons { Icon }
import extra/data_table
import widgets/dialog
import ../../src/account
import ../../src/seasons { ListedSeason, PricedRoom }
import ./layout { Desk }
import ./parts { Amount }
import ./words

view SeasonsScreen() at "/seasons" in Desk {
  live all = await Server.seasons.list()
  live is_manager = await Server.account.is_manager()
  live table = data_table.table(@all, season => season.id, columns(@is_manager), is_paged: false)

  <title>"Seasons"</title>
  <header>
    <hgroup>
      <h1>"Seasons"</h1>
      <p>
        "The shortest season that covers a night prices it. Nights that are already booked stay as agreed."
      </p>
    </hgroup>
    if @is_manager {
      <a class="button primary" href="/seasons/new"><Icon name={icons.plus}/>"Add season"</a>
    }
  </header>
  <data_table.Table
    table={@table}
    label="Seasons"
    class="in-pane"
    empty="No seasons have been added yet."
    cell={SeasonCell}
  />
}

// These have to fit in 768 pixels, below which the rows are cards. One with no width needs 120.
fn columns(is_manager: Bool) -> List<data_table.Column> {
  var shown: List<data_table.Column> = [
    data_table.column("name", "Season", cell_class: "wrap"),
    data_table.column("first_night", "Nights", cell_class: "wrap"),
    data_table.column("minimum", "Minimum stay", width: 144),
    data_table.column(
      "rooms",
      "Prices",
      sortable: false,
      width: 280,
      cell_class: "wrap",
      has_data: false,
    ),
  ]
  if is_manager { shown.push(data_table.actions_column("Actions", width: 104)) }
  shown
}

view SeasonCell(season: ListedSeason, field: Text) {
  match field {
    "name" => <strong>{season.name}</strong>
    "first_night" => "{words.span(season.first_night, season.last_night)}"
    "minimum" => "{season.minimum.with_noun("night", "nights")}"
    "rooms" => <div class="prices">
      for room in season.rooms { <RoomPrices room={room}/> }
    </div>
    else => <SeasonButtons season={season}/>
  }
}

view RoomPrices(room: PricedRoom) {
  <p>
    "{room.name} " <Amount of={room.nightly}/>
    if room.weekend is some(price) {
      <span class="muted">", weekends " <Amount of={price}/></span>
    }
  </p>
}

view SeasonButtons(season: ListedSeason) {
  live decision = calls.deciding_on(season)

  <span class="row-buttons">
    <a class="button ghost icon" aria-label="Edit {season.name}" href="/seasons/{season.id}/edit">
      <Icon name={icons.pencil}/>
    </a>
    <button
      class="ghost icon"
      aria-label="Delete {season.name}"
      on.click={
        detail = "Nights that are already booked keep their prices."
        if await dialog.confirm(
          "Delete {season.name}?",
          detail: detail,
          accept: "Delete",
          is_destructive: true,
        ) {
          await Server.seasons.delete(@decision.seen)
        }
      }
    >
      <Icon name={icons.trash_2}/>
    </button>
  </span>
}
