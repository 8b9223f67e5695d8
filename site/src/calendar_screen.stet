// Two weeks of free, blocked and booked rooms, with their prices.
import icons { Icon }
import locale
import time { Date }
import ../../share/dates { days_after, is_weekend }
import ../../share/tally
import ../../src/blocks { BlockHead }
import ../../src/calendar { Calendar, CalendarRow }
import ../../src/hotel
import ../../src/seasons { ListedSeason }
import ./layout { Desk }
import ./night_sheet { NightSheet, PickedNight }
import ./parts { Amount, BookLink }
import ./tally_views { Legend, TallyFigures }
import ./words

view CalendarScreen(edit start: Date? = none) at "/calendar" in Desk {
  live shown = await Server.calendar.fortnight(@start)
  live tonight = await Server.hotel.tonight()

  // The controls go by what was asked for. A late reply would otherwise undo the keys since.
  live first = @start else @tonight
  var picked: PickedNight? = none

  <title>"Calendar"</title>
  <header>
    <hgroup>
      <h1>"Calendar"</h1>
      <p>"The nights of {words.span(@shown.nights[0], @shown.nights[@shown.nights.size - 1])}"</p>
    </hgroup>
    <BookLink/>
  </header>
  <div class="row">
    <button class="icon" aria-label="A week earlier" on.click={@start = days_after(@first, -7)}>
      <Icon name={icons.chevron_left}/>
    </button>
    <button on.click={@start = none}>"Tonight"</button>
    <button class="icon" aria-label="A week later" on.click={@start = days_after(@first, 7)}>
      <Icon name={icons.chevron_right}/>
    </button>
    <input
      class="jump"
      type="date"
      aria-label="First night"
      value={@first}
      on.change={@start = value}
    />
    <Legend/>
  </div>
  if @shown.rows.is_empty() {
    <p class="empty">"The calendar fills in once the manager has listed the rooms."</p>
  } else {
    <Grid shown={@shown} tonight={@tonight} on.pick={@picked = value}/>
  }
  if @picked is some(picked) {
    <NightSheet night={picked} tonight={@tonight} on.close={@picked = none}/>
  }
}

view Grid(shown: Calendar, tonight: Date, on.pick: PickedNight) {
  <div class="scroller">
    <table class="calendar" aria-label="Rooms by night">
      <thead>
        <tr>
          <th>"Room type"</th>
          for date in shown.nights key date {
            <NightHeading date={date} is_tonight={date == tonight}/>
          }
        </tr>
      </thead>
      <tbody>
        for season in shown.seasons { <SeasonRow season={season} nights={shown.nights}/> }
        for block in shown.blocks { <WeddingRow block={block} nights={shown.nights}/> }
        for row in shown.rows {
          <RoomRow row={row} nights={shown.nights} on.pick={on.pick(value)}/>
        }
      </tbody>
      <tfoot>
        <tr>
          sums = List.filled_by(
            shown.nights.size,
            i => tally.combined(shown.rows.map(row => row.tallies[i])),
          )
          <RowHeading name="Whole hotel" totals={sums.map(it => it.total)}/>
          for i, sum in sums key i { <td><TallyFigures tally={sum}/></td> }
        </tr>
      </tfoot>
    </table>
  </div>
}

view NightHeading(date: Date, is_tonight: Bool) {
  <th class.weekend={is_weekend(date)} aria-current={if is_tonight { "date" }}>
    <small>{locale.date(date, :short_weekday)}</small>
    <b>"{date.day}"</b>
    <small>{locale.date(date, :short_month)}</small>
  </th>
}

// The total varies if the manager has changed a count during these nights.
view RowHeading(name: Str, totals: List<Int>) {
  (fewest, most) = (totals.min() else 0, totals.max() else 0)

  <th scope="row">
    {name}
    <small class="under">
      if fewest < most { "{fewest} to " } {most.with_noun("room", "rooms")}
    </small>
  </th>
}

view SeasonRow(season: ListedSeason, nights: List<Date>) {
  <tr class="season">
    <th scope="row">
      {season.name}
      if season.minimum > 1 {
        <small class="under">"At least {season.minimum} nights"</small>
      }
    </th>
    <Span nights={nights} first={season.first_night} last={season.last_night}>
      <a href="/seasons">{season.rooms.map(room => room.name).join(", ")}</a>
    </Span>
  </tr>
}

view WeddingRow(block: BlockHead, nights: List<Date>) {
  <tr class="wedding">
    <th scope="row">{block.name}</th>
    <Span nights={nights} first={block.dates.arrival} last={days_after(block.dates.departure, -1)}>
      <a href="/weddings/{block.id}" class.is-released={not block.is_open}>
        if block.is_open { "Held" } else { "Released" }
      </a>
    </Span>
  </tr>
}

// Fills a row, with one cell across those of its `nights` from `first` through `last`.
view Span(nights: List<Date>, first: Date, last: Date, children: view()) {
  live before = nights.count(date => date < first)
  live after = nights.count(date => date > last)

  if @before > 0 { <td colspan={@before}></td> }
  <td colspan={nights.size - @before - @after}>children()</td>
  if @after > 0 { <td colspan={@after}></td> }
}

view RoomRow(row: CalendarRow, nights: List<Date>, on.pick: PickedNight) {
  <tr class="room">
    <RowHeading name={row.name} totals={row.tallies.map(it => it.total)}/>
    for i, date in nights key date {
      <td class.weekend={is_weekend(date)} class.has-block={row.tallies[i].blocked > 0}>
        <button
          class="plain"
          aria-label="{row.name}, {words.day(date)}: {row.tallies[i].in_words()}"
          on.click={on.pick(PickedNight { room_type: row.id, room_name: row.name, date })}
        >
          <TallyFigures tally={row.tallies[i]}/>
        </button>
        if row.prices[i] is some(general) {
          <span class="price" class.in-season={general.wording.season_name is not none}>
            <Amount of={general.price}/>
          </span>
        }
      </td>
    }
  </tr>
}
