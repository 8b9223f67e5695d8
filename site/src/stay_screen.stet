// One stay: its nights, its guest and its history. On paper it serves as a confirmation.
import calls
import icons { Icon }
import widgets/dialog
import ../../src/history { Event, ShownEntry }
import ../../src/listing { ListedStay }
import ../../src/stays { Booking }
import ./bill_table { BillTable }
import ./canceled_stay { CanceledStay }
import ./guest_card { GuestCard }
import ./layout { Desk }
import ./parts { Amount, HotelTime, StatusBadge }
import ./words

view StayScreen(number: Int) at "/stays/{number}" in Desk {
  live stay = await Server.listing.one(number)
  live booking = await Server.stays.booking(number)
  live guest = await Server.stays.guest(number)
  live entries = await Server.history.of_stay(number)

  <title>"Stay {number}"</title>
  <header>
    <hgroup>
      <h1>{@stay.guest}</h1>
      <p>"Stay {number} " <StatusBadge status={@stay.status}/></p>
    </hgroup>
    <StayButtons stay={@stay} booking={@booking}/>
  </header>
  <Facts stay={@stay}/>
  <div class="with-aside">
    <div class="card stack">
      <h2>"Nights and price"</h2>
      if @booking.is_canceled {
        <CanceledStay guest_name={@stay.guest} booking={@booking}/>
      } else {
        <BillTable items={@booking.items}/>
      }
    </div>
    <div class="stack screen-only">
      <GuestCard number={number} guest={@guest}/>
      <div class="card stack">
        <h2>"History"</h2>
        <ol class="list history">
          for i, entry in @entries key i { <HistoryRow entry={entry}/> }
        </ol>
      </div>
    </div>
  </div>
}

view Facts(stay: ListedStay) {
  <dl class="facts">
    <div><dt>"Arrival"</dt><dd>"{words.day(stay.arrival)}, {stay.arrival.year}"</dd></div>
    <div><dt>"Departure"</dt><dd>"{words.day(stay.departure)}, {stay.departure.year}"</dd></div>
    <div><dt>"Room"</dt><dd>{stay.room_name}</dd></div>
    if stay.party is some(id) {
      <div><dt>"Wedding"</dt><dd><a href="/weddings/{id}">{stay.wedding_name else ""}</a></dd></div>
    }
  </dl>
}

view StayButtons(stay: ListedStay, booking: Booking) {
  live decision = calls.deciding_on(booking)

  <div class="row screen-only">
    <button class="ghost" on.click={Window.print()}><Icon name={icons.printer}/>"Print"</button>
    if stay.status is :upcoming | :arriving {
      <button
        on.click={
          is_sure = await dialog.confirm(
            "Cancel {stay.guest}'s stay?",
            detail: "Its rooms are given back, and its agreed prices are kept in case it's brought back.",
            accept: "Cancel it",
            decline: "Keep it",
            is_destructive: true,
          )
          if is_sure { await Server.stays.cancel(@decision.seen) }
        }
      >
        "Cancel stay"
      </button>
    }
    if stay.status is not :past | :canceled {
      <a class="button primary" href="/stays/{stay.number}/change">"Extend or change"</a>
    }
  </div>
}

table verb(event: Event) -> Str {
  :booked       => "Booked"
  :changed      => "Changed"
  :canceled     => "Canceled"
  :guest_edited => "Guest's details edited"
  :brought_back => "Brought back"
}

view HistoryRow(entry: ShownEntry) {
  <li>
    <div>
      "{verb(entry.event)} by {entry.clerk}"
      if entry.event is :booked | :changed | :brought_back {
        <small>
          "{entry.room_name}, {words.span(entry.dates.arrival, entry.dates.departure)}, "
          <Amount of={entry.total}/>
        </small>
      }
      <small><HotelTime at={entry.at}/></small>
    </div>
  </li>
}
