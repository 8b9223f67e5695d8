// Who has the rooms behind one of the calendar's figures.
import time { Date }
import widgets/dialog
import ../../src/calendar { Holder, Sleeper }
import ./parts { HotelTime, StockTag }
import ./tally_views { TallyBar }
import ./words

pub data PickedNight { room_type: Text, room_name: Text, date: Date }

pub view NightSheet(night: PickedNight, tonight: Date, on.close) {
  live details = Server.calendar.night(night.room_type, night.date)

  <dialog.Sheet side={:right} aria-label="One night" on.close={on.close()}>
    <div class="stack">
      <div class="row">
        <hgroup><h2>{night.room_name}</h2><p>"The night of {words.day(night.date)}"</p></hgroup>
        <button class="small end" on.click={on.close()}>"Close"</button>
      </div>
      if @details is some(details) {
        <TallyBar tally={details.tally}/>
        <p>"{details.tally.in_words()}, of {details.tally.total}"</p>
        if details.tally.free > 0 and night.date >= tonight {
          <a class="button primary" href="/book?arrival={night.date}&room={night.room_type}">
            "Book from this night"
          </a>
        }
        <Holders holders={details.holders}/>
        <Sleepers sleepers={details.sleepers}/>
      }
    </div>
  </dialog.Sheet>
}

view Holders(holders: List<Holder>) {
  if holders.is_empty() { return }
  <h3>"Blocked"</h3>
  <ul class="list">
    for holder in holders key holder.block.id {
      <li>
        <div>
          <a href="/weddings/{holder.block.id}">{holder.block.name}</a>
          <small>"Until " <HotelTime at={holder.block.deadline}/></small>
        </div>
        {holder.rooms.with_noun("room", "rooms")}
      </li>
    }
  </ul>
}

view Sleepers(sleepers: List<Sleeper>) {
  if sleepers.is_empty() { return }
  <h3>"Booked"</h3>
  <ul class="list">
    for sleeper in sleepers {
      <li>
        <div><a href="/stays/{sleeper.number}">{sleeper.guest}</a></div>
        <StockTag block_name={sleeper.block_name}/>
      </li>
    }
  </ul>
}
