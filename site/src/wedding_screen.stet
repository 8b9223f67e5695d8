// One wedding: its block, night by night, and its guests.
import calls
import icons { Icon }
import router
import time { Date }
import widgets/dialog
import ../../src/account
import ../../src/blocks { BlockHead }
import ../../src/hotel
import ../../src/weddings { RoomPickup }
import ./layout { Desk }
import ./parts { Amount }
import ./stay_list { StayList }
import ./tally_views { PickupBar }
import ./weddings_screen { Deadline }
import ./words

view WeddingScreen(id: Text) at "/weddings/{id}" in Desk {
  live wedding = await Server.weddings.one(id)
  live tonight = await Server.hotel.tonight()
  live is_manager = await Server.account.is_manager()
  live block = @wedding.pickup.block

  <title>{@block.name}</title>
  <header>
    <hgroup><h1>{@block.name}</h1><p>{@wedding.note}</p></hgroup>
    <div class="row screen-only">
      if @is_manager {
        <BlockButtons block={@block} has_guests={not @wedding.guests.is_empty()}/>
      }
      if @block.dates.departure > @tonight {
        arrival = max(@block.dates.arrival, @tonight)
        <a
          class="button primary"
          href="/book?arrival={arrival}&departure={@block.dates.departure}&wedding={id}"
        >
          <Icon name={icons.plus}/>"Book a guest"
        </a>
      }
    </div>
  </header>
  <dl class="facts">
    <div><dt>"Dates"</dt><dd>{words.span(@block.dates.arrival, @block.dates.departure)}</dd></div>
    <div><dt>"Block"</dt><dd><Deadline block={@block}/></dd></div>
    <div>
      <dt>"Room nights booked"</dt><dd>"{@wedding.pickup.booked} of {@wedding.pickup.promised}"</dd>
    </div>
  </dl>
  <PickupTable rooms={@wedding.rooms} nights={@block.dates.nights()}/>
  <div class="card stack">
    <h2>"Guests"</h2>
    <StayList
      label="Guests"
      stays={@wedding.guests}
      empty="Nobody has booked for this wedding yet."
    />
  </div>
}

view BlockButtons(block: BlockHead, has_guests: Bool) {
  live decision = calls.deciding_on(block)

  if not has_guests {
    <button
      class="ghost"
      on.click={
        if await dialog.confirm(
          "Delete the block for {block.name}?",
          accept: "Delete it",
          is_destructive: true,
        ) {
          await Server.blocks.delete(@decision.seen)
          router.push("/weddings")
        }
      }
    >
      "Delete"
    </button>
  }
  if block.is_open {
    <button
      on.click={
        detail = "The rooms that the party hasn't booked go on general sale at once."
        if await dialog.confirm("Release this block now?", detail: detail, accept: "Release it") {
          await Server.blocks.release(@decision.seen)
        }
      }
    >
      "Release now"
    </button>
  }
  <a class="button" href="/weddings/{block.id}/edit">
    if block.is_open { "Edit block" } else { "Hold rooms again" }
  </a>
}

view PickupTable(rooms: List<RoomPickup>, nights: List<Date>) {
  <div class="card scroller">
    <table class="pickup" aria-label="The block by night">
      <thead>
        <tr>
          <th>"Room type"</th> for date in nights key date { <th>{words.day(date)}</th> }
        </tr>
      </thead>
      <tbody>
        for room in rooms { <PickupRow room={room}/> }
      </tbody>
    </table>
  </div>
}

view PickupRow(room: RoomPickup) {
  <tr>
    <th scope="row">
      {room.name}<small class="under">"{room.promised} at " <Amount of={room.rate}/></small>
    </th>
    for i, booked in room.booked key i {
      released = room.promised - booked - room.held[i]
      <td>
        <PickupBar promised={room.promised} booked={booked} held={room.held[i]}/>
        <small class="under">
          "{booked} booked, "
          if released > 0 { "{released} released" } else { "{room.held[i]} blocked" }
        </small>
      </td>
    }
  </tr>
}
