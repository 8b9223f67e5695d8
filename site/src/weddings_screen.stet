// The list of weddings.
import icons { Icon }
import widgets/relative_time { RelativeTime }
import ../../src/account
import ../../src/blocks { BlockHead }
import ../../src/hotel
import ../../src/weddings { Pickup }
import ./layout { Desk }
import ./parts { HotelTime }
import ./tally_views { PickupBar }
import ./words

view WeddingsScreen() at "/weddings" in Desk {
  live all = await Server.weddings.list()
  live tonight = await Server.hotel.tonight()
  live is_manager = await Server.account.is_manager()
  live coming = @all.filter(it => it.block.dates.departure >= @tonight)
  live past = @all.filter(it => it.block.dates.departure < @tonight).reversed()

  <title>"Weddings"</title>
  <header>
    <hgroup>
      <h1>"Weddings"</h1>
      <p>
        "A block holds rooms for a party. At its deadline, those that aren't booked go back on sale."
      </p>
    </hgroup>
    if @is_manager {
      <a class="button primary" href="/new-block"><Icon name={icons.plus}/>"Set rooms aside"</a>
    }
  </header>
  if @coming.is_empty() {
    <p class="empty"><Icon name={icons.heart}/>"No weddings are coming up."</p>
  }
  <div class="tiles">
    for pickup in @coming key pickup.block.id { <WeddingCard pickup={pickup}/> }
  </div>
  if not @past.is_empty() {
    <h2>"Past weddings"</h2>
    <div class="tiles">
      for pickup in @past key pickup.block.id { <WeddingCard pickup={pickup}/> }
    </div>
  }
}

pub view WeddingCard(pickup: Pickup) {
  live block = pickup.block

  <a class="card stack tile" href="/weddings/{@block.id}" aria-label={@block.name}>
    <hgroup>
      <h2>{@block.name}</h2><p>{words.span(@block.dates.arrival, @block.dates.departure)}</p>
    </hgroup>
    <PickupBar promised={pickup.promised} booked={pickup.booked} held={pickup.held}/>
    <p>
      "{pickup.booked} of {pickup.promised.with_noun("room night", "room nights")} booked"
      <small class="under"><Deadline block={@block}/></small>
    </p>
  </a>
}

pub view Deadline(block: BlockHead) {
  if block.is_open {
    "Held until " <HotelTime at={block.deadline}/> " (" <RelativeTime at={block.deadline}/> ")"
  } else {
    "Released " <HotelTime at={block.deadline}/>
  }
}
