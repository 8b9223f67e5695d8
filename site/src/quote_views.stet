// The parts of a quote that booking and changing a stay both show.
import locale
import ../../share/bill
import ../../src/blocks { BlockHead }
import ../../src/quotes { Quote }
import ./parts { Amount, HotelTime }
import ./words

pub view RoomPicker(offered: List<Quote>, edit room_type: Text) {
  <fieldset class="offers">
    <legend>"Room type"</legend>
    for quote in offered {
      <label
        class="offer"
        class.is-refused={not quote.sold_out.is_empty() or quote.too_short is not none}
      >
        <input
          type="radio"
          name="room_type"
          aria-label={quote.name}
          checked={@room_type == quote.room_type}
          on.change={@room_type = quote.room_type}
        />
        <span><strong>{quote.name}</strong><small class="under">{quote.description}</small></span>
        <span class="offer-price"><OfferPrice quote={quote}/></span>
        if not quote.held_for.is_empty() {
          <small class="held-for"><HeldFor weddings={quote.held_for}/></small>
        }
      </label>
    }
  </fieldset>
}

view OfferPrice(quote: Quote) {
  if quote.sold_out.first() is some(date) {
    <strong>
      if quote.held_for.is_empty() { "Sold out" } else { "Held" }
    </strong>
    <small class="under">
      {locale.date(date, :month_and_day)}
      if quote.sold_out.size > 1 { " and {quote.sold_out.size - 1} more" }
    </small>
  } else if quote.too_short is some(minimum) {
    <strong>"Too short"</strong>
    <small class="under">"{minimum.season_name}: at least {minimum.nights} nights"</small>
  } else {
    <strong><Amount of={bill.total(quote.items)}/></strong>
    from_block = quote.items.count(item => item.block_name is not none)
    if from_block > 0 {
      <small class="under from-block">
        "{from_block.with_noun("night", "nights")} from the block"
      </small>
    }
  }
}

pub view HeldFor(weddings: List<BlockHead>) {
  for i, wedding in weddings {
    if i > 0 { ", and " }
    "for {wedding.name} until " <HotelTime at={wedding.deadline}/>
  }
}

// Says why there's nothing to save yet, or else draws `children`.
pub view WhenBookable(quote: Quote?, refusal: Text?, children: view()) {
  if refusal is some(reason) {
    <p class="alert warning" role="alert">{reason}</p>
  } else if quote is none {
    <p class="empty">"Choose the dates and a room type to see each night's price."</p>
  } else if quote is some(held) and not held.held_for.is_empty() {
    <p class="alert warning" role="alert">
      <span>
        "Held "
        <HeldFor weddings={held.held_for}/>
        ". Any {held.name} room that's still held then goes back on sale."
      </span>
    </p>
  } else if quote?.sold_out.first() is some(date) {
    <p class="alert warning" role="alert">
      "No {quote?.name else ""} room is free on {words.day(date)}. Try other dates, or another room type."
    </p>
  } else if quote?.too_short is some(minimum) {
    <p class="alert warning" role="alert">{minimum.refusal()}</p>
  } else {
    children()
  }
}
