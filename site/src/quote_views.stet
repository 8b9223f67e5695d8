// The parts of a quote that booking and changing a stay both show.
import locale
import time { Date }
import ../../share/bill
import ../../src/blocks { BlockHead }
import ../../src/quotes { Quote }
import ./parts { Amount, HotelTime }
import ./quoting { form_quotes, verdict }
import ./words

pub view RoomPicker(quoted: form_quotes, edit room_type: Text) {
  if quoted.refusal is not none { return }
  <fieldset class="quotes">
    <legend>"Room type"</legend>
    for quote in quoted.all {
      <label class="quote" class.is-refused={verdict(quote) is not :bookable}>
        <input
          type="radio"
          name="room_type"
          aria-label={quote.name}
          checked={@room_type == quote.room_type}
          on.change={@room_type = quote.room_type}
        />
        <span><strong>{quote.name}</strong><small class="under">{quote.description}</small></span>
        <span class="quote-price"><QuotePrice quote={quote}/></span>
        if verdict(quote) is :held(_, _, weddings) {
          <small class="held-for"><HeldFor weddings={weddings}/></small>
        }
      </label>
    }
  </fieldset>
}

view QuotePrice(quote: Quote) {
  match verdict(quote) {
    :sold_out(first, more) => <NoRoom heading="Sold out" first={first} more={more}/>
    :held(first, more, _) => <NoRoom heading="Held" first={first} more={more}/>
    :too_short(minimum) => {
      <strong>"Too short"</strong>
      <small class="under">"{minimum.season_name}: at least {minimum.nights} nights"</small>
    }
    :bookable => {
      <strong><Amount of={bill.total(quote.items)}/></strong>
      from_block = quote.items.count(item => item.block_name is not none)
      if from_block > 0 {
        <small class="under from-block">
          "{from_block.with_noun("night", "nights")} from the block"
        </small>
      }
    }
  }
}

view NoRoom(heading: Str, first: Date, more: Int) {
  <strong>{heading}</strong>
  <small class="under">
    {locale.date(first, :month_and_day)}
    if more > 0 { " and {more} more" }
  </small>
}

pub view HeldFor(weddings: List<BlockHead>) {
  for i, wedding in weddings {
    if i > 0 { ", and " }
    "for {wedding.name} until " <HotelTime at={wedding.deadline}/>
  }
}

// Says why there's nothing to save yet, or else draws `children`.
pub view WhenBookable(quoted: form_quotes, children: view()) {
  if quoted.refusal is some(reason) {
    <Warning>{reason}</Warning>
  } else if quoted.chosen is some(quote) {
    match verdict(quote) {
      :sold_out(first, _) => <Warning>
        "{words.no_room(quote.name, first)} Try other dates, or another room type."
      </Warning>
      :held(_, _, weddings) => <Warning>
        <span>
          "Held "
          <HeldFor weddings={weddings}/>
          ". Any {quote.name} room that's still held then goes back on sale."
        </span>
      </Warning>
      :too_short(minimum) => <Warning>{minimum.refusal()}</Warning>
      :bookable => children()
    }
  } else {
    <p class="empty">"Choose the dates and a room type to see each night's price."</p>
  }
}

view Warning(children: view()) { <p class="alert warning" role="alert">children()</p> }
