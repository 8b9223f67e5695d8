// What the screens make of the server's quotes. quote_views.stet draws it.
import calls { CallError }
import time { Date }
import ../../share/answer { Answer }
import ../../share/bill { Item }
import ../../share/minimum { Minimum }
import ../../src/blocks { BlockHead }
import ../../src/quotes { Quote }

// Whether a quote can be booked, or else the one reason that the clerk is given. `first` is the
// first night with no room, and `more` counts the others.
pub type Verdict =
  | bookable
  | sold_out(first: Date, more: Int)
  | held(first: Date, more: Int, weddings: List<BlockHead>)
  | too_short(Minimum)

pub fn verdict(quote: Quote) -> Verdict {
  if quote.sold_out.first() is some(first) {
    more = quote.sold_out.size - 1
    if quote.held_for.is_empty() { return :sold_out(first, more) }
    return :held(first, more, quote.held_for)
  }

  if quote.too_short is some(minimum) { :too_short(minimum) } else { :bookable }
}

// Follows a form's query for quotes, given its `latest` result and any `failure`. The last quotes
// stay while new ones are on their way, so that the form doesn't blink at each key.
pub helper form_quotes(latest: Answer<List<Quote>>?, failure: CallError?, room_type: Text) {
  live kept = calls.keep_previous(latest)

  pub live is_stale = @kept.is_stale
  pub live refusal: Text? = failure?.message else @kept.value?.reason()
  pub live all: List<Quote> = @kept.value?.offered() else []
  pub live chosen: Quote? = @all.first_where(it => it.room_type == room_type)
  pub live items: List<Item> = @chosen?.items else []
}
