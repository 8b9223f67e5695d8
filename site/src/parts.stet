// Small pieces that several screens show.
import icons { Icon }
import locale
import ../../share/values { Money }
import ../../src/hotel
import ../../src/listing { Status }

// A sum in the hotel's currency. The layout has already fetched the settings.
pub view Amount(of: Money) {
  live settings = Server.hotel.settings()

  if @settings is some(settings) { "{locale.money(of, settings.currency.code)}" }
}

// A moment on the hotel's clock, wherever the reader is.
pub view HotelTime(at: Moment) {
  live settings = Server.hotel.settings()

  if @settings is some(settings) { "{locale.date_time(at, zone: settings.zone else "UTC")}" }
}

pub view StatusBadge(status: Status) {
  match status {
    :upcoming => <span class="badge">"Upcoming"</span>
    :arriving => <span class="badge success">"Arriving"</span>
    :staying => <span class="badge primary">"Staying"</span>
    :leaving => <span class="badge warning">"Leaving"</span>
    :past => <span class="badge">"Past"</span>
    :canceled => <span class="badge danger">"Canceled"</span>
  }
}

// Says which stock supplies a night.
pub view StockTag(block_name: Text?) {
  if block_name is some(name) {
    <span class="stock from-block"><Icon name={icons.heart}/>{name}</span>
  } else {
    <span class="stock">"General stock"</span>
  }
}

pub view BookLink() {
  <a class="button primary" href="/book"><Icon name={icons.plus}/>"Book a stay"</a>
}
