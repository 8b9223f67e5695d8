// Small pieces that several screens show.
import locale
import ../../share/values { Money }
import ../../src/hotel

// A sum in the hotel's currency. The layout has already fetched the settings.
pub view Amount(of: Money) {
  live settings = Server.hotel.settings()

  if @settings is some(settings) { "{locale.money(of, settings.currency.code)}" }
}
