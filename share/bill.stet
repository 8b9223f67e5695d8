// A stay's itemized price.
import json { Json }
import time { Date }
import ./values { Currency, Money, Price }

// A bill's note of which price a night from general stock was given. It has the season's name and
// not its id, so that a bill reads as it was agreed, whatever becomes of the season.
pub data Wording { season_name: Text? = none, is_weekend: Bool = false }

// There's nothing to say of a room type's nightly price, or of a block's rate.
pub fn Wording.in_words(self) -> Text? {
  match (@season_name, @is_weekend) {
    (some(name), true) => "{name}, weekend"
    (some(name), false) => name
    (none, true) => "Weekend"
    (none, false) => none
  }
}

// One night. `block_name` is none if general stock supplies it. The currency is here so that a
// quote goes out of date when that changes.
pub data Item {
  key date: Date,
  room_name: Text,
  block_name: Text?,
  price: Price,
  wording: Wording,
  currency: Currency,
}

// Calls have always had the wording under this name.
pub Item is Json { wording as "basis" }

pub fn total(items: [Item]) -> Money { Money.units(items.sum(item => item.price.units)) }
