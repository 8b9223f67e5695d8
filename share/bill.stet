// A stay's itemized price.
import time { Date }
import ./values { Currency, Money, Price }

// One night. `block_name` is none if general stock supplies it. The currency is here so that a
// quote goes out of date when that changes.
pub data Item {
  key date: Date,
  room_name: Text,
  block_name: Text?,
  price: Price,
  currency: Currency,
}

pub fn total(items: [Item]) -> Money { Money.units(items.sum(item => item.price.units)) }
