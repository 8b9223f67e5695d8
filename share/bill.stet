// A stay's itemized price.
import time { Date }
import ./values { Money, Price }

// One night. `block_name` is none if general stock supplies it.
pub data Item { key date: Date, room_name: Text, block_name: Text?, price: Price }

pub fn total(items: [Item]) -> Money { Money.units(items.sum(item => item.price.units)) }
