// The rows that the server saves, and how they're found. state.stet puts them in tables.
import time { Date }
import server/store
import ../share/bill { Wording }
import ../share/dates { Dates }
import ../share/values { Currency, Line, MinimumStay, Money, Name, Notes, Price, RoomCount }

pub data Hotel { name: Name = "Stay Desk", zone: Text = "UTC", currency: Currency = :usd }

// ## Room types

pub data RoomType {
  name: Name,
  description: Line,
  count: RoomCount,
  price: Price,
  earlier_counts: List<EarlierCount> = [],  // oldest first
  weekend_price: Price? = none,
}

// A past night keeps the total that it had, so it still adds up after the hotel gives up a room.
pub data EarlierCount { before: Date, count: RoomCount }

pub fn RoomType.count_on(self, date: Date) -> RoomCount {
  @earlier_counts.first_where(earlier => date < earlier.before)?.count else @count
}

pub fn RoomType.set_count(edit self, count: RoomCount, tonight: Date) {
  claim @count == count
  claim every date: Date {
    @count_on(date) == if date < tonight { (old self).count_on(date) } else { count }
  }

  // The day turns back if the hotel's clock does, so an earlier count may reach past tonight.
  for edit earlier in @earlier_counts {
    if earlier.before > tonight { earlier.before = tonight }
  }

  if count != @count {
    @earlier_counts.push(EarlierCount { before: tonight, count: @count })
  }

  @count = count
}

// ## Seasons

pub data Rates { nightly: Price, weekend: Price? }

pub data Season {
  name: Name,
  first_night: Date,
  last_night: Date,
  minimum: MinimumStay,
  rates: Map<Text, Rates>,  // by room type
} where @first_night <= @last_night

pub fn Season.covers(self, date: Date) -> Bool { @first_night <= date <= @last_night }

pub fn Season.night_count(self) -> Int { time.days_between(@first_night, @last_night) + 1 }

pub fn Season.is_inside(self, other: Season) -> Bool {
  other.covers(@first_night) and other.covers(@last_night) and @night_count() < other.night_count()
}

pub data SeasonIndexes { night: store.Index<Date> }

pub SeasonIndexes is store.Indexes<Text, Season> {
  fn add_keys(edit self, _id: Text, season: Season) {
    claim every date: Date {
      @night.has(date) == ((old @night).has(date) or season.covers(date))
    }

    nights = season.first_night.through(season.last_night)
    for done, night in nights {
      invariant every date: Date {
        @night.has(date) == ((old @night).has(date) or nights[..done].has(date))
      }

      @night.add(night)
    }
  }
}

// ## Blocks

// The rooms of one type that a block promises on each of its nights, and what its party pays.
pub data Allotment { rooms: RoomCount, rate: Price }

pub data Block {
  name: Name,
  note: Line,
  dates: Dates,
  deadline: Moment,
  allotments: Map<Text, Allotment>,  // by room type
  is_released: Bool = false,
}

pub fn Block.is_open(self, now: Moment) -> Bool { not @is_released and now < @deadline }

pub fn Block.room_nights(self) -> Int {
  @allotments.values().sum(it => it.rooms) * @dates.night_count()
}

pub fn Block.promised(self, room_type: Str, date: Date) -> RoomCount {
  if @dates.has_night(date) { @allotments.get(room_type)?.rooms else 0 } else { 0 }
}

// Both have the deadline of each block that isn't released. The job that watches deadlines needs a
// `Due`, but the prover can't follow a walk through one, so `catch_up` has a plain index.
pub data BlockIndexes { deadline: store.Due, holding_until: store.Index<Moment> }

pub BlockIndexes is store.Indexes<Text, Block> {
  fn add_keys(edit self, _id: Text, block: Block) {
    if block.is_released { return }
    @deadline.add(block.deadline)
    @holding_until.add(block.deadline)
  }
}

// One room that's blocked for one night.
pub data Hold { block_id: Text, room_type: Text, date: Date }

pub data HoldIndexes { night: store.Index<(Text, Date)>, block: store.Index<(Text, Text, Date)> }

pub HoldIndexes is store.Indexes<Text, Hold> {
  fn add_keys(edit self, _id: Text, hold: Hold) {
    @night.add((hold.room_type, hold.date))
    @block.add((hold.block_id, hold.room_type, hold.date))
  }
}

// ## Stays

// `party` is the block of the wedding that the guest has come for, whichever stock their nights
// use.
pub data Stay { room_type: Text, dates: Dates, party: Text?, is_canceled: Bool = false }

pub fn Stay.wants(self, date: Date) -> Bool {
  claim result == (not @is_canceled and @dates.arrival <= date < @dates.departure)

  not @is_canceled and @dates.has_night(date)
}

pub data StayIndexes { party: store.Index<Text>, room_type: store.Index<Text> }

pub StayIndexes is store.Indexes<Int, Stay> {
  fn add_keys(edit self, _number: Int, stay: Stay) {
    if stay.party is some(block_id) { @party.add(block_id) }
    @room_type.add(stay.room_type)
  }
}

pub data Guest { name: Name, contact: Line, notes: Notes }

pub type Stock = general | block(Text)

// One room that's booked for one night, at the price that was agreed.
pub data Night {
  date: Date,
  room_type: Text,
  stock: Stock,
  price: Price,
  wording: Wording = Wording {},
}

// Books have always been saved with the wording under this name.
pub Night is store.Row { wording as "basis" }

pub data NightIndexes { night: store.Index<(Text, Date)>, block: store.Index<(Text, Text, Date)> }

pub NightIndexes is store.Indexes<(Int, Date), Night> {
  fn add_keys(edit self, _key: (Int, Date), night: Night) {
    @night.add((night.room_type, night.date))
    if night.stock is :block(id) { @block.add((id, night.room_type, night.date)) }
  }
}

pub type Event = booked | changed | canceled | guest_edited | brought_back

// A line of a stay's history.
pub data Entry {
  at: Moment,
  user_id: Text,
  event: Event,
  room_name: Text,
  dates: Dates,
  total: Money,
}
