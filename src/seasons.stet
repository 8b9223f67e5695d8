// The seasons, which the manager keeps. No change here touches a night that's booked.
import calls { Edit, Seen }
import fields
import time { Date }
import server/backend { Now, Staff, Tx, User }
import ../share/values { MinimumStay, Name, Price }
import ./access
import ./rows { Rates, Season }
import ./state { State }
import ./phrases

const max_nights = 366

// A season as the screens show it.
pub data ListedSeason {
  key id: Text,
  name: Text,
  first_night: Date,
  last_night: Date,
  minimum: Int,
  rooms: List<PricedRoom>,
}

pub data PricedRoom { key name: Text, nightly: Price, weekend: Price? }

pub ListedSeason is fields.Fields
pub PricedRoom is fields.Fields

fn listed(db: State, id: Str, season: Season) -> ListedSeason {
  Season { name, first_night, last_night, minimum, rates } = season
  rooms = rates.map((room_type, it) => {
    PricedRoom { name: db.room_name(room_type), nightly: it.nightly, weekend: it.weekend }
  })

  ListedSeason { id, name, first_night, last_night, minimum, rooms }
}

// Puts each season ahead of those that lie within it.
fn in_order(all: [ListedSeason]) -> List<ListedSeason> {
  all.sorted_by(it => (it.first_night, -it.last_night.day_number()))
}

// The seasons that have any of these nights.
pub fn covering(db: State, nights: [Date]) -> List<ListedSeason> {
  found = db.seasons.all().to_list().filter(row => nights.any(date => row.1.covers(date)))
  in_order(found.map(((id, season)) => listed(db, id, season)))
}

// Those that are over come last.
export query list(_: User, db: State, now: Now) -> List<ListedSeason> {
  tonight = db.tonight(now)
  all = db.seasons.all().map(row => listed(db, row.key(), row.value()))
  in_order(all).sorted_by(it => it.last_night < tonight)
}

// A season as its form has it.
pub data SeasonTerms {
  name: Name,
  first_night: Date,
  last_night: Date,
  minimum: MinimumStay = 1,
  lines: List<SeasonLine>,
}

// The form has a line for every room type, with no prices for those that the season leaves alone.
pub data SeasonLine { key room_type: Text, nightly: Price? = none, weekend: Price? = none }

fn lines_of(db: State, rates: Map<Text, Rates>) -> List<SeasonLine> {
  db.room_types.all().keys().map(room_type => {
    priced = rates.get(room_type) else return SeasonLine { room_type }
    SeasonLine { room_type, nightly: priced.nightly, weekend: priced.weekend }
  })
}

fn terms_of(db: State, season: Season) -> SeasonTerms {
  Season { name, first_night, last_night, minimum, rates } = season
  SeasonTerms { name, first_night, last_night, minimum, lines: lines_of(db, rates) }
}

export query blank_lines(_: Staff, db: State) -> List<SeasonLine> { lines_of(db, Map()) }

export query terms(_: Staff, db: State, id: Text) -> SeasonTerms {
  terms_of(db, access.season(db, id))
}

export mutation add(_: Staff, edit db: State, edit tx: Tx, typed: SeasonTerms) -> Text {
  claim changes_only_seasons(old db, db)

  id = tx.new_id()
  season = season_from(db, typed)
  save(edit db, id, season)
  id
}

export mutation update(
  _: Staff,
  edit db: State,
  id: Text,
  change: Edit<SeasonTerms>,
) -> SeasonTerms {
  claim changes_only_seasons(old db, db)

  season = season_from(db, change.over(terms_of(db, access.season(db, id))))
  save(edit db, id, season)
  terms_of(db, season)
}

export mutation delete(_: Staff, edit db: State, seen: Seen<ListedSeason>) {
  claim changes_only_seasons(old db, db)

  id = seen.value.id
  seen.check_unchanged(listed(db, id, access.season(db, id)))
  db.seasons.remove(id)
}

spec fn changes_only_seasons(was: State, db: State) -> Bool {
  identical(db, State { ..was, seasons: db.seasons })
}

fn save(edit db: State, id: Str, season: Season) {
  // It's refused just when it would overlap another season in a way that isn't allowed.
  claim succeeds == every other_id: Text {
    if other_id != id and (old db).seasons.row(other_id) is some(other) {
      state.can_coexist(season, other)
    }
  }

  if db.clashing_season(id, season) is some(other) {
    nights = "{phrases.day_and_year(other.first_night)} to {phrases.day_and_year(other.last_night)}"
    fail calls.invalid(
      "That overlaps {other.name} ({nights}). Two seasons that price the same room type can only share a night if one lies wholly within the other, and is shorter."
    )
  }

  db.seasons.put(id, season)
}

fn season_from(db: State, typed: SeasonTerms) -> Season {
  SeasonTerms { name, first_night, last_night, minimum, lines } = typed
  if last_night < first_night {
    fail calls.invalid("The last night can't be before the first.", field: "last_night")
  }

  if time.days_between(first_night, last_night) + 1 > max_nights {
    fail calls.invalid("A season can be up to {max_nights} nights long.", field: "last_night")
  }

  Season { name, first_night, last_night, minimum, rates: rates_from(db, lines) }
}

fn rates_from(db: State, lines: [SeasonLine]) -> Map<Text, Rates> {
  var rates = Map<Text, Rates>()
  for line in lines {
    if line.nightly is none and line.weekend is none { continue }
    room = access.room_type(db, line.room_type)
    if rates.has(line.room_type) { fail calls.invalid("{room.name} is listed twice.") }
    nightly = line.nightly
      else fail calls.invalid("{room.name} needs a nightly price as well as its weekend price.")
    rates[line.room_type] = Rates { nightly, weekend: line.weekend }
  }

  if rates.is_empty() {
    fail calls.invalid("Give at least one room type a nightly price.")
  }

  rates
}
