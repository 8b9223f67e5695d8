// The rules of NOTES.md. They run after every change, whichever mutation or job made it, and if one
// is broken, nothing is saved. Those with a `proved require` are also proved never to be broken.
part of state

pub State is saved_state.Stored {
  keeps_members = true
  keeps_jobs = true
  staff_role = Role.manager.rank()

  fn rules(before: State, after: State, edit tx: saved_state.Tx) {
    // A new table won't compile until it's listed here. The holds' rules are all invariants.
    State {
      hotel: _,
      names: _,
      room_types: _,
      seasons: _,
      blocks: _,
      holds: _,
      stays: _,
      guests: _,
      nights: _,
      history: _,
      canceled_nights: _,
      senders: _,
    } = after

    tonight = after.tonight(tx.now)
    is_same_zone = after.hotel.zone == before.hotel.zone
    old_tonight = if is_same_zone { tonight } else { before.tonight(tx.now) }

    // These are about the whole book, so they're proved but never run. They have to stand here:
    // only a function with a `proved require` of its own hands those of its helpers on to each
    // change.
    if not tx.skips_proof {
      proved require if before.rooms_fit() { after.rooms_fit() }
      proved require if before.nights_match_stays() { after.nights_match_stays() }
      proved require if before.nights_match_stays() and before.blocks_are_held() {
        after.blocks_are_held()
      }

      proved require if before.nights_match_stays() { past_nights_stand(before, after, tonight) }
      proved require if before.stays_are_in_their_rooms(old_tonight) {
        after.stays_are_in_their_rooms(tonight)
      }

      proved require if before.seasons_nest() { after.seasons_nest() }
      proved require counts_apply_from(before, after, tonight)
      proved require if before.totals_are_current(old_tonight) { after.totals_are_current(tonight) }
    }

    price_rules(before, after, edit tx)
    manager_rules(before, after, edit tx)
    people_rules(before, after, edit tx)
    night_rules(before, after, edit tx, old_tonight, tonight)
    stay_rules(before, after, edit tx, tonight)
    canceling_rules(before, after, edit tx)
    history_rules(before, after, edit tx)
  }

  // A new release also tests these on the rows that it starts with.
  fn invariants(before: State, after: State, edit checks: saved_state.Checks) {
    checks.guard_rule("no night is oversold", nothing_is_oversold(before, after))
    checks.guard_rule("a block holds what its party hasn't booked", blocks_add_up(before, after))
    checks.guard_rule(
      "a stay has a room on just its nights",
      stays_have_their_nights(before, after),
    )
    checks.guard_rule("a night has one general price", no_seasons_clash(before, after))
    checks.guard_rule(
      "what the book refers to isn't removed",
      nothing_in_use_is_removed(before, after),
    )
  }
}

// ## Agreed prices

fn price_rules(before: State, after: State, edit tx: saved_state.Tx) {
  kept_prices =
    tx.keeps_rule("an unchanged night keeps its price and its stock", prices_stand(before, after))
  proved require kept_prices

  same_currency = after.hotel.currency == before.hotel.currency or before.stays.size() == 0
  kept_currency = tx.keeps_rule("an agreed price keeps its currency", same_currency)
  proved require kept_currency
}

fn prices_stand(before: State, after: State) -> Bool {
  after.nights.all_changes(before.nights, (key, old_night, new_night) => {
    (some(was), some(night)) = (old_night, new_night) else return true
    follows_its_stay =
      night.room_type != was.room_type and after.stays.get(key.0)?.room_type == night.room_type
    follows_its_stay or night == was
  })
}

// ## What only a manager changes

fn manager_rules(before: State, after: State, edit tx: saved_state.Tx) {
  is_manager = tx.role >= Role.manager.rank()

  kept_hotel =
    tx.keeps_rule("only a manager changes the settings", is_manager or after.hotel == before.hotel)
  proved require kept_hotel

  same_rooms = after.room_types.all_changes(before.room_types, (_, _, _) => false)
  kept_rooms = tx.keeps_rule("only a manager changes room types", is_manager or same_rooms)
  proved require kept_rooms

  same_seasons = after.seasons.all_changes(before.seasons, (_, _, _) => false)
  kept_seasons = tx.keeps_rule("only a manager changes seasons", is_manager or same_seasons)
  proved require kept_seasons

  may_change_blocks = is_manager or only_deadlines_pass(before, after, tx.now)
  kept_blocks = tx.keeps_rule("only a manager or its deadline changes a block", may_change_blocks)
  proved require kept_blocks
}

fn only_deadlines_pass(before: State, after: State, now: Moment) -> Bool {
  after.blocks.all_changes(before.blocks, (_, old_block, new_block) => {
    old_block is some(was)
      and was.deadline <= now
      and new_block == Block { ..was, is_released: true }
  })
}

// ## Names and invitations

fn people_rules(before: State, after: State, edit tx: saved_state.Tx) {
  is_manager = tx.role >= Role.manager.rank()

  only_own_name = after.names.all_changes(before.names, (id, _, _) => id == tx.user_id)
  tx.guard_rule("only a manager sets someone else's name", is_manager or only_own_name)

  // The history shows only a name, so that has to tell people apart.
  names_differ = after.names.all_changes(before.names, (id, _, name) => {
    not after.is_someone_elses_name(id, name else return true)
  })

  tx.guard_rule("nobody is given a name that's in use", names_differ)

  // Disabling someone changes no row of ours, so this looks at them all.
  senders_remain = after.senders.all().to_list().all(((id, sender_id)) => {
    is_accepted = tx.members.get(id)?.invited == false
    is_accepted
      or (tx.members.get(sender_id) is some(sender)
        and sender.role >= Role.manager.rank()
        and not sender.disabled)
  })

  tx.guard_rule("an invitation only waits while its sender is a manager", senders_remain)
}

// ## Which nights may be booked

fn night_rules(
  before: State,
  after: State,
  edit tx: saved_state.Tx,
  old_tonight: Date,
  tonight: Date,
) {
  from_own_stock = after.nights.all_changes(before.nights, (key, _, night) => {
    after.may_use_stock(tx.now, key.0, night else return true)
  })

  kept_stock =
    tx.keeps_rule("only its party books from a block, and before its deadline", from_own_stock)
  proved require kept_stock

  kept_minimums = tx.keeps_rule(
    "a date is only added to a stay that meets its minimum",
    minimums_are_met(before, after, tonight),
  )
  proved require kept_minimums

  same_past = after.nights.all_changes(before.nights, (key, _, _) => key.1 >= tonight)
  tx.guard_rule("a night that has passed never changes", same_past)

  stays_past = after.booked_night_in(tonight, old_tonight) is none
  kept_day = tx.keeps_rule("a new time zone brings back no booked night", stays_past)
  proved require kept_day
}

fn State.may_use_stock(self, now: Moment, number: Int, night: Night) -> Bool {
  :block(id) = night.stock else return true
  @blocks.get(id) is some(block)
    and now < block.deadline
    and @stays.get(number) is some(stay)
    and stay.party == id
}

// This mustn't use minimums.stet, since a slip there would then get past it.
fn minimums_are_met(before: State, after: State, tonight: Date) -> Bool {
  claim if added_dates_meet_minimums(before, after, tonight) { result }

  after.nights.all_changes(before.nights, (key, old_night, night) => {
    old_night is not none
      or comes_back_for_its_wedding(before, after, key)
      or after.meets_minimum(tonight, key, night else return true)
  })
}

pub fn comes_back_for_its_wedding(before: State, after: State, key: (Int, Date)) -> Bool {
  before.stays.get(key.0) is some(stay)
    and stay.is_canceled
    and stay.party is some(id)
    and after.blocks.get(id) is some(block)
    and block.dates.has_night(key.1)
}

pub fn State.meets_minimum(self, tonight: Date, key: (Int, Date), night: Night) -> Bool {
  if key.1 <= tonight or night.stock != :general { return true }
  season = @season_on(night.room_type, key.1) else return true
  @stays.get(key.0) is some(stay) and stay.dates.night_count() >= season.minimum
}

// ## A stay's room type and party

fn stay_rules(before: State, after: State, edit tx: saved_state.Tx, tonight: Date) {
  tx.guard_rule(
    "a stay's nights from tonight are in its room type",
    room_types_match(before, after, tonight),
  )

  ends_in_its_room = after.stays.all_changes(before.stays, (number, _, changed) => {
    stay = changed else return true
    last = after.nights.all().under(number).values().last() else return true
    last.room_type == stay.room_type
  })

  tx.guard_rule("a stay has the room type of its last night", ends_in_its_room)

  same_standing = after.stays.all_changes(before.stays, (_, old_stay, stay) => {
    was = old_stay else return true
    stay is some(saved) and saved.party == was.party
  })

  kept_standing = tx.keeps_rule("a stay keeps its party", same_standing)
  proved require kept_standing
}

fn room_types_match(before: State, after: State, tonight: Date) -> Bool {
  claim if after.stays_are_in_their_rooms(tonight) { result }

  after.nights.all_changes(before.nights, (key, _, _) => after.is_in_its_room(key, tonight))
    and after.stays.all_changes(before.stays, (number, _, _) => {
      after.nights.all().under(number).keys().all(key => after.is_in_its_room(key, tonight))
    })
}

fn State.is_in_its_room(self, key: (Int, Date), tonight: Date) -> Bool {
  night = @nights.get(key) else return true
  key.1 < tonight or @stays.get(key.0)?.room_type == night.room_type
}

// ## Canceling and bringing back

fn canceling_rules(before: State, after: State, edit tx: saved_state.Tx) {
  kept_returns =
    tx.keeps_rule("a canceled stay only comes back as it was", come_back_as_agreed(before, after))
  proved require kept_returns

  kept_bills =
    tx.keeps_rule("a canceled stay's nights are kept as they were", bills_are_kept(before, after))
  proved require kept_bills
}

fn come_back_as_agreed(before: State, after: State) -> Bool {
  after.stays.all_changes(before.stays, (number, old_stay, stay) => {
    was = old_stay else return true
    if not was.is_canceled or stay == was { return true }
    stay == Stay { ..was, is_canceled: false } and was.dates.nights().all(date => {
      is_as_agreed(after.nights.get((number, date)), before.canceled_nights.get((number, date)))
    })
  })
}

// Only its stock may differ, and only by leaving a block.
pub fn is_as_agreed(returned: Night?, kept: Night?) -> Bool {
  (some(night), some(agreed)) = (returned, kept) else return false
  night.room_type == agreed.room_type
    and night.price == agreed.price
    and night.wording == agreed.wording
    and (night.stock == agreed.stock or night.stock is :general)
}

// They're copied when the stay is canceled, and nothing touches them while it stays so.
fn bills_are_kept(before: State, after: State) -> Bool {
  claim every number: Int {
    if cancels_just(before, after, number) { result }
  }

  are_copied = after.stays.all_changes(before.stays, (number, old_stay, new_stay) => {
    (some(was), some(stay)) = (old_stay, new_stay) else return true
    if was.is_canceled or not stay.is_canceled { return true }
    stay == Stay { ..was, is_canceled: true } and was.dates.nights().all(date => {
      after.canceled_nights.get((number, date)) == before.nights.get((number, date))
    })
  })

  are_copied and after.canceled_nights.all_changes(before.canceled_nights, (key, _, _) => {
    before.stays.get(key.0)?.is_canceled != after.stays.get(key.0)?.is_canceled
  })
}

// ## The history

fn history_rules(before: State, after: State, edit tx: saved_state.Tx) {
  tx.guard_rule("every change to a stay is recorded", changes_are_recorded(before, after))
  kept_history = tx.keeps_rule(
    "the history is only added to, in one's own name",
    history_is_honest(before, after, tx.user_id),
  )
  proved require kept_history
}

fn changes_are_recorded(before: State, after: State) -> Bool {
  after.stays.all_changes(before.stays, (number, _, _) => has_new_entry(before, after, number))
    and after.guests.all_changes(before.guests, (key, _, _) => has_new_entry(before, after, key))
    and after.nights.all_changes(before.nights, (key, _, _) => has_new_entry(before, after, key.0))
}

fn has_new_entry(before: State, after: State, number: Int) -> Bool {
  after.history.count_under(number) > before.history.count_under(number)
}

fn history_is_honest(before: State, after: State, user_id: Str) -> Bool {
  after.history.all_changes(
    before.history,
    (_, was, entry) => was is none and entry?.user_id == user_id,
  )
}
