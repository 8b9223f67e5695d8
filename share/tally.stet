// How the rooms stand on one night.

pub data Tally { total: Int, free: Int, blocked: Int, booked: Int }

// Adds up several room types.
pub fn combined(tallies: [Tally]) -> Tally {
  Tally {
    total: tallies.sum(it => it.total),
    free: tallies.sum(it => it.free),
    blocked: tallies.sum(it => it.blocked),
    booked: tallies.sum(it => it.booked),
  }
}

pub fn Tally.in_words(self) -> Text { "{@free} free, {@blocked} blocked, {@booked} booked" }
