// How the rooms stand on one night.

pub data Tally { total: Int, free: Int, blocked: Int, booked: Int }
