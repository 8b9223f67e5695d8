// Moves rooms between free, blocked and booked. No other module adds or removes a hold or a night.
// A function here may fail halfway through its edits, since a mutation that fails saves nothing.
import calls
import server/backend { Tx }
import ./rows { Block, Hold }
import ./state { State }
import ./wording

// Sets aside what a block promises and its party hasn't booked, in place of what it held before.
pub fn hold_block(edit db: State, edit tx: Tx, block_id: Str, block: Block) {
  drop_holds(edit db, block_id)
  for room_type, allotment in block.allotments {
    for date in block.dates.nights() {
      hold_rooms(edit db, edit tx, Hold { block_id, room_type, date }, allotment.rooms)
    }
  }
}

fn hold_rooms(edit db: State, edit tx: Tx, hold: Hold, count: Int) {
  free = db.free(hold.room_type, hold.date)
  if free < count {
    rooms = wording.rooms(free, db.room_name(hold.room_type))
    fail calls.invalid(
      "The hotel has {rooms} to spare on {wording.day(hold.date)}, and this block needs {count}."
    )
  }

  for _ in 0..count { db.holds.insert(tx.new_id(), hold) }
}

pub fn drop_holds(edit db: State, block_id: Str) {
  for id in db.holds.all_by(it => it.block).under(block_id).keys() { db.holds.remove(id) }
}
