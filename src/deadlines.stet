// Returns a block's unbooked rooms to general sale when its deadline passes.
import server/backend { Tx }
import server/jobs
import ./rows { Block }
import ./state { database, State }
import ./stock

// Runs until the server stops. It also catches up on deadlines that passed while it was down.
pub fn watch() {
  jobs.when_due(database, db => db.blocks.times(it => it.deadline), release_if_due)
}

// The job can be a moment late, so a mutation that takes rooms calls this first. Otherwise it could
// turn a guest away because of a block whose deadline has passed.
pub fn catch_up(edit db: State, edit tx: Tx) {
  claim if (old db).is_valid() { db.is_valid() }

  for id in db.blocks.all_by(it => it.holding_until).through(tx.now).keys() {
    invariant if (old db).is_valid() { db.is_valid() }

    release_if_due(edit db, edit tx, id)
  }
}

fn release_if_due(edit db: State, edit tx: Tx, id: Str) {
  claim if (old db).is_valid() { db.is_valid() }

  block = db.blocks.get(id) else return
  if tx.now < block.deadline { return }
  stock.drop_holds(edit db, id)
  db.blocks.put(id, Block { ..block, is_released: true })
}
