// Returns a block's unbooked rooms to general sale when its deadline passes.
import server/backend { Tx }
import server/jobs
import ./rows { Block }
import ./state { database, State }
import ./stock

// Runs until the server stops. It also catches up on deadlines that passed while it was down.
pub fn watch() {
  jobs.when_due(database, db => db.blocks.times(it => it.deadline), on_deadline)
}

fn on_deadline(edit db: State, edit tx: Tx, id: Str) fails nothing {
  claim releases_just(old db, db, it => it == id and has_passed(old db, id, tx.now))
  claim if is_due(old db, id, tx.now) { stock.frees_its_rooms(old db, db, id) }

  release_if_due(edit db, tx.now, id)
}

// The job can be a moment late, so a query that counts rooms reads the book through this.
pub fn caught_up(saved: State, now: Moment) -> State {
  claim releases_just(saved, result, id => is_due(saved, id, now))

  var db = copy saved
  catch_up(edit db, now)
  db
}

// A mutation that counts rooms calls this first. Otherwise it could turn a guest away because of a
// block whose deadline has passed.
pub fn catch_up(edit db: State, now: Moment) {
  claim releases_just(old db, db, id => is_due(old db, id, now))
  claim stock.loses_no_rooms(old db, db, now)
  claim if (old db).rooms_fit() { db.rooms_fit() }
  claim if (old db).blocks_are_held() { db.blocks_are_held() }

  due = db.blocks.all_by(it => it.holding_until).through(now).keys()
  prove every id: Text { due.has(id) == is_due(db, id, now) }
  for done, id in due {
    invariant releases_just(old db, db, it => due[..done].has(it))
    invariant stock.loses_no_rooms(old db, db, now)
    invariant if (old db).rooms_fit() { db.rooms_fit() }
    invariant if (old db).blocks_are_held() { db.blocks_are_held() }

    release_if_due(edit db, now, id)
  }
}

fn release_if_due(edit db: State, now: Moment, id: Str) fails nothing {
  claim releases_just(old db, db, it => it == id and has_passed(old db, id, now))
  claim if is_due(old db, id, now) { stock.frees_its_rooms(old db, db, id) }
  claim stock.loses_no_rooms(old db, db, now)
  claim if (old db).rooms_fit() { db.rooms_fit() }
  claim if (old db).blocks_are_held() { db.blocks_are_held() }

  block = db.blocks.get(id) else return
  if now < block.deadline { return }
  stock.drop_holds(edit db, id)
  db.blocks.put(id, Block { ..block, is_released: true })
}

// ## What a release is

spec fn has_passed(db: State, id: Text, now: Moment) -> Bool {
  db.blocks.row(id) is some(block) and block.deadline <= now
}

spec fn is_due(db: State, id: Text, now: Moment) -> Bool {
  db.blocks.row(id) is some(block) and not block.is_released and block.deadline <= now
}

// The chosen blocks are released and hold nothing. Every other block keeps its rooms, and nothing
// else changes.
spec fn releases_just(was: State, db: State, is_chosen: fn(Text) -> Bool) -> Bool {
  identical(db, State { ..was, blocks: db.blocks, holds: db.holds })
    and every id: Text {
      if is_chosen(id) and was.blocks.row(id) is some(block) {
        identical(db.blocks.row(id), some(Block { ..block, is_released: true }))
      } else {
        identical(db.blocks.row(id), was.blocks.row(id))
      }
    }
    and every key: Text {
      if was.holds.row(key) is some(hold) and is_chosen(hold.block_id) {
        db.holds.row(key) is none
      } else {
        identical(db.holds.row(key), was.holds.row(key))
      }
    }
}

// The job is given each block that hasn't been released, at its deadline.
pub proof fn every_deadline_is_watched(db: State, id: Text, at: Moment) {
  claim db.blocks.rows_with(it => it.deadline.index, at).has(id)
    == (db.blocks.row(id) is some(block) and not block.is_released and block.deadline == at)
}
