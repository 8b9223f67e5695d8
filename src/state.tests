// These tests break each rule on purpose. The mutations never do, so nothing else would notice if a
// rule were weakened or removed.

const double = RoomType { name: "Double", description: "", count: 3, price: 100 }

fn sample_state() -> State {
  var sample = State {}
  sample.room_types.insert("double", double)
  sample
}

// Returns the name of the rule that stops Ann from making this edit, or "" if none does.
fn broken_by(role: Role, make_edit: fn(edit State)) -> Text {
  before = sample_state()
  var after = copy before, tx = saved_state.fake_tx("ann", Moment.epoch(), role.rank())
  make_edit(edit after)
  saved_state.run_rules(before, after, edit tx)
  if tx.broken_rule is some(rule) { "{rule.text()}" } else { "" }
}

test "only a manager sets someone else's name" {
  expect broken_by(:clerk, db => db.names.put("ann", "Ann")) == ""
  expect broken_by(:clerk, db => db.names.put("bo", "Bo")).contains("someone else's name")
  expect broken_by(:manager, db => db.names.put("bo", "Bo")) == ""
}

test "only a manager changes room types" {
  cheaper = RoomType { ..double, price: 1 }
  expect broken_by(:clerk, db => db.room_types.put("double", cheaper)).contains("only a manager")
  expect broken_by(:manager, db => db.room_types.put("double", cheaper)) == ""
}

test "only a manager changes the settings" {
  expect broken_by(:clerk, db => { db.hotel.name = "Ann's" }).contains("only a manager")
  expect broken_by(:manager, db => { db.hotel.name = "Ann's" }) == ""
}
