// These tests break each rule on purpose. The mutations never do, so nothing else would notice if a
// rule were weakened or removed.
import ./fixtures { three_valleys }

fn is_allowed(user_id: Str, role: Role, make_edit: fn(edit State)) -> Bool {
  before = State {}
  var after = copy before, tx = saved_state.fake_tx(user_id, Moment.epoch(), role.rank())
  make_edit(edit after)
  saved_state.run_rules(before, after, edit tx)
  tx.broken_rule is none
}

test "only staff can set someone else's name" {
  expect is_allowed("ann", :hiker, db => db.names.put("ann", "Ann"))
  expect not is_allowed("bo", :hiker, db => db.names.put("ann", "Ann"))
  expect is_allowed("bo", :marshal, db => db.names.put("ann", "Ann"))
}

test "only an organizer changes an event" {
  draft = Event { details: three_valleys() }
  expect is_allowed("olga", :organizer, db => db.events.put("e", draft))
  expect not is_allowed("bo", each(:hiker, :marshal), db => db.events.put("e", draft))
}
