// These tests break each rule in `State.rules` on purpose. The mutations never do, so nothing else
// would notice if a rule were weakened or removed.
import ./club { tee }

// Returns whether the rules let `user_id` make this edit.
fn is_allowed(user_id: Str, role: Int = 0, make_edit: fn(edit State)) -> Bool {
  var before = State {}
  before.runs.put("tee", Run { organizer_id: "olga", details: tee })
  var after = copy before, tx = saved_state.fake_tx(user_id, Moment.epoch(), role)
  make_edit(edit after)
  saved_state.run_rules(before, after, edit tx)
  tx.broken_rule is none  // It's an Error, whose text() is the rule's message, or else its name.
}

test "only staff can set someone else's name" {
  expect is_allowed("ann", current => current.names.put("ann", "Ann"))
  expect not is_allowed("bo", current => current.names.put("ann", "Ann"))
  expect is_allowed("bo", Role.organizer.rank(), current => current.names.put("ann", "Ann"))
}

test "only an organizer starts a group order, in their own name" {
  olgas = Run { organizer_id: "olga", details: tee }
  expect is_allowed("olga", Role.organizer.rank(), db => db.runs.put("cap", olgas))
  expect not is_allowed("olga", db => db.runs.put("cap", olgas))
  expect not is_allowed("omar", Role.organizer.rank(), db => db.runs.put("cap", olgas))
}

test "only its organizer changes a group order" {
  expect is_allowed("olga", Role.organizer.rank(), db => db.runs.remove("tee"))
  expect not is_allowed("omar", Role.organizer.rank(), db => db.runs.remove("tee"))
}
