// These tests break each rule in `State.rules` on purpose. The routes never do, so nothing else
// would notice if a rule were weakened or removed.

// Returns whether the rules let `user_id` make this edit to a State in which Ann manages a
// laboratory, and Tom is its technician.
fn is_allowed(user_id: Str, make_edit: fn(edit State)) -> Bool {
  var before = State {}
  add_lab(edit before, "lab", "ann")
  before.staff.put(("lab", "ann"), :manager)
  before.staff.put(("lab", "tom"), :technician)
  var after = copy before, tx = saved_state.fake_tx(user_id, Moment.epoch())
  make_edit(edit after)
  saved_state.run_rules(before, after, edit tx)
  tx.broken_rule is none
}

fn add_lab(edit state: State, id: Str, founder: Str) {
  state.labs.put(id, Private(id, Lab { name: "Water", founder }))
}

test "a laboratory is never replaced" {
  expect not is_allowed("bo", state => add_lab(edit state, "lab", "bo"))
}

test "a member founds at most 20 laboratories" {
  expect is_allowed("ann", state => for i in 1..20 { add_lab(edit state, "{i}", "ann") })
  expect not is_allowed("ann", state => for i in 1..21 { add_lab(edit state, "{i}", "ann") })
}

test "a role comes from founding a laboratory, or from another manager" {
  expect is_allowed("ann", state => state.staff.put(("lab", "bo"), :manager))
  expect not is_allowed("bo", state => state.staff.put(("lab", "bo"), :manager))
  expect not is_allowed("tom", state => state.staff.put(("lab", "bo"), :technician))
  expect not is_allowed("ann", state => state.staff.remove(("lab", "ann")))
}

test "a laboratory has at most 500 staff" {
  expect is_allowed("ann", state => for i in 2..500 { state.staff.put(("lab", "{i}"), :manager) })
  expect not is_allowed(
    "ann",
    state => for i in 2..501 { state.staff.put(("lab", "{i}"), :manager) },
  )
}
