// These tests break each rule in `State.rules` on purpose. The routes never do, so nothing else
// would notice if a rule were weakened or removed.
import ./samples { lead_for, reading, rejection, stamp }
import ./setup { Name }

// Returns whether the rules let `user_id` make this edit to a State in which Ann manages a
// laboratory with an open run and a signed one, and Tom is its technician.
fn is_allowed(user_id: Str, make_edit: fn(edit State)) -> Bool {
  var before = State {}
  add_lab(edit before, "lab", "ann")
  before.staff.put(("lab", "ann"), :manager)
  before.staff.put(("lab", "tom"), :technician)
  before.runs.put(("lab", "run"), Private("lab", new_run()))
  before.runs.put(("lab", "signed"), signed_run())
  before.entries.put(("lab", "run", 1), entry(reading(0, 1000)))
  var after = copy before, tx = saved_state.fake_tx(user_id, Moment.epoch())
  make_edit(edit after)
  saved_state.run_rules(before, after, edit tx)
  tx.broken_rule is none
}

fn add_lab(edit state: State, id: Str, founder: Str) {
  state.labs.put(id, Private(id, Lab { name: "Water", founder }))
}

// Its only target is met by the stock itself.
fn new_run(name: Name = "Lead") -> Run {
  var setup = lead_for([1000])
  setup.stock.volume_ml = 100
  Run(name, setup, stamp())
}

fn signed_run() -> Private<Run> {
  var run = new_run()
  run.record(reading(0, 1000))
  run.sign_off(stamp())
  Private("lab", run)
}

fn entry(action: Action) -> Private<Entry> { Private("lab", Entry { action, recorded: stamp() }) }

test "a laboratory is never replaced" {
  expect not is_allowed("bo", state => add_lab(edit state, "lab", "bo"))
}

test "a member founds at most 20 laboratories" {
  expect is_allowed("ann", state => for i in 1..20 { add_lab(edit state, "{i}", "ann") })
  expect not is_allowed("ann", state => for i in 1..21 { add_lab(edit state, "{i}", "ann") })
}

test "a role comes from founding a laboratory, or from another manager" {
  expect is_allowed("ann", state => state.staff.put(("lab", "bo"), :manager))
  expect not is_allowed("bo", state => state.staff.put(("lab", "bo"), :manager))
  expect not is_allowed("tom", state => state.staff.put(("lab", "bo"), :technician))
  expect not is_allowed("ann", state => state.staff.remove(("lab", "ann")))
}

test "a laboratory has at most 500 staff" {
  expect is_allowed("ann", state => for i in 2..500 { state.staff.put(("lab", "{i}"), :manager) })
  expect not is_allowed(
    "ann",
    state => for i in 2..501 { state.staff.put(("lab", "{i}"), :manager) },
  )
}

test "a manager starts a run, only staff change it, and it stays with them" {
  run = Private("lab", new_run("Changed"))
  expect is_allowed("ann", state => state.runs.put(("lab", "new"), run))
  expect not is_allowed("tom", state => state.runs.put(("lab", "new"), run))
  expect is_allowed("tom", state => state.runs.put(("lab", "run"), run))
  expect not is_allowed("bo", state => state.runs.put(("lab", "run"), run))
  expect not is_allowed("ann", state => state.runs.put(("lab", "run"), Private("other", new_run())))
  expect not is_allowed("ann", state => state.runs.remove(("lab", "run")))
}

test "a laboratory has at most 10,000 runs" {
  run = Private("lab", new_run())
  expect is_allowed("ann", state => for i in 2..10_000 { state.runs.put(("lab", "{i}"), run) })
  expect not is_allowed("ann", state => for i in 2..10_001 { state.runs.put(("lab", "{i}"), run) })
}

test "an entry is never rewritten" {
  expect not is_allowed("ann", state => state.entries.put(("lab", "run", 1), entry(rejection(0))))
  expect not is_allowed("ann", state => state.entries.remove(("lab", "run", 1)))
}

test "only staff add entries, and only to their own runs" {
  added = entry(rejection(0))
  expect is_allowed("tom", state => state.entries.put(("lab", "run", 2), added))
  expect not is_allowed("bo", state => state.entries.put(("lab", "run", 2), added))
  expect not is_allowed("tom", state => state.entries.put(("lab", "other", 1), added))
}

test "only a manager signs a run off" {
  expect is_allowed("ann", state => state.runs.put(("lab", "run"), signed_run()))
  expect not is_allowed("tom", state => state.runs.put(("lab", "run"), signed_run()))
}

test "a signed run never changes" {
  expect not is_allowed(
    "ann",
    state => state.runs.put(("lab", "signed"), Private("lab", new_run())),
  )
  expect not is_allowed(
    "ann",
    state => state.entries.put(("lab", "signed", 2), entry(rejection(0))),
  )
}
