// These tests break each rule in `State.rules` on purpose. The routes never do, so nothing else
// would notice if a rule were weakened or removed.
import ./bench { Action }
import ./change { Correction }
import ./sample_runs { record_all, run_for, stamp }
import ./samples { bulb_10, correction, entered, lead_for, reading, rejection, spill, transfer }
import ./setup { Name }

// Names the first rule that `user_id` would break by this edit, or returns "". Ann manages a
// laboratory with an open run and two signed ones, and Tom is its technician.
fn broken_rule(user_id: Str, make_edit: fn(edit State)) -> Text {
  var before = State {}
  add_lab(edit before, "lab", "ann")
  before.staff.put(("lab", "ann"), :manager)
  before.staff.put(("lab", "tom"), :technician)
  before.runs.put(("lab", "run"), Private("lab", open_run()))
  before.runs.put(("lab", "signed"), signed_run())
  before.signed_records.put(("lab", "signed"), Private("lab", "as signed"))
  before.runs.put(("lab", "signed long ago"), signed_run())
  before.entries.put(("lab", "run", 1), entry(reading(0, 1000)))
  var after = copy before, tx = saved_state.fake_tx(user_id, Moment.epoch())
  make_edit(edit after)
  saved_state.run_rules(before, after, edit tx)
  tx.broken_rule.map(rule => "{rule}") else ""
}

fn is_allowed(user_id: Str, make_edit: fn(edit State)) -> Bool {
  broken_rule(user_id, make_edit).is_empty()
}

fn add_lab(edit state: State, id: Str, founder: Str) {
  state.labs.put(id, Private(id, Lab { name: "Water", founder }))
}

// Its only target is met by the stock itself.
fn new_run(name: Name = "Lead") -> Run {
  var setup = lead_for([1000])
  setup.stock.volume_ml = 100
  Run(name, setup, stamp())
}

// The run after its first entry, and then these.
fn open_run(later: [Action] = []) -> Run {
  var run = new_run()
  run.record(:act(reading(0, 1000)))
  record_all(edit run, later)
  run
}

// Saves the open run, and entries that follow its first.
fn save(edit state: State, run: Run, logged: [Action], then: Correction? = none) {
  state.runs.put(("lab", "run"), Private("lab", run))
  for at, action in logged { state.entries.put(("lab", "run", at + 2), entry(action)) }
  if then is some(fix) {
    last = Entry { action: :correct(fix), recorded: stamp() }
    state.entries.put(("lab", "run", logged.size + 2), Private("lab", last))
  }
}

fn reject_stock(edit state: State) { save(edit state, open_run([rejection(0)]), [rejection(0)]) }

fn signed_run() -> Private<Run> {
  var run = open_run()
  run.sign_off(stamp())
  Private("lab", run)
}

fn entry(action: Action) -> Private<Entry> {
  Private("lab", Entry { action: entered([action])[0], recorded: stamp() })
}

test "a laboratory is never replaced" {
  expect not is_allowed("bo", state => add_lab(edit state, "lab", "bo"))
}

test "a member founds at most 20 laboratories" {
  expect is_allowed("ann", state => for i in 1..20 { add_lab(edit state, "{i}", "ann") })
  expect not is_allowed("ann", state => for i in 1..21 { add_lab(edit state, "{i}", "ann") })
}

test "a role comes from founding a laboratory, or from another manager" {
  expect is_allowed("ann", state => state.staff.put(("lab", "bo"), :manager))
  expect not is_allowed("bo", state => state.staff.put(("lab", "bo"), :manager))
  expect not is_allowed("tom", state => state.staff.put(("lab", "bo"), :technician))
  expect not is_allowed("ann", state => state.staff.remove(("lab", "ann")))
}

test "a laboratory has at most 500 staff" {
  expect is_allowed("ann", state => for i in 2..500 { state.staff.put(("lab", "{i}"), :manager) })
  expect not is_allowed(
    "ann",
    state => for i in 2..501 { state.staff.put(("lab", "{i}"), :manager) },
  )
}

test "a manager starts a run, only staff change it, and it stays with them" {
  run = Private("lab", new_run("Changed"))
  expect is_allowed("ann", state => state.runs.put(("lab", "new"), run))
  expect not is_allowed("tom", state => state.runs.put(("lab", "new"), run))
  expect is_allowed("tom", state => reject_stock(edit state))
  expect broken_rule("bo", state => reject_stock(edit state))
    .contains("a manager starts a run, only staff change it, and it stays with them")
  expect not is_allowed(
    "ann",
    state => state.runs.put(("lab", "run"), Private("other", open_run())),
  )
  expect not is_allowed("ann", state => state.runs.remove(("lab", "run")))
}

test "a laboratory has at most 10,000 runs" {
  run = Private("lab", new_run())
  expect is_allowed("ann", state => for i in 3..10_000 { state.runs.put(("lab", "{i}"), run) })
  expect not is_allowed("ann", state => for i in 3..10_001 { state.runs.put(("lab", "{i}"), run) })
}

test "an entry is never rewritten" {
  expect not is_allowed("ann", state => state.entries.put(("lab", "run", 1), entry(rejection(0))))
  expect not is_allowed("ann", state => state.entries.remove(("lab", "run", 1)))
}

test "only staff add entries, and only to their own runs" {
  added = entry(rejection(0))
  rule = "only staff add entries, and only to their own runs"
  expect is_allowed("tom", state => reject_stock(edit state))
  expect broken_rule("bo", state => state.entries.put(("lab", "run", 2), added)).contains(rule)
  expect broken_rule("tom", state => state.entries.put(("lab", "other", 1), added)).contains(rule)
}

test "a run keeps its name, and who started it when" {
  var run =
    each(new_run("Changed"), Run("Lead", new_run().bench.setup, Stamp { ..stamp(), by: "tom" }))
  run.record(:act(reading(0, 1000)))
  expect broken_rule("ann", state => save(edit state, run, []))
    .contains("a run keeps its name, and who started it when")
}

fn is_unexplained(make_edit: fn(edit State)) -> Bool {
  broken_rule("ann", make_edit).contains("a run's bench changes only as its new entries say")
}

test "a run's bench changes only as its new entries say" {
  spill: Action = spill(0, 70)
  both = open_run([spill, rejection(0)])
  expect is_allowed("tom", state => save(edit state, both, [spill, rejection(0)]))
  expect is_unexplained(state => save(edit state, both, []))
  expect is_unexplained(state => save(edit state, both, [spill]))
  expect is_unexplained(state => save(edit state, both, [rejection(0), spill]))
  expect is_unexplained(state => save(edit state, open_run([spill]), [rejection(0)]))
}

test "a correction changes the bench only as its entry and the earlier ones say" {
  (made, fix) = (transfer(1, 0), correction(1, [bulb_10], 105))
  var run = open_run([made])
  run.record(:correct(fix, entered([reading(0, 1000), made])))
  expect is_allowed("tom", state => save(edit state, run, [made], then: fix))
  expect is_unexplained(state => save(edit state, run, [made], then: correction(1, [bulb_10], 104)))

  // This spill leaves no trace on the bench, until the fill is corrected.
  spill: Action = spill(1, 100)
  run = open_run([made, spill])
  run.record(:correct(fix, entered([reading(0, 1000), made])))
  expect is_unexplained(state => save(edit state, run, [made, spill], then: fix))
}

test "a run can't go back, or swap its past for another" {
  var other_past = new_run(), other_setup = run_for(lead_for([1000]))
  other_past.record(:act(reading(0, 999)))
  other_setup.record(:act(reading(0, 1000)))
  run = each(new_run(), other_past, other_setup)
  expect is_unexplained(state => save(edit state, run, []))
}

test "a new run can't come with a past" {
  expect is_unexplained(state => state.runs.put(("lab", "new"), Private("lab", open_run())))
}

test "each new entry is carried out on its run" {
  key = ("lab", "run", each(0, 2, 3))
  expect broken_rule("tom", state => state.entries.put(key, entry(rejection(0))))
    .contains("each new entry is carried out on its run")
}

fn sign(edit state: State, record_owner: Str = "lab") {
  state.runs.put(("lab", "run"), signed_run())
  state.signed_records.put(("lab", "run"), Private(record_owner, "as signed"))
}

test "only a manager signs a run off" {
  expect is_allowed("ann", state => sign(edit state))
  expect not is_allowed("tom", state => sign(edit state))
}

test "a signed record is never rewritten" {
  key = ("lab", "signed")
  rule = "a signed record is never rewritten"
  expect broken_rule("ann", state => state.signed_records.put(key, Private("lab", "changed")))
    .contains(rule)
  expect broken_rule("ann", state => state.signed_records.remove(key)).contains(rule)
}

test "a record is stored just when its run is signed" {
  rule = "a record is stored just when its run is signed"
  expect broken_rule("ann", state => state.runs.put(("lab", "run"), signed_run())).contains(rule)
  expect broken_rule("ann", state => sign(edit state, "other")).contains(rule)

  key = ("lab", each("run", "signed long ago", "unknown"))
  expect broken_rule("ann", state => state.signed_records.put(key, Private("lab", "added")))
    .contains(rule)
}

test "a signed run never changes" {
  rule = "a signed run never changes"
  reopened = Private("lab", open_run())
  expect broken_rule("ann", state => state.runs.put(("lab", "signed"), reopened)).contains(rule)
  expect broken_rule("ann", state => state.entries.put(("lab", "signed", 2), entry(rejection(0))))
    .contains(rule)
}
