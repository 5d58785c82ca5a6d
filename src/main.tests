// These tests run the real server on a simulated network, disk and clock.
import json
import tasks
import server/access_test { Customer }
import server/request_search
import server/scenarios { TestClient, anonymous, as_user, kill, power_loss, start }
import server/two_worlds
import ./bench { Action, stock }
import ./guide { Guide, SuspectView }
import ./record { Record }
import ./samples {
  branching_series, bulb, discard, flasks_of, lead, lead_for, reading, rejection, setup_for,
  target_of, transfer, two_bulb_setup,
}
import ./setup { Limit, Pipette, Setup, Target }

fn with_server(scenario: fn()) { scenarios.run(main, scenario) }

fn sign_up(name: Str) -> TestClient {
  as_user(name).with_login(anonymous().post("/join", "name={name}&password={name}+password", :form))
}

fn log_in(name: Str) -> TestClient {
  as_user(name)
    .with_login(anonymous().post("/login", "name={name}&password={name}+password", :form))
}

// Returns the new laboratory's path.
fn found_lab(manager: TestClient, name: Str) -> Text {
  reply = manager.post("/labs", json.object().put("name", name).finish())
  expect reply.status() == 201
  "/labs/{reply.text_at("id")}"
}

fn hire(manager: TestClient, lab: Str, name: Str) -> TestClient {
  technician = sign_up(name)
  expect manager.put("{lab}/staff/{name}", `{"role":"technician"}`).status() == 204
  technician
}

test "a manager appoints and dismisses staff, and a technician can't" with scenarios {
  with_server(() => {
    ann = sign_up("ann")
    lab = found_lab(ann, "Water")
    tom = hire(ann, lab, "tom")
    expect tom.get("/labs").text_at("labs.0.role") == "technician"
    expect tom.get("{lab}/staff").int_at("staff.size") == 2
    expect tom.delete("{lab}/staff/ann").status() == 403
    expect tom.put("{lab}/staff/tom", `{"role":"manager"}`).status() == 403
    expect ann.delete("{lab}/staff/ann").text_at("error") == "own_role"

    expect ann.delete("{lab}/staff/tom").status() == 204
    expect tom.get("{lab}/staff").status() == 404
    expect tom.get("/labs").int_at("labs.size") == 0
  })
}

fn join_as(name: Str) -> scenarios.Reply {
  anonymous().post("/join", json.object().put("name", name).put("password", "a long one").finish())
}

test "an email address is refused as a name, since no manager could appoint it" with scenarios {
  with_server(() => {
    reply = join_as("tom@lab.org")
    expect reply.status() == 400 and reply.text_at("error") == "bad_name"
  })
}

test "whoever can sign up can be appointed and dismissed by that name" with scenarios {
  set_time_limit(120s)
  with_server(() => {
    ann = sign_up("ann")
    lab = found_lab(ann, "Water")
    for mark in " !\"#$%&'()*+,-./:;<=>?@[\\]^_`\{|}~éß李".chars {
      for name in [Text("{mark}tom"), "tom{mark}lab.org"] {
        if join_as(name).status() == 400 { continue }
        post = "{lab}/staff/{name.percent_encode()}"
        expect ann.put(post, `{"role":"technician"}`).status() == 204
        expect ann.delete(post).status() == 204
      }
    }
  })
}

fn new_run(name: Str, setup: Setup) -> Text {
  json.object().put("name", name).put("setup", setup).finish()
}

// Returns the new run's path.
fn start_run(manager: TestClient, lab: Str, setup: Setup, name: Str = "Lead") -> Text {
  reply = manager.post("{lab}/runs", new_run(name, setup))
  expect reply.status() == 201
  "{lab}/runs/{reply.text_at("id")}"
}

test "a manager starts a run, and a technician gets its steps" with scenarios {
  with_server(() => {
    ann = sign_up("ann")
    lab = found_lab(ann, "Water")
    tom = hire(ann, lab, "tom")
    expect tom.post("{lab}/runs", new_run("Lead", lead())).status() == 403

    overlapping = ann.post("{lab}/runs", new_run("Lead", lead_for([10, 10])))
    expect overlapping.status() == 422 and overlapping.text_at("error") == "overlapping_targets"

    guide = tom.get(start_run(ann, lab, lead()))
    expect guide.text_at("targets.0.progress") == "planned" and guide.int_at("steps.size") == 5
    expect guide.text_at("steps.0.instruction").starts_with("From the stock, pipette 10 mL")

    _ = start_run(ann, lab, lead(), "Newer")
    page = tom.get("{lab}/runs?limit=1")
    expect page.text_at("runs.0.name") == "Newer" and page.text_at("runs.0.created.by") == "ann"
    expect tom.get("{lab}/runs?from={page.text_at("next")}").text_at("runs.0.name") == "Lead"
  })
}

test "a limit is repeated in the guide and the record, unless it makes no sense" with scenarios {
  with_server(() => {
    ann = sign_up("ann")
    runs = "{found_lab(ann, "Water")}/runs"
    body = new_run("Lead", setup_for([target_of(1000, limit: 7.777)]))
    for limit in ["0", "-1", "100", "0.2005"] {
      expect ann.post(runs, body.replace("7.777", limit)).status() == 400
    }

    too_low = ann.post(runs, body.replace("7.777", "0.199"))
    expect too_low.status() == 422 and too_low.text_at("error") == "limit_below_stock"
    both = setup_for([target_of(10, limit: 0.199), target_of(10)])
    expect ann.post(runs, new_run("Lead", both)).text_at("error") == "overlapping_targets"

    guide = ann.post(runs, body.replace("7.777", "0.2"))
    expect guide.json_at("targets.0.max_uncertainty_percent") == "0.200"
    expect guide.text_at("targets.0.progress") == "awaiting_reading"
    expect guide.json_at("targets.0.expected")
      == `{"solution":0,"exact_strength":"1000","approximate_strength":1000,"uncertainty_percent":0.2}`

    record = ann.get("{runs}/{guide.text_at("id")}/record")
    expect record.json_at("setup.targets.0.max_uncertainty_percent") == "0.200"
    expect record.json_at("solutions.0.budget")
      == `{"stock_percent":0.2,"fills_percent":0,"pipettes":[]}`
  })
}

fn next_step(person: TestClient, run: Str) -> Text { person.get(run).json_at("steps.0.entry") }

fn follow_plan(person: TestClient, run: Str) {
  for _ in 0..person.get(run).int_at("steps.size") {
    expect person.post("{run}/entries", next_step(person, run)).status() == 201
  }
}

test "a run with a target that can't be made still takes entries" with scenarios {
  set_time_limit(120s)
  with_server(() => {
    ann = sign_up("ann")
    var setup = lead()
    setup.targets[2].volume_ml = 600
    run = start_run(ann, found_lab(ann, "Water"), setup)
    reply = ann.post("{run}/entries", next_step(ann, run))
    expect reply.status() == 201 and reply.text_at("targets.2.progress") == "no_plan_found"
  })
}

test "failed readings lead to a shared parent, and rejecting it has its family remade"
    with scenarios {
  with_server(() => {
    ann = sign_up("ann")
    lab = found_lab(ann, "Water")
    (tom, run) = (hire(ann, lab, "tom"), start_run(ann, lab, lead()))
    follow_plan(tom, run)
    for entry in [reading(2, 10.1), reading(4, 0.24), reading(5, 0.12)] {
      expect tom.post("{run}/entries", json.encode(entry)).status() == 201
    }

    guide = tom.get(run)
    expect guide.text_at("targets.0.progress") == "confirmed"
    expect guide.int_at("suspects.size") == 1 and guide.int_at("suspects.0.solution") == 3
    expect guide.text_at("suspects.0.cause") == "shared_parent"

    expect tom.post("{run}/entries", json.encode(rejection(3))).int_at("suspects.size") == 0
    late = tom.post("{run}/entries", json.encode(reading(5, 0.1)))
    expect late.status() == 409 and late.text_at("error") == "rejected_solution"

    follow_plan(tom, run)
    expect tom.get(run).int_at("targets.2.solution") > 5

    record = ann.get("{run}/record")
    expect record.json_at("solutions.5.ancestry") == "[3,2,1,0]"
    expect record.text_at("solutions.5.standing") == "rejected"

    log = ann.get("{run}/entries")
    expect log.json_at("entries.8.entry") == json.encode(rejection(3))
    expect log.text_at("entries.8.recorded.by") == "tom"
  })
}

test "a manager signs a run off once its standards have passed" with scenarios {
  with_server(() => {
    ann = sign_up("ann")
    lab = found_lab(ann, "Water")
    (tom, run) = (hire(ann, lab, "tom"), start_run(ann, lab, lead()))
    follow_plan(tom, run)
    for entry in [reading(2, 10), reading(4, 0.2), reading(5, 0.1)] {
      expect ann.post("{run}/sign-off", "").text_at("error") == "not_confirmed"
      expect tom.post("{run}/entries", json.encode(entry)).status() == 201
    }

    expect tom.post("{run}/sign-off", "").status() == 403
    signed = ann.post("{run}/sign-off", "")
    expect signed.text_at("signed.by") == "ann"

    kill()
    start([])
    expect tom.post("{run}/entries", json.encode(rejection(1))).text_at("error") == "signed_off"
    expect tom.get("{run}/record").body == signed.body
  })
}

test "a standard that's over its limit has to be made again before a sign-off" with scenarios {
  with_server(() => {
    ann = sign_up("ann")
    setup = setup_for([target_of(100, limit: 0.5)])
    run = start_run(ann, found_lab(ann, "Water"), setup)
    for entry in [transfer(1, stock, filled_ml: 100.5), reading(1, 100)] {
      expect ann.post("{run}/entries", json.encode(entry)).status() == 201
    }

    kill()
    start([])
    made = json.decode<Record>(ann.get("{run}/record").body).solutions[1]
    expect made.exact_strength == "20000/201" and made.uncertainty_percent.to_fixed(4) == "0.7540"
    expect made.standing is :trusted and made.verdict is :passed

    target = json.decode<Guide>(ann.get(run).body).targets[0]
    expect target.progress is :planned and target.solution is none and target.too_uncertain == [1]
    expect target.expected is some(it)
      and it.solution == 2
      and it.exact_strength == "100"
      and it.uncertainty_percent.to_fixed(4) == "0.3266"
    early = ann.post("{run}/sign-off", "")
    expect early.status() == 409 and early.text_at("error") == "not_confirmed"

    for entry in [next_step(ann, run), json.encode(reading(2, 100))] {
      expect ann.post("{run}/entries", entry).status() == 201
    }

    expect ann.post("{run}/sign-off", "").int_at("standards.0.solution") == 2
  })
}

// These figures were worked out apart from the code.
test "each kind of entry reaches the signed record as it was sent" with scenarios {
  entries = [
    `{"action":"transfer","solution":1,"source":0,"draws":[{"pipette":"10 mL","volume_ml":10},{"pipette":"P1000","volume_ml":0.137}],"flask_ml":100,"filled_ml":100.3}`,
    `{"action":"transfer","solution":2,"source":1,"draws":[{"pipette":"5 mL","volume_ml":5}],"flask_ml":50,"filled_ml":50.9}`,
    `{"action":"transfer","solution":3,"source":2,"draws":[{"pipette":"5 mL","volume_ml":5}],"flask_ml":50,"filled_ml":50}`,
    `{"action":"spill","solution":2,"left_ml":41.5}`,
    `{"action":"discard","solution":1}`,
    `{"action":"reject","solution":3,"reason":"cloudy"}`,
    `{"action":"reading","solution":2,"strength":9.87}`,
  ]

  with_server(() => {
    ann = sign_up("ann")
    lab = found_lab(ann, "Water")
    setup = Setup { ..lead(), targets: [Target { strength: 10, volume_ml: 40 }] }
    run = start_run(ann, lab, setup)
    for entry in entries { expect ann.post("{run}/entries", entry).status() == 201 }

    record = json.decode<Record>(ann.post("{run}/sign-off", "").body)
    made = record.solutions
    expect record.standards[0].solution == 2 and record.coverage_factor == 2
    expect made.map(it => it.standing) == [:trusted, :trusted, :trusted, :rejected]
    expect made.map(it => it.left_ml) == [39.863, 0, 41.5, 50]
    expect made.map(it => it.reading) == [none, none, 9.87, none]
    expect made.map(it => it.exact_strength)
      == ["1000", "101370/1003", "5068500/510527", "506850/510527"]
    expect made.map(it => it.approximate_strength.to_fixed(6))
      == ["1000.000000", "101.066800", "9.927976", "0.992798"]
    expect made.map(it => it.uncertainty_percent.to_fixed(6))
      == ["0.200000", "0.558807", "2.274903", "2.356774"]
  })
}

test "a record shows the failed readings of a standard that then passed" with scenarios {
  with_server(() => {
    ann = sign_up("ann")
    lab = found_lab(ann, "Water")
    tom = hire(ann, lab, "tom")
    run = start_run(ann, lab, two_bulb_setup([1]))
    for at, entry in branching_series() + [reading(3, 0.7), reading(3, 1.2), reading(3, 1.01)] {
      expect [ann, tom][at % 2].post("{run}/entries", json.encode(entry)).status() == 201
    }

    log = ann.get("{run}/entries")
    expected: List<(Int, Text, Text)> = [
      (6, "0.700000000", "failed"),
      (7, "1.200000000", "failed"),
      (8, "1.010000000", "passed"),
    ]
    readings = expected.map(((entry, strength, verdict)) => {
      recorded = log.json_at("entries.{entry - 1}.recorded")
      "\{\"entry\":{entry},\"strength\":{strength},\"verdict\":\"{verdict}\",\"recorded\":{recorded}}"
    })

    // Before it's signed, as it's signed, and afterward.
    records = [ann.get("{run}/record"), ann.post("{run}/sign-off", ""), tom.get("{run}/record")]
    for record in records {
      expect record.json_at("solutions.3.readings") == "[{readings.join(",")}]"
      expect record.json_at("solutions.3.reading") == "1.010000000"
      expect record.text_at("solutions.3.verdict") == "passed"
      for other in [0, 1, 2, 4, 5] { expect record.json_at("solutions.{other}.readings") == "[]" }
    }
  })
}

test "an impossible step is refused with its reason, and leaves no trace" with scenarios {
  with_server(() => {
    ann = sign_up("ann")
    run = start_run(ann, found_lab(ann, "Water"), lead())
    before = ann.get(run).body
    reply = ann.post("{run}/entries", next_step(ann, run).replace("10 mL", "P1000"))
    expect reply.status() == 422 and reply.text_at("error") == "outside_pipette_range"
    expect ann.get(run).body == before and ann.get("{run}/entries").int_at("entries.size") == 0
  })
}

const named_bulbs: List<Pipette> = [bulb("bulb 10", 10, 0.02), bulb("bulb 5", 5, 0.015)]
const draw_of_10: Str = `[{"pipette":"bulb 10","volume_ml":10.0000}]`
const draw_of_5: Str = `[{"pipette":"bulb 5","volume_ml":5.0000}]`

fn entry_with_amounts(fields: Str, solution: Int, draws: Str, fill: Str) -> Text {
  "\{{fields},\"solution\":{solution},\"draws\":{draws},\"filled_ml\":{fill}}"
}

fn transfer_json(
  solution: Int,
  source: Int,
  draws: Str = draw_of_10,
  fill: Str = "100",
  flask: Int = 100,
) -> Text {
  fields = "\"action\":\"transfer\",\"source\":{source},\"flask_ml\":{flask}"
  entry_with_amounts(fields, solution, draws, fill)
}

fn correction_json(solution: Int, draws: Str = draw_of_10, fill: Str = "100") -> Text {
  entry_with_amounts(`"action":"correct","reason":"mistyped"`, solution, draws, fill)
}

fn enter(person: TestClient, run: Str, entry: Str) -> Guide {
  reply = person.post("{run}/entries", entry)
  expect reply.status() == 201
  json.decode<Guide>(reply.body)
}

// Returns a manager, a technician, and a new run for 10 mg/L.
fn run_with_bulbs(limit: Limit? = none) -> (TestClient, TestClient, Text) {
  ann = sign_up("ann")
  lab = found_lab(ann, "Water")
  tom = hire(ann, lab, "tom")
  setup = setup_for([target_of(10, limit)], named_bulbs)
  (ann, tom, start_run(ann, lab, setup))
}

// The same after two tenfold steps. The first is typed like this.
fn run_after_two_steps(
  draws: Str = draw_of_10,
  fill: Str = "100",
  limit: Limit? = none,
) -> (TestClient, TestClient, Text) {
  (ann, tom, run) = run_with_bulbs(limit)
  for entry in [transfer_json(1, 0, draws, fill), transfer_json(2, 1)] {
    _ = enter(tom, run, entry)
  }

  (ann, tom, run)
}

fn record_of(person: TestClient, run: Str) -> Record {
  json.decode<Record>(person.get("{run}/record").body)
}

fn figures(record: Record, solution: Size) -> Text {
  it = record.solutions[solution]
  "{it.exact_strength} ± {it.uncertainty_percent.to_fixed(4)}%, {F64(it.left_ml)} mL"
}

// Returns how a record shows this entry, if it replaced one filling of bulb 10 and this fill.
fn shown_correction(log: scenarios.Reply, entry: Int, fill: Str) -> Text {
  recorded = log.json_at("entries.{entry - 1}.recorded")
  was = "\{\"draws\":{draw_of_10},\"filled_ml\":{fill}}"
  "\{\"entry\":{entry},\"reason\":\"mistyped\",\"recorded\":{recorded},\"was\":{was}}"
}

test "a technician corrects a mistyped fill, and nothing has to be made again" with scenarios {
  with_server(() => {
    (ann, tom, run) = run_after_two_steps(fill: "105")
    expect record_of(tom, run).solutions[2].exact_strength == "200/21"
    expect tom.get(run).text_at("targets.0.progress") == "planned"

    guide = enter(tom, run, correction_json(1, fill: "100.5"))
    expect guide.targets[0].progress is :awaiting_reading and guide.targets[0].solution == 2
    expect guide.steps == []

    record = record_of(tom, run)
    expect figures(record, 1) == "20000/201 ± 0.7540%, 90.5 mL"
    expect figures(record, 2) == "2000/201 ± 0.8613%, 100 mL"
    expect record.solutions[1].made_by?.filled_ml == 100.5

    draft = tom.get("{run}/record")
    first = shown_correction(tom.get("{run}/entries"), 3, "105.0000")
    expect draft.json_at("solutions.1.corrections") == "[{first}]"
    expect draft.text_at("solutions.1.corrections.0.recorded.by") == "tom"
    for other in [0, 2] {
      expect draft.json_at("solutions.{other}.corrections") == "[]"
    }

    _ = enter(ann, run, correction_json(1))
    expect figures(record_of(tom, run), 2) == "10 ± 0.5292%, 100 mL"

    kill()
    start([])
    _ = enter(tom, run, json.encode(reading(2, 10)))
    (signed, log) = (ann.post("{run}/sign-off", ""), tom.get("{run}/entries"))
    expect figures(json.decode<Record>(signed.body), 2) == "10 ± 0.5292%, 100 mL"
    second = shown_correction(log, 4, "100.5000")
    expect signed.json_at("solutions.1.corrections") == "[{first},{second}]"
    expect log.json_at("entries.0.entry.filled_ml") == "105.0000"
    expect tom.post("{run}/entries", correction_json(1)).text_at("error") == "signed_off"
  })
}

test "correcting a draw clears the solution whose reading it made fail" with scenarios {
  with_server(() => {
    (_, tom, run) = run_after_two_steps(draws: draw_of_5)
    expect enter(tom, run, json.encode(reading(2, 10))).suspects.map(it => it.solution) == [2]

    guide = enter(tom, run, correction_json(1))
    expect guide.suspects == [] and guide.steps == []
    expect guide.targets[0].progress is :confirmed and guide.targets[0].solution == 2

    made = record_of(tom, run).solutions
    expect made[2].readings.map(it => it.verdict) == [:passed] and made[0].left_ml == 90
    expect made[2].budget.pipettes.map(it => "{it.pipette}: {it.percent.to_fixed(4)}")
      == ["bulb 10: 0.4619"]
  })
}

test "a correction can put a confirmed standard over its limit" with scenarios {
  with_server(() => {
    (ann, tom, run) = run_after_two_steps(limit: 0.6)
    expect enter(tom, run, json.encode(reading(2, 10))).targets[0].progress is :confirmed

    guide = enter(tom, run, correction_json(1, fill: "100.5"))
    target = guide.targets[0]
    expect target.progress is :planned and target.too_uncertain == [2]
    expect target.expected is some(it) and it.uncertainty_percent <= 0.6
    expect guide.steps[0].entry is :transfer(first) and first.source == 0
    expect ann.post("{run}/sign-off", "").text_at("error") == "not_confirmed"
  })
}

test "correcting a draw changes its source's volume, and not its sibling" with scenarios {
  with_server(() => {
    (_, tom, run) = run_after_two_steps()
    _ = enter(tom, run, transfer_json(3, 1))
    target = enter(tom, run, correction_json(2, draw_of_5)).targets[0]
    expect target.progress is :awaiting_reading and target.solution == 3

    record = record_of(tom, run)
    expect figures(record, 1) == "100 ± 0.3266%, 85 mL"
    expect figures(record, 2) == "5 ± 0.4899%, 100 mL"
    expect figures(record, 3) == "10 ± 0.5292%, 100 mL"
  })
}

fn refusal_of(person: TestClient, run: Str, entry: Str) -> Text {
  reply = person.post("{run}/entries", entry)
  "{reply.status()} {reply.text_at("error")}"
}

test "a refused correction changes nothing" with scenarios {
  with_server(() => {
    (_, tom, run) = run_after_two_steps()
    (guide, record) = (tom.get(run).body, tom.get("{run}/record").body)
    nine = draw_of_10.replace("10.0000", "9")
    expect refusal_of(tom, run, correction_json(1, nine)) == "422 outside_pipette_range"
    expect refusal_of(tom, run, correction_json(1, fill: "110.1")) == "422 impossible_fill"
    expect refusal_of(tom, run, correction_json(1, draw_of_5, fill: "9")) == "409 not_enough_left"
    expect refusal_of(tom, run, correction_json(0)) == "422 not_a_transfer"
    expect refusal_of(tom, run, correction_json(3)) == "409 unknown_solution"
    for fields in [
      "",
      `,"reason":" "`,
      `,"reason":"a","source":0`,
      `,"reason":"a","flask_ml":100`,
    ] {
      entry = entry_with_amounts(`"action":"correct"` + fields, 1, draw_of_10, "100")
      expect tom.post("{run}/entries", entry).status() == 400
    }

    expect tom.get("{run}/entries").int_at("entries.size") == 2
    expect tom.get(run).body == guide and tom.get("{run}/record").body == record

    _ = enter(tom, run, json.encode(rejection(2)))
    expect refusal_of(tom, run, correction_json(2)) == "409 rejected_solution"
  })
}

test "a correction that a later entry contradicts is told which, and what to do" with scenarios {
  with_server(() => {
    (_, tom, run) = run_with_bulbs()
    spill = `{"action":"spill","solution":1,"left_ml":102}`
    for entry in [transfer_json(1, 0, fill: "105"), json.encode(reading(1, 99)), spill] {
      _ = enter(tom, run, entry)
    }

    (guide, record) = (tom.get(run).body, tom.get("{run}/record").body)
    reply = tom.post("{run}/entries", correction_json(1, fill: "100.5"))
    expect reply.status() == 409 and reply.text_at("error") == "not_enough_left"
    expect reply.text_at("message")
      == "Those amounts don't agree with entry 3. You can reject the solution instead."
    expect tom.get("{run}/entries").int_at("entries.size") == 3
    expect tom.get(run).body == guide and tom.get("{run}/record").body == record
  })
}

test "a later transfer that contradicts a correction is named by its own entry, even if corrected"
    with scenarios {
  with_server(() => {
    (_, tom, run) = run_with_bulbs()
    for entry in [transfer_json(1, 0), transfer_json(2, 1, draw_of_5), correction_json(2)] {
      _ = enter(tom, run, entry)
    }

    reply = tom.post("{run}/entries", correction_json(1, draw_of_5, fill: "9"))
    expect reply.status() == 409 and reply.text_at("error") == "not_enough_left"
    expect reply.text_at("message")
      == "Those amounts don't agree with entry 2. You can reject the solution instead."
  })
}

test "a failed parent with a passing child stops the sign-off until it's read again"
    with scenarios {
  with_server(() => {
    (ann, tom, run) = run_after_two_steps()
    _ = enter(tom, run, json.encode(reading(2, 10)))
    doubting = enter(tom, run, json.encode(reading(1, 80)))
    advice = "Its reading failed, but something made from it passed. Read both again."
    expect doubting.suspects == [
      SuspectView { solution: 1, cause: :contradicted, advice, explains: [1], not_ruled_out: [] },
    ]
    expect record_of(tom, run).solutions.map(it => it.standing) == [:trusted, :in_doubt, :in_doubt]
    expect doubting.targets[0].progress is :planned and doubting.targets[0].expected?.solution == 4
    early = ann.post("{run}/sign-off", "")
    expect early.status() == 409 and early.text_at("error") == "not_confirmed"

    cleared = enter(tom, run, json.encode(reading(1, 100)))
    expect cleared.suspects == [] and cleared.steps == []
    expect cleared.targets[0].progress is :confirmed and cleared.targets[0].solution == 2
    expect ann.post("{run}/sign-off", "").status() == 200
  })
}

test "a reading below zero of a solution that was poured away puts its child in doubt"
    with scenarios {
  with_server(() => {
    (_, tom, run) = run_after_two_steps()
    _ = enter(tom, run, json.encode(discard(1)))
    guide = enter(tom, run, json.encode(reading(1, -0.5)))
    expect guide.suspects.map(it => (it.solution, it.cause)) == [(1, :own_reading)]
    expect guide.suspects[0].explains == [1] and guide.suspects[0].not_ruled_out == [stock]
    expect record_of(tom, run).solutions[2].standing is :in_doubt
    expect guide.steps.map(step => step.entry)
      == json.decode<List<Action>>("[{transfer_json(3, 0)},{transfer_json(4, 3)}]")
  })
}

test "a flask that's filled a little short of its mark can still be the standard" with scenarios {
  with_server(() => {
    ann = sign_up("ann")
    run = start_run(ann, found_lab(ann, "Water"), setup_for([target_of(100)], named_bulbs))
    guide = enter(ann, run, transfer_json(1, 0, fill: "99"))
    expect figures(record_of(ann, run), 1) == "10000/99 ± 1.3189%, 99 mL"
    expect guide.targets[0].progress is :awaiting_reading and guide.targets[0].solution == 1
    expect guide.steps == []
  })
}

test "a transfer that doesn't fit the glassware or the bench is told why" with scenarios {
  with_server(() => {
    ann = sign_up("ann")
    var setup = setup_for([target_of(10)], named_bulbs)
    setup.flasks = [flasks_of(1, 100), flasks_of(1, 25)]
    run = start_run(ann, found_lab(ann, "Water"), setup)

    other_pipette = transfer_json(1, 0, `[{"pipette":"bulb 20","volume_ml":20}]`)
    expect refusal_of(ann, run, other_pipette) == "422 unknown_pipette"
    expect refusal_of(ann, run, transfer_json(1, 0, fill: "50", flask: 50)) == "422 unknown_flask"
    ten = `{"pipette":"bulb 10","volume_ml":10}`
    thirty = "[{ten},{ten},{ten}]"
    expect refusal_of(ann, run, transfer_json(1, 0, thirty, fill: "25", flask: 25))
      == "422 flask_too_small"
    expect refusal_of(ann, run, transfer_json(2, 0)) == "409 wrong_number"
    _ = enter(ann, run, transfer_json(1, 0))
    expect refusal_of(ann, run, transfer_json(2, 0)) == "409 no_free_flask"
    expect ann.get("{run}/entries").int_at("entries.size") == 1
  })
}

test "entries are listed in pages of 1 to 200" with scenarios {
  with_server(() => {
    (_, tom, run) = run_after_two_steps()
    _ = enter(tom, run, json.encode(reading(2, 10)))
    first = tom.get("{run}/entries?limit=2")
    expect first.int_at("entries.size") == 2
    expect first.int_at("entries.0.number") == 1 and first.int_at("entries.1.number") == 2

    last = tom.get("{run}/entries?limit=2&from={first.text_at("next")}")
    expect last.int_at("entries.size") == 1 and last.int_at("entries.0.number") == 3
    expect not last.body.contains(`"next"`)
    expect [200, 0, 201].map(limit => tom.get("{run}/entries?limit={limit}").status())
      == [200, 400, 400]
  })
}

test "a promoted technician can dismiss the founder and sign, and the record names both"
    with scenarios {
  with_server(() => {
    ann = sign_up("ann")
    lab = found_lab(ann, "Water")
    run = start_run(ann, lab, setup_for([target_of(10)], named_bulbs))
    for entry in [transfer_json(1, 0), transfer_json(2, 1), json.encode(reading(2, 10))] {
      _ = enter(ann, run, entry)
    }

    tom = hire(ann, lab, "tom")
    early = tom.post("{run}/sign-off", "")
    expect early.status() == 403 and early.text_at("error") == "managers_only"

    expect ann.put("{lab}/staff/tom", `{"role":"manager"}`).status() == 204
    _ = sign_up("uma")
    expect tom.delete("{lab}/staff/uma").status() == 404
    expect tom.delete("{lab}/staff/ann").status() == 204
    expect ann.get(run).status() == 404

    signed = tom.post("{run}/sign-off", "")
    expect signed.status() == 200 and signed.text_at("signed.by") == "tom"
    expect signed.text_at("created.by") == "ann"
    expect signed.text_at("solutions.2.readings.0.recorded.by") == "ann"
  })
}

test "a correction and a transfer that are recorded at the same time both count" with scenarios {
  with_server(() => {
    (ann, tom, run) = run_after_two_steps(fill: "105")
    entries = [correction_json(1, fill: "100.5"), transfer_json(3, 1)]
    simulate(only: [], () => {
      _ = tasks.map_index(2, at => enter([ann, tom][at], run, entries[at]))
    })

    record = record_of(tom, run)
    expect figures(record, 1) == "20000/201 ± 0.7540%, 80.5 mL"
    expect figures(record, 3) == "2000/201 ± 0.8613%, 100 mL"
  })
}

test "of two corrections at the same time, the later one replaces the other" with scenarios {
  with_server(() => {
    (ann, tom, run) = run_after_two_steps(fill: "105")
    entries = [correction_json(1, fill: "101"), correction_json(1, fill: "102")]
    simulate(only: [], () => {
      _ = tasks.map_index(2, at => enter([ann, tom][at], run, entries[at]))
    })

    made = record_of(tom, run).solutions[1]
    replaced = made.corrections.map(it => it.was.filled_ml)
    if made.corrections[0].recorded.by == "ann" {
      expect replaced == [105, 101] and made.made_by?.filled_ml == 102
    } else {
      expect replaced == [105, 102] and made.made_by?.filled_ml == 101
    }
  })
}

test "when several people record the same step at once, it counts once" with scenarios {
  with_server(() => {
    ann = sign_up("ann")
    lab = found_lab(ann, "Water")
    people = [ann, hire(ann, lab, "tom"), hire(ann, lab, "uma")]
    run = start_run(ann, lab, lead())
    step = next_step(ann, run)
    simulate(only: [], () => {
      statuses = tasks.map_index(3, at => people[at].post("{run}/entries", step).status())
      expect statuses.sorted() == [201, 409, 409]
    })

    expect ann.get("{run}/entries").int_at("entries.size") == 1
  })
}

test "different entries that are sent at once are all recorded" with scenarios {
  with_server(() => {
    ann = sign_up("ann")
    run = start_run(ann, found_lab(ann, "Water"), lead())
    follow_plan(ann, run)
    entries = [reading(2, 10), reading(4, 0.3), reading(5, 0.1)]
    simulate(only: [], () => {
      statuses =
        tasks.map_index(3, at => ann.post("{run}/entries", json.encode(entries[at])).status())
      expect statuses == [201, 201, 201]
    })

    record = json.decode<Record>(ann.get("{run}/record").body)
    expect record.solutions.map(it => it.reading) == [none, none, 10, none, 0.3, 0.1]
    expect record.solutions.flat_map(it => it.readings.map(shown => shown.entry)).sorted()
      == [6, 7, 8]
  })
}

test "a rejection isn't lost to a transfer that's recorded at the same time" with scenarios {
  with_server(() => {
    ann = sign_up("ann")
    run = start_run(ann, found_lab(ann, "Water"), lead())
    expect ann.post("{run}/entries", next_step(ann, run)).status() == 201
    entries: List<Text> = [next_step(ann, run), json.encode(rejection(1))]
    statuses = simulate(only: [], () => {
      tasks.map_index(2, at => ann.post("{run}/entries", entries[at]).status())
    })

    record = ann.get("{run}/record")
    expect statuses[1] == 201 and record.text_at("solutions.1.standing") == "rejected"
    if statuses[0] == 201 {
      expect record.text_at("solutions.2.standing") == "rejected"
    } else {
      expect statuses[0] == 409 and record.int_at("solutions.size") == 2
    }
  })
}

test "an acknowledged step survives a crash, and a retried one counts once" with scenarios {
  with_server(() => {
    ann = sign_up("ann")
    run = start_run(ann, found_lab(ann, "Water"), lead())
    step = next_step(ann, run)
    retrying = ann.with_header("idempotency-key", "first-step")
    reply = simulate(() => retrying.post("{run}/entries", step))

    power_loss()
    start([])
    saved = ann.get("{run}/entries").int_at("entries.size")
    expect ann.get(run).int_at("steps.size") == 5 - saved
    if reply.end is :status(201) { expect saved == 1 }

    expect retrying.post("{run}/entries", step).status() == 201
    expect ann.get("{run}/entries").int_at("entries.size") == 1
  })
}

// Returns a run that's ready to be signed off, since the stock itself meets its only target.
fn confirmed_run(manager: TestClient, lab: Str, name: Str) -> Text {
  var setup = lead_for([1000])
  setup.stock.volume_ml = 100
  run = start_run(manager, lab, setup, name)
  expect manager.post("{run}/entries", json.encode(reading(0, 1000))).status() == 201
  run
}

test "of a sign-off and a rejection at the same time, only one is accepted" with scenarios {
  with_server(() => {
    ann = sign_up("ann")
    run = confirmed_run(ann, found_lab(ann, "Water"), "Lead")
    posts: List<(Text, Text)> = [("sign-off", ""), ("entries", json.encode(rejection(0)))]
    statuses = simulate(only: [], () => {
      tasks.map_index(2, at => ann.post("{run}/{posts[at].0}", posts[at].1).status())
    })

    record = json.decode<Record>(ann.get("{run}/record").body)
    if record.signed is none {
      expect statuses == [409, 201] and record.solutions[0].standing is :rejected
    } else {
      expect statuses == [200, 409] and record.solutions[0].standing is :trusted
    }
  })
}

fn set_up_customer(name: Str) -> Customer {
  (manager, spare) = (sign_up(name), log_in(name))
  lab = found_lab(manager, "{name}'s laboratory")
  (technician, leaver) = (hire(manager, lab, "{name}-tech"), hire(manager, lab, "{name}-leaver"))
  run = start_run(manager, lab, lead(), "{name}'s run")
  expect technician.post("{run}/entries", next_step(technician, run)).status() == 201
  signed = confirmed_run(manager, lab, "{name}'s signed run")
  expect manager.post("{signed}/sign-off", "").status() == 200
  _ = confirmed_run(manager, lab, "{name}'s confirmed run")
  Customer {
    people: [manager, technician],
    leavers: [
      (spare, spare.new_request("POST", "/logout", "")),
      (leaver, manager.new_request("DELETE", "{lab}/staff/{name}-leaver", "")),
    ],
  }
}

test "each route keeps customers apart" with scenarios {
  set_time_limit(5m)

  // An account belongs to no one laboratory, so a manager may appoint anyone by name.
  access_test.run(with_server, set_up_customer, [
    :shared_input("PUT /labs/:lab/staff/:name", "name"),
  ])
}

test "an outsider can't tell that a laboratory has started a run" with scenarios {
  set_time_limit(5m)
  two_worlds.run(with_server, worlds => {
    (ann, bo) = (sign_up("ann"), sign_up("bo"))
    lab = found_lab(ann, "Water")

    // Bo's own run shows the test which writes to try against Ann's.
    own = confirmed_run(bo, found_lab(bo, "Soil"), "Zinc")
    expect bo.post("{own}/sign-off", "").status() == 200
    _ = worlds.secretly(
      owner: ann,
      outsiders: [bo, anonymous()],
      () => ann.post("{lab}/runs", new_run("Lead", lead())),
    )
  })
}

test "an outsider can't tell that an entry has been recorded" with scenarios {
  set_time_limit(5m)
  two_worlds.run(with_server, worlds => {
    (ann, bo) = (sign_up("ann"), sign_up("bo"))
    lab = found_lab(ann, "Water")
    (leaver, run) = (hire(ann, lab, "tom"), confirmed_run(ann, lab, "Lead"))
    expect ann.delete("{lab}/staff/tom").status() == 204

    own = confirmed_run(bo, found_lab(bo, "Soil"), "Zinc")
    expect bo.post("{own}/sign-off", "").status() == 200
    _ = worlds.secretly(
      owner: ann,
      outsiders: [bo, leaver],
      () => ann.post("{run}/entries", json.encode(rejection(0))),
    )
  })
}

test "no sequence of requests breaks a rule" (seed: request_search.Seed) with scenarios {
  set_time_limit(5m)
  request_search.run(with_server, seed, set_up_customer)
}
