// Tries the built server, with real sockets and files. It expects an empty folder, the program's
// path in PROGRAM, a free port in PORT, and its address in URL.
import exec
import json { Json }
import settings
import unix
import web
import /src/bench { Action, Draw, Reading, Transfer }
import /src/setup { Concentration, Flask, Limit, Milliliters, Pipette, Setup, Stock, Target }

data Login is Json { name: Text, password: Text }
data Joined is Json { token: Text }
pub data Created is Json { id: Text }
data NewRun is Json { name: Text, setup: Setup }
data Solution { ancestry: List<Int>, exact_strength: Text, readings: List<json.RawJson> }
data Record is Json { solutions: List<Solution> }

pub data Expected { uncertainty_percent: F64 }
pub data TargetView { progress: Text, expected: Expected? }
pub data Guide is Json { targets: List<TargetView> }

// Starts the server, and waits until it says that it's ready.
pub fn start() -> exec.Child {
  program = settings.program("PROGRAM") else panic("PROGRAM isn't set")
  options = exec.Start { output: :pipe, error: :inherit, overrides: exec.any_environment() }
  :started(server) = exec.start(program, options) else panic("the server didn't start")
  if Exec.stream(server, :output)?.next() is none { panic("the server didn't start") }
  server
}

// As many pipettes, flasks and targets as are allowed. The last target is stronger than the stock,
// so the planner has to try everything that it can.
pub fn largest_setup() -> Setup {
  Setup {
    unit: "mg/L",
    stock: Stock { name: "Lead", strength: 1000, uncertainty_percent: 0.2, volume_ml: 100_000 },
    pipettes: List.filled_by(16, at => Pipette {
      name: "{at}".pad_start(200),
      min_ml: 0.01,
      max_ml: Milliliters(9 + at),
      step_ml: 0.0001,
      tolerance_ml: 0.01,
    }),
    flasks: List.filled_by(12, at => {
      Flask { size_ml: Milliliters(100 + 10 * at), count: 10_000, tolerance_ml: 0.1 }
    }),
    targets: List.filled_by(20, at => {
      Target { strength: Concentration(0.002) * (1 << at), volume_ml: 50 }
    }),
    target_tolerance_percent: 0.01,
    reading_tolerance_percent: 5,
  }
}

// Starts a run, and records some readings of the stock. Then it records a chain of unplanned
// transfers, with amounts that don't cancel.
pub fn record_chain(
  api: web.Client,
  lab: Str,
  setup: Setup,
  length: Size,
  readings: Size = 0,
) -> Text {
  run = api.post_json<Created>("/labs/{lab}/runs", json.encode(NewRun { name: "Lead", setup })).id
  reading = json.encode(Action.reading(Reading { solution: 0, strength: setup.stock.strength }))
  for _ in 0..readings {
    _ = api.post_json<Created>("/labs/{lab}/runs/{run}/entries", reading)
  }

  draws = List.filled(10, Draw { pipette: "0".pad_start(200), volume_ml: 4.9999 })
  for source in 0..length {
    transfer = Transfer { solution: source + 1, source, draws, flask_ml: 100, filled_ml: 100.0003 }
    entry = json.encode(Action.transfer(transfer))
    _ = api.post_json<Created>("/labs/{lab}/runs/{run}/entries", entry)
  }

  run
}

// The strong targets can meet this limit and the weak ones can't, so every search is tried.
fn check_largest_with_limits(api: web.Client, lab: Str) {
  limit: Limit = 0.25
  var setup = largest_setup()
  setup.targets = setup.targets.map(target => Target { ..target, max_uncertainty_percent: limit })
  guide = api.post_json<Guide>("/labs/{lab}/runs", json.encode(NewRun { name: "Lead", setup }))
  standards = guide.targets.filter_map(target => target.expected)
  if standards.size < 12 { panic("a limit that can be met was missed") }
  if standards.any(it => it.uncertainty_percent > F64(limit)) {
    panic("a standard is over its limit")
  }
}

pub fn sign_up() -> web.Client { enter_by("/join") }

pub fn enter_by(route: Url) -> web.Client {
  url = settings.url("URL") else panic("URL isn't set")
  var api = web.Client { site: web.site(url) }
  login = Login { name: "ann", password: "a long password" }
  token = api.post_json<Joined>(route, json.encode(login)).token
  api.auth = web.bearer_from_secret(copy token, url)
  api
}

fn main() {
  var server = start()
  api = sign_up()
  lab = api.post_json<Created>("/labs", `{"name":"Water"}`).id

  check_largest_with_limits(api, lab)

  // Each transfer has every target planned again, so the longest chain gets just one.
  setup = largest_setup()
  _ = record_chain(api, lab, setup, 20)
  run = record_chain(api, lab, Setup { ..setup, targets: [setup.targets[19]] }, 200)

  record = api.get_json<Record>("/labs/{lab}/runs/{run}/record")
  if record.solutions[1].exact_strength != "499990000/1000003" { panic("a strength is wrong") }
  if record.solutions[200].ancestry.size != 200 { panic("an ancestry is wrong") }

  // The largest record. The stock meets its target, and all of the other entries are readings.
  stock_only = Setup {
    ..setup,
    targets: [Target { strength: 1000, volume_ml: 50, max_uncertainty_percent: 0.2 }],
  }

  full = record_chain(api, lab, stock_only, 200, readings: 1800)
  signed = api.post_json<json.RawJson>("/labs/{lab}/runs/{full}/sign-off", "\{}")
  if signed.decode<Record>().solutions[0].readings.size != 1800 { panic("a reading is missing") }

  _ = exec.stop(server, :kill, 10s)
  server = start()
  if api.get_json<json.RawJson>("/labs/{lab}/runs/{full}/record").text() != signed.text() {
    panic("the signed record changed when the server was killed")
  }

  if api.get_json<Record>("/labs/{lab}/runs/{run}/record") != record {
    panic("the record changed when the server was killed")
  }

  // On Windows, :term is a kill.
  stopped = exec.stop(server, :term, 10s)
  if stopped is not :exited(0) and Process.system() is not :windows {
    panic("the server didn't stop cleanly")
  }
}
