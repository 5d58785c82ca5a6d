// The setups, actions and benches that several modules' tests share.
import json
import ./bench { Action, Bench, Discard, Draw, Measured, Reading, Rejection, Spill, Transfer }
import ./change { Correction, EntryAction }
import ./plan { Plan }
import ./setup {
  Flask, FlaskCount, Limit, Pipette, PositiveVolume, Setup, Stock, Strength, Target, Volume,
}

pub const lead_json = """
  \{
    "unit": "mg/L",
    "stock": \{"name": "Lead, lot 7", "strength": 1000, "uncertainty_percent": 0.2, "volume_ml": 50},
    "pipettes": [
      \{"name": "P1000", "min_ml": 0.1, "max_ml": 1, "step_ml": 0.002, "tolerance_ml": 0.008},
      \{"name": "5 mL", "min_ml": 5, "max_ml": 5, "tolerance_ml": 0.015},
      \{"name": "10 mL", "min_ml": 10, "max_ml": 10, "tolerance_ml": 0.02}
    ],
    "flasks": [
      \{"size_ml": 50, "count": 2, "tolerance_ml": 0.06},
      \{"size_ml": 100, "count": 6, "tolerance_ml": 0.1}
    ],
    "targets": [
      \{"strength": 10, "volume_ml": 60},
      \{"strength": 0.2, "volume_ml": 60},
      \{"strength": 0.1, "volume_ml": 60}
    ],
    "target_tolerance_percent": 1,
    "reading_tolerance_percent": 5
  }
  """

pub fn lead() -> Setup {
  json.try_decode<Setup>(lead_json) else panic("the sample is valid")
}

pub fn lead_for(strengths: [Strength]) -> Setup {
  Setup { ..lead(), targets: strengths.map(strength => Target { strength, volume_ml: 60 }) }
}

// The sample's pipettes.
pub const p1000 = Pipette {
  name: "P1000",
  min_ml: 0.1,
  max_ml: 1,
  step_ml: 0.002,
  tolerance_ml: 0.008,
}

pub const bulb_5 = bulb("5 mL", 5, 0.015)
pub const bulb_10 = bulb("10 mL", 10, 0.02)

pub fn bulb(name: Str, ml: PositiveVolume, tolerance_ml: Volume) -> Pipette {
  Pipette { name, min_ml: ml, max_ml: ml, step_ml: none, tolerance_ml }
}

pub fn flasks_of(count: FlaskCount, size_ml: PositiveVolume) -> Flask {
  Flask { size_ml, count, tolerance_ml: 0.1 }
}

pub fn target_of(strength: Strength, limit: Limit? = none) -> Target {
  Target { strength, volume_ml: 50, max_uncertainty_percent: limit }
}

// It has 100 mL of the sample's stock, 100 mL flasks, and a target tolerance of 2%.
pub fn setup_for(
  targets: [Target],
  pipettes: List<Pipette> = [bulb_10],
  flasks: FlaskCount = 8,
) -> Setup {
  Setup {
    ..lead(),
    stock: Stock { ..lead().stock, volume_ml: 100 },
    pipettes,
    flasks: [flasks_of(flasks, 100)],
    targets,
    target_tolerance_percent: 2,
  }
}

// The same with both bulbs, and a target tolerance of 1%.
pub fn two_bulb_setup(strengths: [Strength], flasks: FlaskCount = 6) -> Setup {
  targets = strengths.map(strength => target_of(strength))
  Setup { ..setup_for(targets, [bulb_5, bulb_10], flasks), target_tolerance_percent: 1 }
}

// It has 50 mL of stock and a target tolerance of 1%, and each target needs a whole flask.
pub fn whole_flask_setup(strengths: [Strength], flasks: FlaskCount) -> Setup {
  targets = strengths.map(strength => Target { strength, volume_ml: 100 })
  Setup { ..setup_for(targets, flasks: flasks), stock: lead().stock, target_tolerance_percent: 1 }
}

// One filling of each of these pipettes, to the top of its range.
fn full_draws(pipettes: [Pipette]) -> List<Draw> {
  pipettes.map(pipette => Draw { pipette: pipette.name, volume_ml: pipette.max_ml })
}

// By default it's a tenfold dilution, and its flask is filled to the mark.
pub fn transfer(
  solution: Size,
  source: Size,
  fillings: List<Pipette> = [bulb_10],
  flask_ml: PositiveVolume = 100,
  filled_ml: PositiveVolume? = none,
) -> Action {
  draws = full_draws(fillings)
  :transfer(Transfer { solution, source, draws, flask_ml, filled_ml: filled_ml else flask_ml })
}

// For a transfer whose pipettes aren't filled to the top.
pub fn with_draws(action: Action, draws: List<Draw>) -> Action {
  :transfer(made) = action else panic("only a transfer has draws")
  :transfer(Transfer { ..made, draws })
}

pub fn spill(solution: Size, left_ml: Volume) -> Action { :spill(Spill { solution, left_ml }) }

pub fn discard(solution: Size) -> Action { :discard(Discard { solution }) }

pub fn rejection(solution: Size) -> Action { :reject(Rejection { solution, reason: "cloudy" }) }

pub fn reading(solution: Size, strength: Measured) -> Action {
  :reading(Reading { solution, strength })
}

pub fn correction(
  solution: Size,
  fillings: [Pipette],
  filled_ml: PositiveVolume = 100,
) -> Correction {
  Correction { solution, draws: full_draws(fillings), filled_ml, reason: "mistyped" }
}

// Three tenfold steps, and a branch that uses both pipettes again.
pub fn branching_series() -> List<Action> {
  [
    transfer(1, 0),
    transfer(2, 1),
    transfer(3, 2),
    transfer(4, 1, [bulb_5]),
    transfer(5, 4, [bulb_10, bulb_10, bulb_5]),
  ]
}

// Returns a bench on which each of `sources` has been diluted tenfold, in turn.
pub fn bench_from(sources: [Size]) -> Bench {
  var bench = Bench(lead())
  for at, source in sources { bench.apply(transfer(at + 1, source)) }
  bench
}

// Returns the entries that a client would make by sending these actions.
pub fn entered(actions: [Action]) -> List<EntryAction> {
  actions.map(action => {
    json.try_decode<EntryAction>(json.encode(action)) else panic("any action can be sent")
  })
}

pub fn transfers(planned: Plan) -> List<Transfer> {
  planned.steps.filter_map(step => if step is :transfer(made) { made } else { none })
}
