// What several modules' tests share.
import json
import ./bench { Action, Bench, Draw, Measured, Reading, Rejection, Transfer }
import ./change { Correction, EntryAction }
import ./guide { Guide }
import ./run { Run, Stamp }
import ./setup {
  Flask, FlaskCount, Limit, Milliliters, Pipette, PositiveVolume, Setup, Strength, Target, Volume,
}

pub const lead_json = """
  \{
    "unit": "mg/L",
    "stock": \{"name": "Lead, lot 7", "strength": 1000, "uncertainty_percent": 0.2, "volume_ml": 50},
    "pipettes": [
      \{"name": "P1000", "min_ml": 0.1, "max_ml": 1, "step_ml": 0.002, "tolerance_ml": 0.008},
      \{"name": "5 mL", "min_ml": 5, "max_ml": 5, "tolerance_ml": 0.015},
      \{"name": "10 mL", "min_ml": 10, "max_ml": 10, "tolerance_ml": 0.02}
    ],
    "flasks": [
      \{"size_ml": 50, "count": 2, "tolerance_ml": 0.06},
      \{"size_ml": 100, "count": 6, "tolerance_ml": 0.1}
    ],
    "targets": [
      \{"strength": 10, "volume_ml": 60},
      \{"strength": 0.2, "volume_ml": 60},
      \{"strength": 0.1, "volume_ml": 60}
    ],
    "target_tolerance_percent": 1,
    "reading_tolerance_percent": 5
  }
  """

pub fn lead() -> Setup {
  json.try_decode<Setup>(lead_json) else panic("the sample is valid")
}

pub fn lead_for(strengths: [Strength]) -> Setup {
  Setup { ..lead(), targets: strengths.map(strength => Target { strength, volume_ml: 60 }) }
}

// Just the two fixed pipettes and some 100 mL flasks, with 100 mL of stock.
pub fn bulbs_for(strengths: [Strength], flasks: FlaskCount = 6) -> Setup {
  var setup = Setup {
    ..lead(),
    pipettes: lead().pipettes[1..],
    flasks: [Flask { size_ml: 100, count: flasks, tolerance_ml: 0.1 }],
    targets: strengths.map(strength => Target { strength, volume_ml: 50 }),
  }

  setup.stock.volume_ml = 100
  setup
}

pub fn bulb(name: Str, ml: PositiveVolume, tolerance_ml: Volume) -> Pipette {
  Pipette { name, min_ml: ml, max_ml: ml, step_ml: none, tolerance_ml }
}

pub fn target_of(strength: Strength, limit: Limit? = none) -> Target {
  Target { strength, volume_ml: 50, max_uncertainty_percent: limit }
}

// The 10 mL bulb and any `others`, eight 100 mL flasks, and a target tolerance of 2%.
pub fn one_bulb(targets: [Target], others: List<Pipette> = []) -> Setup {
  Setup {
    ..bulbs_for([1], flasks: 8),
    pipettes: lead().pipettes[2..] + others,
    targets,
    target_tolerance_percent: 2,
  }
}

fn bulb_draws(volumes_ml: [Int]) -> List<Draw> {
  volumes_ml.map(ml => Draw { pipette: "{ml} mL", volume_ml: Milliliters(ml) })
}

// Returns the transfer that takes one filling of each of these fixed pipettes up to 100 mL.
pub fn by_bulbs(solution: Size, source: Size, volumes_ml: [Int]) -> Action {
  draws = bulb_draws(volumes_ml)
  :transfer(Transfer { solution, source, draws, flask_ml: 100, filled_ml: 100 })
}

// Takes `drawn_ml` with the 10 mL bulb, or with the 5 mL one if that's all that's drawn.
pub fn dilution(
  solution: Size,
  source: Size,
  drawn_ml: Size,
  flask_ml: PositiveVolume,
  filled_ml: PositiveVolume? = none,
) -> Action {
  draws = bulb_draws(if drawn_ml == 5 { [5] } else { List.filled(drawn_ml / 10, 10) })
  :transfer(Transfer { solution, source, draws, flask_ml, filled_ml: filled_ml else flask_ml })
}

pub fn flasks_of(count: FlaskCount, size_ml: PositiveVolume) -> Flask {
  Flask { size_ml, count, tolerance_ml: 0.1 }
}

// Solution 1, with 20000/201 mg/L and an uncertainty of 0.754%.
pub fn overfill() -> Action {
  :transfer(Transfer { ..tenfold(Bench(lead()), 0), filled_ml: 100.5 })
}

// Three tenfold steps, and a branch that uses both pipettes again.
pub fn branching_series() -> List<Action> {
  [
    by_bulbs(1, 0, [10]),
    by_bulbs(2, 1, [10]),
    by_bulbs(3, 2, [10]),
    by_bulbs(4, 1, [5]),
    by_bulbs(5, 4, [10, 10, 5]),
  ]
}

// Returns the transfer that takes 10 mL of `source` up to 100 mL.
pub fn tenfold(bench: Bench, source: Size) -> Transfer {
  draws: List<Draw> = [Draw { pipette: "10 mL", volume_ml: 10 }]
  Transfer { solution: bench.solutions.size, source, draws, flask_ml: 100, filled_ml: 100 }
}

// Returns a bench on which each of `sources` has been diluted tenfold, in turn.
pub fn bench_from(sources: [Size]) -> Bench {
  var bench = Bench(lead())
  for source in sources { bench.apply(:transfer(tenfold(bench, source))) }
  bench
}

pub fn rejection(solution: Size) -> Action { :reject(Rejection { solution, reason: "cloudy" }) }

pub fn reading(solution: Size, strength: Measured) -> Action {
  :reading(Reading { solution, strength })
}

pub fn correction(
  solution: Size,
  volumes_ml: [Int],
  filled_ml: PositiveVolume = 100,
) -> Correction {
  Correction { solution, draws: bulb_draws(volumes_ml), filled_ml, reason: "mistyped" }
}

// Returns the entries that a client would make by sending these actions.
pub fn entered(actions: [Action]) -> List<EntryAction> {
  actions.map(action => {
    json.try_decode<EntryAction>(json.encode(action)) else panic("any action can be sent")
  })
}

pub fn stamp() -> Stamp { Stamp { by: "ann", at: Moment.epoch() } }

pub fn record_all(edit run: Run, actions: [Action]) {
  for action in actions { run.record(:act(action)) }
}

pub fn expect_each_step_needed(run: Run) {
  (guide, end) = (Guide("id", run), run.plan.outcome(run.bench))
  standards = guide.targets.filter_map(it => it.expected?.solution)
  for made in guide.steps.filter_map(it => it.expected?.solution) {
    expect standards.any(it => it == made or end.ancestors(it).has(made))
  }
}
