// Realistic setups for the tests that draw their input.
import random
import ./bench { Bench, Draw, Transfer, stock }
import ./samples { flasks_of, lead, p1000, two_bulb_setup }
import ./setup {
  Concentration, Flask, Limit, Milliliters, Percentage, Pipette, PositiveVolume, Setup, Strength,
  Target,
}
import ./strength
import ./uncertainty

pub fn pick<T: Copy>(edit rng: random.Rng, choices: [T]) -> T { choices[rng.below(choices.size)] }

fn random_setup(edit rng: random.Rng) -> Setup {
  var setup = lead()
  var pipettes = List<Pipette>(), flasks = List<Flask>()
  volumes: List<PositiveVolume> = [0.5, 1, 2, 3, 5, 10, 20, 25]
  for _ in 0..=rng.below(5) {
    ml = pick(edit rng, volumes)
    pipettes.push_unique(Pipette {
      name: "{ml}",
      min_ml: ml,
      max_ml: ml,
      step_ml: none,
      tolerance_ml: 0.01,
    })
  }

  if rng.below(3) == 0 { pipettes.push(p1000) }
  sizes: List<PositiveVolume> = [10, 25, 50, 100, 200, 250, 500, 1000]
  for _ in 0..=rng.below(5) {
    size_ml = pick(edit rng, sizes)
    if flasks.any(flask => flask.size_ml == size_ml) { continue }
    flasks.push(Flask { size_ml, count: 1 + rng.below(6), tolerance_ml: 0.1 })
  }

  Setup { ..setup, pipettes, flasks }
}

pub fn limit_above(percent: F64) -> Limit? {
  Limit.of(try Percentage.from_float(percent + 1e-9, :ceiling))
}

// Makes some solutions at random, and returns a setup that asks for about half of them. So it can
// be done, though the planner isn't told how. With limits, most targets get the tightest that
// would do.
pub fn feasible_setup(seed: Int, has_limits: Bool = false) -> Setup? {
  var rng = random.new(seed)
  var bench = Bench(random_setup(edit rng))
  for _ in 0..10 {
    pipette = pick(edit rng, bench.setup.pipettes)
    flask_ml = pick(edit rng, bench.setup.flasks).size_ml
    solution = bench.solutions.size
    draws = List.filled(1 + rng.below(2), Draw { pipette: pipette.name, volume_ml: pipette.max_ml })
    transfer = Transfer {
      solution,
      source: rng.below(solution),
      draws,
      flask_ml,
      filled_ml: flask_ml,
    }

    bench.apply(:transfer(transfer)) catch _ { continue }
  }

  variances = uncertainty.variances(bench)
  var targets = List<Target>()
  for number, exact in strength.exact(bench) {
    volume_ml = bench.solutions[number].left_ml.div(1 + rng.below(2), :floor)
    wanted = Concentration.from_float(exact.to_float(), :half_even) else continue
    if number == stock or volume_ml == 0 or wanted < 0.000001 or rng.below(2) == 0 { continue }
    limit = if has_limits and rng.below(5) > 0 {
      limit_above(uncertainty.expanded_percent(variances[number]))
    } else {
      none
    }

    targets.push(Target { strength: wanted, volume_ml, max_uncertainty_percent: limit })
  }

  if targets.is_empty() { return none }
  setup = Setup { ..bench.setup, targets }
  if setup.has_overlapping_targets() { none } else { setup }
}

// Round strengths, which the glassware and the stock may not stretch to.
pub fn crowded_setup(edit rng: random.Rng) -> Setup {
  var strengths: List<Strength> = [500, 200, 100, 50, 25, 20, 10, 5, 2, 1, 0.5, 0.2, 0.1, 0.01]
  rng.shuffle(edit strengths)
  volumes: List<PositiveVolume> = [5, 10, 25, 50]
  var setup = random_setup(edit rng)
  setup.stock.volume_ml = pick(edit rng, volumes)
  setup.targets = strengths.first_items(2 + rng.below(7)).map(wanted => {
    Target { strength: wanted, volume_ml: pick(edit rng, volumes) }
  })

  setup
}

// So few flasks that a standard often holds one which another target needs.
pub fn cramped_setup(edit rng: random.Rng) -> Setup {
  var strengths: List<Strength> = [400, 200, 100, 50, 20, 10, 5, 2, 1]
  rng.shuffle(edit strengths)
  sizes: List<PositiveVolume> = [25, 50]
  var setup = two_bulb_setup(strengths.first_items(3 + rng.below(2)))
  setup.flasks = sizes.map(size_ml => flasks_of(2, size_ml))
  for at, edit target in setup.targets { target.volume_ml = sizes[at % 2] }
  setup
}

// Up to 12 transfers, with mixed pipettes, and some fills that are off the mark.
pub fn random_bench(edit rng: random.Rng) -> Bench {
  var bench = Bench(Setup { ..lead(), flasks: lead().flasks.map(it => Flask { ..it, count: 20 }) })
  for solution in 1..=12 {
    draws = List.filled_by(1 + rng.below(4), _ => {
      pipette = pick(edit rng, bench.setup.pipettes)
      Draw { pipette: pipette.name, volume_ml: pick(edit rng, [pipette.min_ml, pipette.max_ml]) }
    })

    flask_ml = pick(edit rng, bench.setup.flasks).size_ml
    filled_ml = flask_ml + Milliliters(0.4) * pick(edit rng, [0, 0, -1, 3])
    source = rng.below(solution)
    bench.apply(:transfer(Transfer { solution, source, draws, flask_ml, filled_ml })) catch _ {
      break
    }
  }

  bench
}
