import random
import ./bench { stock }
import ./random_setups { random_bench }
import ./samples { bulb, setup_for, target_of, transfer }
import ./setup { Flask }

// Makes the same solutions for a target that has this limit.
fn is_allowed(made: Bench, number: Size, limit: Limit) -> Bool {
  target = target_of(1, limit)
  var bench = Bench(Setup { ..made.setup, targets: [target] })
  for solution in made.solutions { bench.apply(:transfer(solution.made_by else continue)) }
  ExactUncertainties(bench).allow(bench, number, target)
}

test "a limit is compared with the uncertainty that the record shows" (seed: Int) {
  var rng = random.new(seed)
  bench = random_bench(edit rng)
  for number, variance in uncertainty.variances(bench) {
    percent = uncertainty.expanded_percent(variance)
    above = Percentage.from_float(percent + 1e-9, :ceiling) else panic("it fits")
    below = Percentage.from_float(percent - 1e-9, :floor) else panic("it fits")
    if above < 100 { expect is_allowed(bench, number, above) }
    if below < 100 { expect not is_allowed(bench, number, below) }
  }
}

test "an uncertainty that's equal to its limit is within it" {
  var setup = setup_for([target_of(100)], [bulb("10 mL", 10, 0.024)])
  setup.flasks[0].tolerance_ml = 0.18
  var bench = Bench(setup)
  bench.apply(transfer(1, stock))
  expect is_allowed(bench, stock, 0.2) and not is_allowed(bench, stock, 0.199)
  expect is_allowed(bench, 1, 0.4) and not is_allowed(bench, 1, 0.399)
}

test "an uncertainty is over its limit even by less than a float can show" {
  var setup = Setup {
    ..setup_for([target_of(0.1)]),
    pipettes: [bulb("perfect", 10, 0)],
    flasks: [Flask { size_ml: 100_000, count: 1, tolerance_ml: 0.0001 }],
  }

  setup.stock.uncertainty_percent = 50
  var bench = Bench(setup)
  bench.apply(transfer(1, stock, setup.pipettes, flask_ml: 100_000))
  expect uncertainty.expanded_percent(uncertainty.variances(bench)[1]) == 50
  expect not is_allowed(bench, 1, 50)
}
