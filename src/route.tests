import ./assessment { assess }
import ./bench { Bench }
import ./samples { bulb_10, flasks_of, lead, lead_for }
import ./setup { Flask, Pipette, Strength }

// Returns the best route to the first target, as each volume that's drawn and its flask's size.
fn best(setup: Setup) -> List<(Milliliters, Milliliters)>? {
  bench = Bench(setup)
  goal = Goal { target: setup.targets[0], flask_costs: setup.flasks.map(_ => 0.0), route_count: 1 }
  routes = search(setup, Draft(bench, assess(bench)), goal)
  (try routes.first()).dilutions.map(dilution => {
    (dilution.aliquot.volume_ml, Milliliters(setup.flasks[dilution.flask].size_ml))
  })
}

test "a strong target is made straight from the stock" {
  expect best(lead_for([50])) == [(5, 100)]
  expect best(lead_for([107])) == [(10.7, 100)]
}

// One graduated pipette and one flask, so that there's no room for an intermediate.
fn one_transfer_to(strength: Strength) -> Setup {
  Setup {
    ..lead_for([strength]),
    pipettes: [Pipette { name: "G10", min_ml: 1, max_ml: 10, step_ml: 0.1, tolerance_ml: 0.05 }],
    flasks: [Flask { size_ml: 100, count: 1, tolerance_ml: 0.1 }],
  }
}

test "a volume is found even if equal fillings can't make it up" {
  expect best(Setup { ..one_transfer_to(125), target_tolerance_percent: 0.5 }) == [(12.5, 100)]
}

test "a source that's a little short is used, if that's within tolerance" {
  var setup = one_transfer_to(200)
  setup.stock.volume_ml = 19.8
  expect best(setup) == [(19.8, 100)]
}

test "a small draw is avoided where the tolerance is tight" {
  expect best(Setup { ..lead_for([2]), target_tolerance_percent: 10 }) == [(0.2, 100)]
  expect best(lead_for([2]))?.size == 2
}

test "a very weak target takes several intermediates" {
  expect best(lead_for([0.000001])) is some(steps) and steps.size >= 4
}

test "a tolerance of zero is met exactly, or not at all" {
  expect best(Setup { ..lead_for([2.5]), target_tolerance_percent: 0 }) == [(5, 100), (5, 100)]
  expect best(Setup { ..lead_for([3.333333333]), target_tolerance_percent: 0 }) is none
}

test "an intermediate keeps out of the only flask that the target fits" {
  flasks = lead().flasks.map(flask => Flask { ..flask, count: 1 })
  expect best(Setup { ..lead_for([5]), flasks }) == [(5, 50), (5, 100)]
}

test "there's no route to a target that's stronger than the stock" {
  expect best(lead_for([1011])) is none
}

test "a route has at most eight dilutions" {
  flask = flasks_of(6, 100)
  expect best(Setup { ..lead_for([0.00001]), pipettes: [bulb_10], flasks: [flask] })?.size == 8
  expect best(Setup { ..lead_for([0.000001]), pipettes: [bulb_10], flasks: [flask] }) is none
}

test "a liter of solvent isn't spent on a little more precision" {
  flasks = lead().flasks + [Flask { size_ml: 1000, count: 1, tolerance_ml: 0.4 }]
  expect best(Setup { ..lead_for([10]), flasks, target_tolerance_percent: 3 }) == [(1, 100)]
}
