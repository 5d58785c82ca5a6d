import random
import ./bench { stock }
import ./random_setups { random_bench }
import ./sample_runs { record_all, run_for }
import ./samples {
  branching_series, bulb, bulb_5, lead, reading, rejection, transfer, two_bulb_setup,
}

test "the record follows the amounts that were really used" {
  var run = run_for(lead())
  run.record(:act(transfer(1, stock)))
  run.record(:act(transfer(2, 1, filled_ml: 100.5)))
  record = Record(run, [])
  expect record.standards.map(standard => standard.solution) == [2, none, none]

  // By hand: 2 × √(0.1² + ((0.2 + 0.2)² + 0.1² + (0.6 / 1.005)²) / 3).
  made = record.solutions[2]
  expect made.ancestry == [1, 0] and made.exact_strength == "2000/201"
  expect made.uncertainty_percent.to_fixed(3) == "0.861"
}

test "solutions that are rejected or in doubt stay in the record" {
  var run = run_for(lead())
  for at, source in [stock, 1, stock, 3] { run.record(:act(transfer(at + 1, source))) }
  run.record(:act(rejection(1)))
  run.record(:act(reading(3, 120)))
  expect Record(run, []).solutions.map(solution => solution.standing)
    == [:trusted, :rejected, :rejected, :in_doubt, :in_doubt]
}

fn budget_of(record: Record, number: Size) -> (Text, Text, List<Text>) {
  budget = record.solutions[number].budget
  pipettes = budget.pipettes.map(it => Text("{it.pipette}: {it.percent.to_fixed(4)}"))
  (budget.stock_percent.to_fixed(4), budget.fills_percent.to_fixed(4), pipettes)
}

test "a budget has the pipettes in a solution's ancestry, in the setup's order" {
  var run = run_for(two_bulb_setup([1]))
  record_all(edit run, branching_series())
  record = Record(run, [])
  expect budget_of(record, stock) == ("0.2000", "0.0000", [])
  expect budget_of(record, 3) == ("0.2000", "0.2000", ["10 mL: 0.6928"])
  expect budget_of(record, 4) == ("0.2000", "0.1633", ["5 mL: 0.3464", "10 mL: 0.2309"])
}

test "a pipette with no tolerance is still in the budget" {
  setup = Setup { ..two_bulb_setup([100]), pipettes: [bulb_5, bulb("10 mL", 10, 0)] }
  var run = run_for(setup)
  run.record(:act(transfer(1, stock)))
  expect budget_of(Record(run, []), 1) == ("0.2000", "0.1155", ["10 mL: 0.0000"])
}

test "the squares in a budget add up to that of the uncertainty" (seed: Int) {
  var rng = random.new(seed)
  bench = random_bench(edit rng)
  var run = run_for(bench.setup)
  for solution in bench.solutions { run.record(:act(:transfer(solution.made_by else continue))) }

  for shown in Record(run, []).solutions {
    Budget { stock_percent, fills_percent, pipettes } = shown.budget
    squares = stock_percent.powi(2) + fills_percent.powi(2) + pipettes.sum(it => it.percent.powi(2))
    expect (squares / shown.uncertainty_percent.powi(2) - 1).abs() < 1e-12

    draws = (shown.ancestry + [shown.solution])
      .filter_map(number => bench.solutions[number].made_by)
      .flat_map(transfer => transfer.draws)
    used = bench.setup.pipettes.filter(pipette => draws.any(draw => draw.pipette == pipette.name))
    expect pipettes.map(it => it.pipette) == used.map(it => Text(it.name))
  }
}
