import random
import ./bench { stock }
import ./random_setups { random_bench }
import ./samples { bench_from, branching_series, bulb_10, bulb_5, transfer, two_bulb_setup }

fn uncertainties(bench: Bench) -> List<Text> {
  variances(bench).map(variance => expanded_percent(variance).to_fixed(3))
}

// These figures were worked out apart from this code.
test "uncertainty grows with each dilution" {
  expect uncertainties(bench_from([stock, 1])) == ["0.200", "0.327", "0.529"]
}

test "filling past the mark adds uncertainty" {
  var bench = bench_from([])
  bench.apply(transfer(1, stock, filled_ml: 101))
  expect uncertainties(bench)[1] == "1.294"
}

test "one pipette's errors add up, and different pipettes' are independent" {
  var bench = bench_from([])
  bench.apply(transfer(1, stock, [bulb_10, bulb_5, bulb_10]))
  expect uncertainties(bench)[1] == "0.304"
}

test "a pipette's error repeats throughout a solution's ancestry" {
  var bench = Bench(two_bulb_setup([1]))
  for action in branching_series() { bench.apply(action) }
  expect variances(bench).map(variance => expanded_percent(variance).to_fixed(4))
    == ["0.2000", "0.3266", "0.5292", "0.7483", "0.4899", "0.6524"]
}

// One thing that can be wrong. A pipette is the same one, wherever it's used.
type Fault = pipette(Pipette) | fill(solution: Size)

// The part of the stock's strength that a solution really has, if the fault is this part of its
// tolerance.
fn dilution_with(bench: Bench, number: Size, fault: Fault, part: F64) -> F64 {
  made = bench.solutions[number].made_by else return 1
  var drawn_ml = F64(made.drawn_ml()), filled_ml = F64(made.filled_ml)
  match fault {
    :pipette(pipette) => for draw in made.draws {
      if draw.pipette == pipette.name { drawn_ml += part * F64(pipette.tolerance_ml) }
    }
    :fill(solution) => if solution == number {
      flask = bench.setup.flask(made.flask_ml) else panic("it was accepted")
      filled_ml += part * (F64(flask.tolerance_ml) + (filled_ml - F64(flask.size_ml)).abs())
    }
  }

  dilution_with(bench, made.source, fault, part) * drawn_ml / filled_ml
}

test "an uncertainty is what each fault in the glassware would do to the strength" (seed: Int) {
  var rng = random.new(seed)
  bench = random_bench(edit rng)
  faults =
    bench.setup.pipettes.map(it => Fault.pipette(it)) + bench.numbers().map(it => Fault.fill(it))

  for number, variance in variances(bench) {
    from_glassware = faults.sum(fault => {
      ratio = dilution_with(bench, number, fault, 1e-4) / dilution_with(bench, number, fault, -1e-4)
      (ratio.ln() / 2e-4).powi(2) / 3
    })

    // The stock's 0.2% is two standard uncertainties.
    expect (variance / (0.001.powi(2) + from_glassware) - 1).abs() < 1e-6
  }
}
