import ./samples { bench_from, rejection, tenfold }

fn with_draws(bench: Bench, pipette: Name, volume_ml: PositiveVolume, times: Size = 1) -> Transfer {
  Transfer { ..tenfold(bench, stock), draws: List.filled(times, Draw { pipette, volume_ml }) }
}

test "a source can be drawn to its last drop, and no further" {
  var bench = bench_from([])
  bench.apply(:transfer(with_draws(bench, "10 mL", 10, times: 5)))
  expect bench.solutions[stock].left_ml == 0
  expect bench.apply(:transfer(with_draws(bench, "P1000", 0.1))) fails :not_enough_left
}

test "a pipette's range includes its ends" {
  var bench = bench_from([])
  bench.apply(:transfer(with_draws(bench, "P1000", 0.1)))
  bench.apply(:transfer(with_draws(bench, "P1000", 1)))
  expect bench.apply(:transfer(with_draws(bench, "P1000", 0.0999))) fails :outside_pipette_range
  expect bench.apply(:transfer(with_draws(bench, "P1000", 1.0001))) fails :outside_pipette_range
  expect bench.apply(:transfer(with_draws(bench, "P20", 1))) fails :unknown_pipette
}

test "a flask takes only what it can hold" {
  var bench = bench_from([stock])
  sixty = Transfer { ..with_draws(bench, "10 mL", 10, times: 6), source: 1 }
  expect bench.apply(:transfer(Transfer { ..sixty, flask_ml: 50 })) fails :flask_too_small
  expect bench.apply(:transfer(Transfer { ..sixty, flask_ml: 99 })) fails :unknown_flask
  expect bench.apply(:transfer(Transfer { ..sixty, filled_ml: 59 })) fails :impossible_fill
  expect bench.apply(:transfer(Transfer { ..sixty, filled_ml: 110.0001 })) fails :impossible_fill
  bench.apply(:transfer(Transfer { ..sixty, filled_ml: 110 }))
}

test "a flask is free again once it's emptied or its solution is rejected" {
  var bench = bench_from([stock, 1, 1, 1, 1, 1])
  expect bench.apply(:transfer(tenfold(bench, 1))) fails :no_free_flask
  bench.apply(each(rejection(2), :discard(Discard { solution: 2 })))
  bench.apply(:transfer(tenfold(bench, 1)))
}

test "a step can't be recorded twice" {
  var bench = bench_from([])
  step = tenfold(bench, stock)
  bench.apply(:transfer(step))
  expect bench.apply(:transfer(step)) fails :wrong_number
}

test "a spill can't add liquid" {
  var bench = bench_from([stock])
  bench.apply(:spill(Spill { solution: 1, left_ml: 9 }))
  expect bench.apply(:spill(Spill { solution: 1, left_ml: 10 })) fails :not_enough_left
  expect bench.apply(:transfer(tenfold(bench, 1))) fails :not_enough_left
  expect bench.apply(:spill(Spill { solution: 2, left_ml: 0 })) fails :unknown_solution
}

test "a rejection reaches grandchildren through an empty flask, and spares cousins" {
  var bench = bench_from([stock, stock, 1, 2, 3])
  bench.apply(:discard(Discard { solution: 3 }))
  bench.apply(rejection(1))
  expect bench.solutions.map(it => it.is_rejected) == [false, true, false, true, false, true]
  expect bench.apply(:transfer(tenfold(bench, 5))) fails :rejected_solution
  expect bench.apply(:reading(Reading { solution: 5, strength: 1 })) fails :rejected_solution
}
