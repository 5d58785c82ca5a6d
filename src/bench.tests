import ./samples { bench_from, bulb_10, discard, reading, rejection, spill, transfer, with_draws }

fn from_stock(solution: Size, pipette: Name, volume_ml: PositiveVolume) -> Action {
  with_draws(transfer(solution, stock), [Draw { pipette, volume_ml }])
}

test "a source can be drawn to its last drop, and no further" {
  var bench = bench_from([])
  bench.apply(transfer(1, stock, List.filled(5, bulb_10)))
  expect bench.solutions[stock].left_ml == 0
  expect bench.apply(from_stock(2, "P1000", 0.1)) fails :not_enough_left
}

test "a pipette's range includes its ends" {
  var bench = bench_from([])
  bench.apply(from_stock(1, "P1000", 0.1))
  bench.apply(from_stock(2, "P1000", 1))
  expect bench.apply(from_stock(3, "P1000", 0.0999)) fails :outside_pipette_range
  expect bench.apply(from_stock(3, "P1000", 1.0001)) fails :outside_pipette_range
  expect bench.apply(from_stock(3, "P20", 1)) fails :unknown_pipette
}

test "a flask takes only what it can hold" {
  var bench = bench_from([stock])
  sixty = List.filled(6, bulb_10)
  expect bench.apply(transfer(2, 1, sixty, flask_ml: 50, filled_ml: 100)) fails :flask_too_small
  expect bench.apply(transfer(2, 1, sixty, flask_ml: 99, filled_ml: 100)) fails :unknown_flask
  expect bench.apply(transfer(2, 1, sixty, filled_ml: 59)) fails :impossible_fill
  expect bench.apply(transfer(2, 1, sixty, filled_ml: 110.0001)) fails :impossible_fill
  bench.apply(transfer(2, 1, sixty, filled_ml: 110))
}

test "a flask is free again once it's emptied or its solution is rejected" {
  var bench = bench_from([stock, 1, 1, 1, 1, 1])
  expect bench.apply(transfer(7, 1)) fails :no_free_flask
  bench.apply(each(rejection(2), discard(2)))
  bench.apply(transfer(7, 1))
}

test "a step can't be recorded twice" {
  var bench = bench_from([])
  step = transfer(1, stock)
  bench.apply(step)
  expect bench.apply(step) fails :wrong_number
}

test "a spill can't add liquid" {
  var bench = bench_from([stock])
  bench.apply(spill(1, 9))
  expect bench.apply(spill(1, 10)) fails :not_enough_left
  expect bench.apply(transfer(2, 1)) fails :not_enough_left
  expect bench.apply(spill(2, 0)) fails :unknown_solution
}

test "a rejection reaches grandchildren through an empty flask, and spares cousins" {
  var bench = bench_from([stock, stock, 1, 2, 3])
  bench.apply(discard(3))
  bench.apply(rejection(1))
  expect bench.solutions.map(it => it.is_rejected) == [false, true, false, true, false, true]
  expect bench.apply(transfer(6, 5)) fails :rejected_solution
  expect bench.apply(reading(5, 1)) fails :rejected_solution
}
