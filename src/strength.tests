import ./bench { stock }
import ./samples { bench_from, discard, spill, transfer }

test "an overfill carries down to what's made from it, and a spill changes no strength" {
  var bench = bench_from([])
  bench.apply(transfer(1, stock, filled_ml: 101))
  bench.apply(spill(1, 20))
  bench.apply(transfer(2, 1))
  expect exact(bench).map(it => it.lowest_terms()) == ["1000", "10000/101", "1000/101"]
}

test "a long series stays exact" {
  var bench = bench_from([])
  for source in 0..50 {
    bench.apply(transfer(source + 1, source))
    bench.apply(discard(source))
  }

  expect exact(bench)[50].lowest_terms() == "1/1{"0".repeat(47)}"
}
