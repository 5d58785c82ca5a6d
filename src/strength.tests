import ./bench { Discard, Spill, Transfer, stock }
import ./samples { bench_from, tenfold }

test "an overfill carries down to what's made from it, and a spill changes no strength" {
  var bench = bench_from([])
  bench.apply(:transfer(Transfer { ..tenfold(bench, stock), filled_ml: 101 }))
  bench.apply(:spill(Spill { solution: 1, left_ml: 20 }))
  bench.apply(:transfer(tenfold(bench, 1)))
  expect exact(bench).map(it => it.lowest_terms()) == ["1000", "10000/101", "1000/101"]
}

test "a long series stays exact" {
  var bench = bench_from([])
  for source in 0..50 {
    bench.apply(:transfer(tenfold(bench, source)))
    bench.apply(:discard(Discard { solution: source }))
  }

  expect exact(bench)[50].lowest_terms() == "1/1{"0".repeat(47)}"
}
