import ./bench { stock }
import ./samples { bench_from, reading, rejection, setup_for, spill, target_of, transfer }

// The first target is 60 mL of 10 mg/L, which is two tenfold dilutions of the stock.
fn first_standard(bench: Bench) -> Size? { assess(bench).standards[0] }

test "a standard is lost to a spill, a failed reading or a rejection" {
  var bench = bench_from([stock, 1])
  bench.apply(spill(2, 60))
  expect assess(bench).standards == [2, none, none]
  bench.apply(each(spill(2, 59.9), reading(2, 12), reading(1, 120), rejection(1)))
  expect first_standard(bench) is none
}

test "a small overfill still meets the target, and a large one doesn't" {
  var bench = bench_from([stock])
  bench.apply(transfer(2, 1, filled_ml: 101.1))
  expect first_standard(bench) is none
  bench.apply(transfer(3, 1, filled_ml: 101))
  expect first_standard(bench) == 3
}

test "a reading is compared with the calculated strength, and the latest one counts" {
  var bench = bench_from([])
  bench.apply(transfer(1, stock, filled_ml: 110))
  bench.apply(reading(1, 100))
  expect assess(bench).verdicts == [:unread, :failed]
  bench.apply(reading(1, 91))
  expect assess(bench).verdicts == [:unread, :passed]
}

test "a solution that has passed is preferred to one that hasn't been read" {
  var bench = bench_from([stock, 1, 1])
  bench.apply(reading(3, 10))
  expect first_standard(bench) == 3
}

test "a standard is confirmed by its own reading, and is unread until then" {
  var bench = bench_from([stock, 1, 2, 3])
  bench.apply(reading(4, 0.1))
  assessed = assess(bench)
  expect [0, 1, 2].map(target => assessed.confirmed_standard(target)) == [none, none, 4]
  expect assessed.confirmed() == [4] and assessed.unread() == [2]
}

test "a solution that's over the limit isn't the standard, even if it alone has passed" {
  var bench = Bench(setup_for([target_of(100, limit: 0.5), target_of(10)]))
  for action in [
    transfer(1, stock, filled_ml: 100.5),
    reading(1, 100),
    transfer(2, stock),
    transfer(3, 1),
  ] {
    bench.apply(action)
  }

  bench.apply(transfer(4, stock, filled_ml: 99))
  expect assess(bench).standards == [2, 3]
  expect assess(bench).too_uncertain(bench) == [[1, 4], []]
}

test "a solution is only too uncertain if nothing else stops it from being the standard" {
  var bench = Bench(setup_for([target_of(100, limit: 0.5)]))
  bench.apply(transfer(1, stock, filled_ml: 100.5))
  expect assess(bench).too_uncertain(bench) == [[1]]
  bench.apply(each(spill(1, 49), reading(1, 80), reading(stock, 800), rejection(1)))
  expect assess(bench).too_uncertain(bench) == [[]]
}
