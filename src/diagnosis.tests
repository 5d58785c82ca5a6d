import ./samples { bench_from, rejection }

// The stock makes 1 and 2, 1 makes 3 and 4, and 3 makes 5.
fn family() -> Bench { bench_from([stock, stock, 1, 1, 3]) }

fn after(bench: Bench, failed: [Int], passed: [Int]) -> Diagnosis {
  var verdicts = List.filled(bench.solutions.size, Verdict.unread)
  for number in failed { verdicts[number] = :failed }
  for number in passed { verdicts[number] = :passed }
  diagnose(bench, verdicts)
}

fn Diagnosis.named(self) -> List<(Size, Cause)> { @suspects.map(it => (it.solution, it.cause)) }

test "one failure points to that solution, and says which ancestors aren't ruled out" {
  found = after(family(), failed: [3], passed: [2])
  expect found.suspects
    == [Suspect { solution: 3, cause: :own_reading, explains: [3], not_ruled_out: [1] }]
  expect found.in_doubt == [false, false, false, true, false, true]
}

test "failures on two branches point to the parent that they share" {
  found = after(family(), failed: [4, 5], passed: [2])
  expect found.suspects
    == [Suspect { solution: 1, cause: :shared_parent, explains: [4, 5], not_ruled_out: [] }]
  expect found.in_doubt == [false, true, false, true, true, true]
}

test "a parent that passes isn't blamed for its children" {
  expect after(family(), failed: [3, 4], passed: [1]).named()
    == [(3, :own_reading), (4, :own_reading)]
}

test "a failed parent with a passing child is a contradiction" {
  found = after(family(), failed: [3], passed: [5])
  expect found.named() == [(3, :contradicted)] and found.in_doubt[5]
}

test "if every branch fails the stock is suspect, but it can still be tried again" {
  found = after(family(), failed: [2, 4], passed: [])
  expect found.named() == [(stock, :shared_parent), (2, :own_reading), (4, :own_reading)]
  expect not found.in_doubt[stock]
  expect after(family(), failed: [stock], passed: []).in_doubt.all(it => it)
}

test "a stock whose own reading failed hides the other suspects" {
  expect after(family(), failed: [stock, 2, 4], passed: []).named() == [(stock, :own_reading)]
  expect after(family(), failed: [stock, 2, 4], passed: [5]).named() == [(stock, :contradicted)]
}

test "a rejected solution's failure still counts against its parent, and its pass doesn't help" {
  var bench = family()
  bench.apply(rejection(3))
  expect after(bench, failed: [3], passed: [2]).suspects == []
  expect after(bench, failed: [3, 4], passed: [2, 5]).named() == [(1, :shared_parent)]
}

test "whatever the readings, each failure is explained once, and nothing that passed is suspect" {
  verdicts = List.filled_by(6, _ => each(Verdict.all))
  found = diagnose(family(), verdicts)
  for number, verdict in verdicts {
    explanations =
      found.suspects.count(it => found.in_doubt[it.solution] and it.explains.has(number))
    expect explanations == if verdict is :failed { 1 } else { 0 }
    expect found.in_doubt[number] or verdict is not :failed
  }

  // The stock can be listed on top of that.
  expect found.named().all(it => found.in_doubt[it.0] or it == (stock, :shared_parent))
  expect found.suspects.all(
    it => verdicts[it.solution] is not :passed and not it.explains.is_empty()
  )
}
