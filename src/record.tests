import ./bench { stock }
import ./samples { lead, reading, rejection, stamp, tenfold }

test "the record follows the amounts that were really used" {
  var run = Run("Lead", lead(), stamp())
  run.record(:transfer(tenfold(run.bench, stock)))
  run.record(:transfer(Transfer { ..tenfold(run.bench, 1), filled_ml: 100.5 }))
  record = Record(run, [])
  expect record.standards.map(standard => standard.solution) == [2, none, none]

  // By hand: 2 × √(0.1² + ((0.2 + 0.2)² + 0.1² + (0.6 / 1.005)²) / 3).
  made = record.solutions[2]
  expect made.ancestry == [1, 0] and made.exact_strength == "2000/201"
  expect made.uncertainty_percent.to_fixed(3) == "0.861"
}

test "solutions that are rejected or in doubt stay in the record" {
  var run = Run("Lead", lead(), stamp())
  for source in [stock, 1, stock, 3] { run.record(:transfer(tenfold(run.bench, source))) }
  run.record(rejection(1))
  run.record(reading(3, 120))
  expect Record(run, []).solutions.map(solution => solution.standing)
    == [:trusted, :rejected, :rejected, :in_doubt, :in_doubt]
}
