import ./bench { Discard }
import ./samples { bench_from, lead_for, reading, stamp, tenfold }

test "an instruction names each pipette once" {
  (bulk, rest) =
    (Draw { pipette: "10 mL", volume_ml: 10 }, Draw { pipette: "P1000", volume_ml: 0.37 })
  transfer = Transfer { ..tenfold(bench_from([]), stock), draws: [bulk, bulk, rest] }
  expect instruction(:transfer(transfer))
    == "From the stock, pipette 2 × 10 mL (10 mL) and 0.37 mL (P1000) into a clean 100 mL flask. "
      + "Fill it to the mark, mix, and label it solution 1."
  expect instruction(:discard(Discard { solution: 3 }))
    == "Pour away solution 3, and rinse its flask."
}

test "each target shows how far it has got" {
  var run = Run("Lead", lead_for([2000, 200, 100, 50]), stamp())
  for _ in 0..2 { run.record(copy run.plan.steps[0]) }
  run.record(reading(1, 200))
  expect Guide("id", run).targets.map(target => (target.progress, target.solution))
    == [(:no_plan_found, none), (:confirmed, 1), (:awaiting_reading, 2), (:planned, none)]
}
