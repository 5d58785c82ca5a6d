import ./sample_runs { record_all, run_for }
import ./samples {
  bulb_10, bulb_5, discard, lead_for, reading, rejection, setup_for, spill, target_of, transfer,
  two_bulb_setup, with_draws,
}
import ./setup { Setup }

test "an instruction names each pipette once" {
  (bulk, rest) =
    (Draw { pipette: "10 mL", volume_ml: 10 }, Draw { pipette: "P1000", volume_ml: 0.37 })
  expect instruction(with_draws(transfer(1, stock), [bulk, bulk, rest]), [])
    == "From the stock, pipette 2 × 10 mL (10 mL) and 0.37 mL (P1000) into a clean 100 mL flask. "
      + "Fill it to the mark, mix, and label it solution 1."
  expect instruction(discard(3), []) == "Pour away solution 3, and rinse its flask."
}

test "each target shows how far it has got" {
  var run = run_for(lead_for([2000, 200, 100, 50]))
  for _ in 0..2 { run.record(:act(run.plan.steps[0])) }
  run.record(:act(reading(1, 200)))
  expect Guide("id", run).targets.map(target => (target.progress, target.solution))
    == [(:no_plan_found, none), (:confirmed, 1), (:awaiting_reading, 2), (:planned, none)]
}

test "a target isn't shown as confirmed if the steps use its standard up for good" {
  // All of the stock goes into solution 1, and the two weaker targets have to be drawn from it.
  var setup = Setup { ..lead_for([100, 10, 1]), pipettes: [bulb_10] }
  setup.stock.volume_ml = 10
  setup.targets[0].volume_ml = 100

  var run = run_for(setup)
  run.record(:act(transfer(1, stock)))
  run.record(:act(reading(1, 100)))
  expect Guide("id", run).targets.map(it => it.progress) == [:no_plan_found, :planned, :planned]
}

test "a suspect is only to be poured away if it's still in doubt after its advice" {
  var run = run_for(two_bulb_setup([100], flasks: 1))
  record_all(edit run, [transfer(1, stock), reading(1, 80)])
  expect Guide("id", run).steps[0] == Step {
    instruction: "Solution 1 is in doubt. Follow the advice on the suspects first. "
      + "If it's still in doubt, pour it away, and rinse its flask.",
    entry: discard(1),
  }

  run.record(:act(reading(1, 100)))
  expect Guide("id", run).steps == [] and Guide("id", run).targets[0].progress is :confirmed
}

test "an empty flask is just rinsed, even if what it held is in doubt" {
  var run = run_for(two_bulb_setup([10, 100], flasks: 2))
  record_all(edit run, [transfer(1, stock), transfer(2, 1), reading(1, 80)])
  run.record(:act(spill(1, 0)))
  discards = Guide("id", run).steps.filter(step => step.entry is :discard(_))
  expect discards.map(step => step.instruction.cut('.').0)
    == ["Pour away solution 1, and rinse its flask", "Solution 2 is in doubt"]
}

fn suspects(run: Run) -> List<Text> {
  Guide("id", run).suspects.map(it => {
    Text("{it.solution}: {it.cause}, explains {it.explains}, or {it.not_ruled_out}")
  })
}

test "an old slip doesn't let the stock hide the parent that's at fault" {
  var run = run_for(setup_for([target_of(10), target_of(5)], [bulb_10, bulb_5]))
  record_all(edit run, [transfer(1, stock), reading(1, 80), rejection(1)])
  record_all(edit run, [transfer(2, stock), transfer(3, 2), transfer(4, 2, [bulb_5])])
  run.record(:act(reading(3, 8)))
  expect suspects(run)
    == ["0: shared_parent, explains [1, 3], or []", "3: own_reading, explains [3], or [2, 0]"]
  run.record(:act(reading(4, 4)))
  expect suspects(run)
    == ["0: shared_parent, explains [1, 3, 4], or []", "2: shared_parent, explains [3, 4], or [0]"]
  run.record(:act(reading(stock, 800)))
  expect suspects(run) == ["0: own_reading, explains [0, 1, 3, 4], or []"]
}
