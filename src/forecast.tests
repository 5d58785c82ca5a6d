import ./bench { stock }
import ./guide { Guide }
import ./sample_runs { follow_guide, run_for, step_figures, target_figures }
import ./samples { setup_for, target_of, transfer }
import ./setup { Target }

test "the guide shows what each step will make, and each target's standard" {
  var run = run_for(setup_for([target_of(1)]))
  expect Guide("id", run).targets[0].too_uncertain == []
  expect step_figures(run) == ["1: 100 ± 0.3266%", "2: 10 ± 0.5292%", "3: 1 ± 0.7483%"]
  expect target_figures(run) == ["planned 3: 1 ± 0.7483%"]
  follow_guide(edit run)
  expect target_figures(run) == ["awaiting_reading 3: 1 ± 0.7483%"]
}

test "a standard that's to be used up isn't the one that its target expects" {
  var setup = setup_for([Target { strength: 100, volume_ml: 100 }, target_of(1)], flasks: 2)
  var run = run_for(setup)
  run.record(:act(transfer(1, stock)))
  expect Guide("id", run).targets[0].solution == 1
  expect target_figures(run) == ["awaiting_reading 4: 100 ± 0.3266%", "planned 3: 1 ± 0.7483%"]
  expect step_figures(run)
    == ["2: 10 ± 0.5292%", "none", "3: 1 ± 0.7483%", "none", "4: 100 ± 0.3266%"]
}
