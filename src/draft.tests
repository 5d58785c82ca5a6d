import ./assessment { assess }
import ./bench { stock }
import ./samples { bench_from, discard, lead, reading }

// The position of the sample's six 100 mL flasks.
const large = 1

fn draft_of(bench: Bench) -> Draft { Draft(bench, assess(bench)) }

fn tenfold() -> Dilution {
  aliquots = aliquot.handy(lead().pipettes)
  ten = aliquots.last_where(it => it.volume_ml == 10) else panic("there's a 10 mL pipette")
  Dilution { aliquot: ten, flask: large }
}

test "a standard spares only its surplus, and a solution in doubt spares nothing" {
  var bench = bench_from([stock, 1, stock])
  bench.apply(reading(3, 120))
  draft = draft_of(bench)
  expect draft.vessels.map(vessel => vessel.spare_ml) == [30, 90, 40, 0]
  expect draft.clean_flasks[large] == 3 and draft.usable_flasks[large] == 5
}

test "a draft's picture matches the bench after its steps" {
  var bench = bench_from([]), draft = draft_of(bench)
  _ = draft.dilute(lead(), stock, tenfold())
  for step in draft.steps { bench.apply(step) }
  expect draft.vessels == draft_of(bench).vessels
  expect draft.rough_variances == draft_of(bench).rough_variances
  expect draft.errors == draft_of(bench).errors
}

test "with no clean flask, the poorest solution is poured away, but not the source or a standard" {
  // Solution 2 is the standard of 10 mg/L, 3 has 1 mg/L, and 4 is a second one of 10.
  var draft = draft_of(bench_from([stock, 1, 2, 1, stock, stock]))
  expect draft.dilute(lead(), 3, tenfold()) == 7
  expect draft.steps[0] == discard(4)
}
