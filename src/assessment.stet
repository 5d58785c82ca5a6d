// Where a bench stands: which readings passed, what's suspect, and which solution is the standard
// for each target.
import ./bench { Bench }
import ./diagnosis { Diagnosis, Verdict }
import ./fraction { Fraction }
import ./setup { Target }
import ./strength

pub data Assessment {
  strengths: List<Fraction>,
  verdicts: List<Verdict>,
  diagnosis: Diagnosis,
  standards: List<Size?>,  // by target
}

// The solution isn't rejected, there's enough of it, and its exact strength is within tolerance.
pub spec fn meets(bench: Bench, number: Size, target: Target) -> Bool {
  solution = bench.solutions.get(number) else return false
  actual = strength.numerator(bench, number) * 1_000_000_000
  wanted = target.strength.units * strength.denominator(bench, number)
  not solution.is_rejected
    and solution.left_ml >= target.volume_ml
    and fraction.is_near(actual, wanted, bench.setup.target_tolerance_percent)
}

// The solution's latest reading is within tolerance of its exact strength.
pub spec fn reads_true(bench: Bench, number: Size) -> Bool {
  solution = bench.solutions.get(number) else return false
  reading = solution.reading else return false
  measured = reading.units * strength.denominator(bench, number)
  calculated = strength.numerator(bench, number) * 1_000_000_000
  fraction.is_near(measured, calculated, bench.setup.reading_tolerance_percent)
}

pub fn assess(bench: Bench) -> Assessment {
  claim result.standards.size == bench.setup.targets.size
  claim every at, standard in result.standards {
    if standard is some(number) { meets(bench, number, bench.setup.targets[at]) }
  }

  claim result.verdicts.size == bench.solutions.size
  claim every number, verdict in result.verdicts {
    (verdict is :passed) == reads_true(bench, number)
  }

  strengths = strength.exact(bench)
  verdicts = List.filled_by(strengths.size, number => verdict_on(bench, number, strengths[number]))
  found = diagnosis.diagnose(bench, verdicts)
  var standards = List<Size?>()
  for target in bench.setup.targets {
    var chosen: Size? = none
    for number, calculated in strengths {
      if found.in_doubt[number] or not can_serve(bench, number, calculated, target) { continue }
      if chosen is none or verdicts[number] is :passed { chosen = number }
    }

    standards.push(chosen)
  }

  Assessment { strengths, verdicts, diagnosis: found, standards }
}

fn can_serve(bench: Bench, number: Size, calculated: Fraction, target: Target) -> Bool {
  proved require calculated.numerator.value() == strength.numerator(bench, number)
  proved require calculated.denominator.value() == strength.denominator(bench, number)
  claim result == meets(bench, number, target)

  solution = bench.solutions[number]
  not solution.is_rejected
    and solution.left_ml >= target.volume_ml
    and calculated.is_within(bench.setup.target_tolerance_percent, Fraction(target.strength))
}

fn verdict_on(bench: Bench, number: Size, calculated: Fraction) -> Verdict {
  reading = bench.solutions[number].reading else return :unread
  if Fraction(reading).is_within(bench.setup.reading_tolerance_percent, calculated) {
    :passed
  } else {
    :failed
  }
}
