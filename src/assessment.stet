// Where a bench stands: which readings passed, what's suspect, and which solution is the standard
// for each target.
import ./bench { Bench, Measured }
import ./bench_rules { comes_from }
import ./diagnosis { Diagnosis, Verdict }
import ./fraction { Fraction }
import ./limit_check { ExactUncertainties, is_within_limit }
import ./setup { Target }
import ./strength

pub data Assessment {
  strengths: List<Fraction>,
  verdicts: List<Verdict>,
  diagnosis: Diagnosis,
  standards: List<Size?>,  // by target
}

// The solution isn't rejected, there's enough of it, and its exact strength is within tolerance.
pub spec fn meets(bench: Bench, number: Size, target: Target) -> Bool {
  solution = bench.solutions.get(number) else return false
  actual = strength.numerator(bench, number) * 1_000_000_000
  wanted = target.strength.units * strength.denominator(bench, number)
  not solution.is_rejected
    and solution.left_ml >= target.volume_ml
    and fraction.is_near(actual, wanted, bench.setup.target_tolerance_percent)
}

// No solution is counted as the standard for two targets.
pub proof fn meets_one_target_at_most(bench: Bench, number: Size, one: Size, other: Size) {
  require setup.keeps_targets_apart(bench.setup), one < other < bench.setup.targets.size
  claim not (meets(bench, number, bench.setup.targets[one])
    and meets(bench, number, bench.setup.targets[other]))
}

// The solution's latest reading is within tolerance of its exact strength.
pub spec fn reads_true(bench: Bench, number: Size) -> Bool {
  solution = bench.solutions.get(number) else return false
  reading = solution.reading else return false
  is_true_reading(bench, number, reading)
}

pub spec fn is_true_reading(bench: Bench, number: Size, reading: Measured) -> Bool {
  measured = reading.units * strength.denominator(bench, number)
  calculated = strength.numerator(bench, number) * 1_000_000_000
  fraction.is_near(measured, calculated, bench.setup.reading_tolerance_percent)
}

// Neither the solution nor any that it comes from has a latest reading that's out of tolerance.
pub spec fn has_clean_line(bench: Bench, number: Size) -> Bool {
  every other, solution in bench.solutions {
    if comes_from(bench.solutions, number, other) and solution.reading is not none {
      reads_true(bench, other)
    }
  }
}

// The solution is fit to be the target's standard in a signed record.
pub spec fn confirms(bench: Bench, number: Size, target: Target) -> Bool {
  meets(bench, number, target)
    and is_within_limit(bench, number, target)
    and reads_true(bench, number)
    and has_clean_line(bench, number)
}

pub spec fn is_confirmed(bench: Bench, target: Target) -> Bool {
  any number in 0..bench.solutions.size { confirms(bench, number, target) }
}

pub fn assess(bench: Bench) -> Assessment {
  claim result.strengths == strength.exact(bench)
  claim result.standards.size == bench.setup.targets.size
  claim every at, standard in result.standards {
    if standard is some(number) {
      meets(bench, number, bench.setup.targets[at])
        and is_within_limit(bench, number, bench.setup.targets[at])
        and has_clean_line(bench, number)
        and not result.diagnosis.in_doubt[number]
    }
  }

  // If some solution confirms a target, then its standard does.
  claim every at, target in bench.setup.targets {
    if is_confirmed(bench, target) {
      result.standards[at] is some(number) and reads_true(bench, number)
    }
  }

  claim result.verdicts.size == bench.solutions.size
  claim every number, verdict in result.verdicts {
    (verdict is :passed) == reads_true(bench, number)
      and (verdict is :unread) == (bench.solutions[number].reading is none)
  }

  strengths = strength.exact(bench)
  verdicts = List.filled_by(strengths.size, number => verdict_on(bench, number, strengths[number]))
  found = diagnosis.diagnose(bench, verdicts)
  prove every number, _ in verdicts {
    has_clean_line(bench, number) != diagnosis.inherits_failure(bench, verdicts, number)
  }

  uncertainties = ExactUncertainties(bench)
  standards = bench.setup.targets.map(
    target => standard_for(bench, target, strengths, uncertainties, verdicts, found.in_doubt)
  )
  Assessment { strengths, verdicts, diagnosis: found, standards }
}

// Returns the standard of the target at this position, if it has passed a reading.
pub fn Assessment.confirmed_standard(self, target: Size) -> Size? {
  number = try @standards[target]
  if @verdicts[number] is :passed { number } else { none }
}

// The confirmed standards, in the targets' order.
pub fn Assessment.confirmed(self) -> List<Size> {
  List.filled_by(@standards.size, target => @confirmed_standard(target)).filter_map(it => it)
}

// The other standards, since a solution whose reading failed is never one.
pub fn Assessment.unread(self) -> List<Size> {
  @standards.filter_map(it => it).filter(number => @verdicts[number] is :unread)
}

// As if only these solutions were standards, so that a plan may use up the others.
pub fn Assessment.sparing(self, spared: [Size]) -> Assessment {
  standards =
    @standards.map(it => if it is some(number) and spared.has(number) { it } else { none })
  Assessment { ..self, standards }
}

spec fn are_strengths_of(bench: Bench, strengths: [Fraction]) -> Bool {
  strengths.size == bench.solutions.size and every number, calculated in strengths {
    calculated.numerator.value() == strength.numerator(bench, number)
      and calculated.denominator.value() == strength.denominator(bench, number)
  }
}

// A solution that has passed is preferred to one that hasn't been read.
fn standard_for(
  bench: Bench,
  target: Target,
  strengths: [Fraction],
  uncertainties: ExactUncertainties,
  verdicts: [Verdict],
  in_doubt: [Bool],
) -> Size? {
  proved require uncertainties.are_of(bench), bench.setup.targets.has(target)
  proved require are_strengths_of(bench, strengths)
  proved require verdicts.size == in_doubt.size == bench.solutions.size

  claim if result is some(number) {
    meets(bench, number, target) and is_within_limit(bench, number, target) and not in_doubt[number]
  }

  claim every other, verdict in verdicts {
    if meets(bench, other, target)
        and is_within_limit(bench, other, target)
        and not in_doubt[other] {
      result is some(number) and (verdicts[number] is :passed or verdict is not :passed)
    }
  }

  var chosen: Size? = none
  for number, calculated in strengths {
    if in_doubt[number] or not can_serve(bench, number, calculated, target) { continue }
    if not uncertainties.allow(bench, number, target) { continue }
    if chosen is none or verdicts[number] is :passed { chosen = number }
  }

  chosen
}

// `listed` is the solutions that could be the target's standard but for its limit, in order.
pub spec fn Assessment.are_too_uncertain(
  self,
  bench: Bench,
  target: Target,
  listed: [Size],
) -> Bool {
  is_ascending = every at in 1..listed.size { listed[at - 1] < listed[at] }
  is_ascending and every number: Size {
    listed.has(number) == @is_too_uncertain(bench, number, target)
  }
}

spec fn Assessment.is_too_uncertain(self, bench: Bench, number: Size, target: Target) -> Bool {
  meets(bench, number, target)
    and @diagnosis.in_doubt.get(number) == false
    and not is_within_limit(bench, number, target)
}

// Returns them for each target.
pub fn Assessment.too_uncertain(self, bench: Bench) -> List<List<Size>> {
  proved require are_strengths_of(bench, @strengths)
  claim result.size == bench.setup.targets.size
  claim every at, listed in result { @are_too_uncertain(bench, bench.setup.targets[at], listed) }

  uncertainties = ExactUncertainties(bench)
  bench.setup.targets.map(target => @too_uncertain_for(bench, target, uncertainties))
}

fn Assessment.too_uncertain_for(
  self,
  bench: Bench,
  target: Target,
  uncertainties: ExactUncertainties,
) -> List<Size> {
  proved require are_strengths_of(bench, @strengths)
  proved require uncertainties.are_of(bench), bench.setup.targets.has(target)
  claim @are_too_uncertain(bench, target, result)

  var listed = List<Size>()
  if not target.has_limit() { return listed }
  for number, calculated in @strengths {
    invariant every other: Size {
      listed.has(other) == (other < number and @is_too_uncertain(bench, other, target))
    }

    if @diagnosis.in_doubt[number] or not can_serve(bench, number, calculated, target) { continue }
    if not uncertainties.allow(bench, number, target) { listed.push(number) }
  }

  listed
}

fn can_serve(bench: Bench, number: Size, calculated: Fraction, target: Target) -> Bool {
  proved require calculated.numerator.value() == strength.numerator(bench, number)
  proved require calculated.denominator.value() == strength.denominator(bench, number)
  claim result == meets(bench, number, target)

  solution = bench.solutions[number]
  not solution.is_rejected
    and solution.left_ml >= target.volume_ml
    and calculated.is_within(bench.setup.target_tolerance_percent, Fraction(target.strength))
}

fn verdict_on(bench: Bench, number: Size, calculated: Fraction) -> Verdict {
  reading = bench.solutions[number].reading else return :unread
  judge(bench, reading, calculated)
}

pub fn judge(bench: Bench, reading: Measured, calculated: Fraction) -> Verdict {
  if Fraction(reading).is_within(bench.setup.reading_tolerance_percent, calculated) {
    :passed
  } else {
    :failed
  }
}
