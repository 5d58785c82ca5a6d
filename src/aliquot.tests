import random
import ./samples { lead }
import ./setup { Pipettes }

fn meeting(pipettes: [Pipette], ideal_ml: Milliliters, slack_ml: Milliliters) -> List<Aliquot> {
  var found = List<Aliquot>()
  need = Need { ideal_ml, low_ml: ideal_ml - slack_ml, high_ml: ideal_ml + slack_ml }
  each_meeting(pipettes, need, aliquot => found.push(aliquot))
  found
}

// Returns the volumes of the fewest draws that the sample's pipettes offer.
fn fewest(ideal_ml: Milliliters, slack_ml: Milliliters = 0) -> List<Milliliters>? {
  pipettes = lead().pipettes
  offers = meeting(pipettes, ideal_ml, slack_ml)
  best = try offers.min_by(aliquot => aliquot.draw_count)
  best.draws(pipettes).map(draw => Milliliters(draw.volume_ml))
}

test "a volume is measured with one pipette, or with two" {
  expect fewest(10) == [10]
  expect fewest(30) == [10, 10, 10]
  expect fewest(1.5) == [0.75, 0.75]
  expect fewest(10.37) == [10, 0.37]
  expect fewest(11.5) == [10, 0.75, 0.75]
}

test "a pipette is only set to one of its steps" {
  expect fewest(0.3333) is none
  expect fewest(0.3333, slack_ml: 0.001) == [0.334]
}

test "a pipette that's used at two settings repeats its error" {
  setup = lead()
  [aliquot] = meeting(setup.pipettes, 1.502, 0) else panic("only the P1000 can measure that")
  draws = aliquot.draws(setup.pipettes)
  expect draws.map(draw => Milliliters(draw.volume_ml)) == [0.752, 0.75]
  expect aliquot.variance(setup.pipettes) == uncertainty.pipetting_variance(setup, draws)
}

test "nothing is offered below every range, or beyond ten draws" {
  expect fewest(0.09) is none
  expect fewest(110) is none
}

fn expect_measurable(pipettes: [Pipette], aliquot: Aliquot) {
  draws = aliquot.draws(pipettes)
  expect draws.size == aliquot.draw_count and draws.size <= max_draws
  expect draws.sum(draw => draw.volume_ml) == aliquot.volume_ml
  for draw in draws {
    pipette = pipettes.first_where(it => it.name == draw.pipette) else panic("it's one of them")
    expect pipette.min_ml <= draw.volume_ml <= pipette.max_ml
    expect (draw.volume_ml - pipette.min_ml).units % (pipette.step_ml?.units else 1) == 0
  }
}

test "any pipettes can measure what's offered" (pipettes: Pipettes, ideal_ml: PositiveVolume) {
  slack_ml = ideal_ml.div(10, :floor)
  for aliquot in meeting(pipettes, ideal_ml, slack_ml) {
    expect (aliquot.volume_ml - ideal_ml).abs() <= slack_ml
    expect_measurable(pipettes, aliquot)
  }

  for aliquot in handy(pipettes) { expect_measurable(pipettes, aliquot) }
}

test "any pipettes can measure what's offered with care" (
  pipettes: Pipettes,
  ideal_ml: PositiveVolume,
) {
  slack_ml = ideal_ml.div(10, :floor)
  need = Need { ideal_ml, low_ml: ideal_ml - slack_ml, high_ml: ideal_ml + slack_ml }
  var offers = List<Aliquot>()
  each_meeting_with_care(pipettes, need, aliquot => offers.push(aliquot))
  expect offers.all(it => need.low_ml <= it.volume_ml <= need.high_ml)
  expect meeting(pipettes, ideal_ml, slack_ml).all(it => offers.has(it))
  for aliquot in offers + handy_with_care(pipettes) { expect_measurable(pipettes, aliquot) }
}

// Returns the fewest fillings that come to a volume in the need, by trying every total.
fn fewest_fillings(pipette: Pipette, step_ml: Milliliters, need: Need) -> Int? {
  settings = (pipette.max_ml - pipette.min_ml).units / step_ml.units
  for times in 1..=max_draws {
    for steps in 0..=settings * times {
      if need.low_ml <= pipette.min_ml * times + step_ml * steps <= need.high_ml { return times }
    }
  }

  none
}

test "whatever one pipette can measure is offered" (seed: Int) {
  var rng = random.new(seed)
  hundredth = Milliliters(0.01)
  for _ in 0..100 {
    (min_ml, step_ml) = (hundredth * (1 + rng.below(100)), hundredth * (1 + rng.below(20)))
    max_ml = min_ml + hundredth * rng.below(300)
    pipette = Pipette { name: "P", min_ml, max_ml, step_ml, tolerance_ml: 0.01 }

    // A source that's short can put the top of the need below its ideal.
    low_ml = hundredth * (1 + rng.below(2000))
    need = Need {
      low_ml,
      ideal_ml: low_ml + hundredth * rng.below(20),
      high_ml: low_ml + hundredth * rng.below(20),
    }

    var offers = List<Aliquot>()
    each_meeting([pipette], need, aliquot => offers.push(aliquot))
    expect offers.map(it => it.draw_count).min() == fewest_fillings(pipette, step_ml, need)
    for aliquot in offers {
      expect need.low_ml <= aliquot.volume_ml <= need.high_ml
      expect_measurable([pipette], aliquot)
    }
  }
}
