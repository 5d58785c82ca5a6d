import sim
import tasks
import ./samples {
  bulb, bulb_10, bulb_5, correction, discard, entered, reading, rejection, spill, transfer,
  two_bulb_setup,
}
import ./setup { FlaskCount, Volume }

fn left_after(earlier: [Action], fix: Correction, flasks: FlaskCount = 6) -> List<Volume> {
  left_after_entries(entered(earlier) + [:correct(fix)], flasks)
}

fn left_after_entries(entries: [EntryAction], flasks: FlaskCount = 6) -> List<Volume> {
  var bench = Bench(two_bulb_setup([10], flasks))
  for at, entry in entries { apply(edit bench, Change(entry, () => copy entries[..at])) }
  bench.solutions.map(it => it.left_ml)
}

fn two_steps() -> List<Action> { [transfer(1, stock), transfer(2, 1)] }

test "a correction changes what's left of the solution and of its source" {
  expect left_after(two_steps(), correction(1, [bulb_5], 100.5)) == [95, 90.5, 100]
  expect left_after(two_steps(), correction(2, [bulb_10, bulb_5], 99)) == [90, 85, 99]
}

test "the latest correction of each solution counts" {
  earlier = entered(two_steps())
    + [:correct(correction(1, [bulb_5], 105)), :correct(correction(2, [bulb_5], 99))]
  expect left_after_entries(earlier + [:correct(correction(1, [bulb_10, bulb_10], 101))])
    == [80, 96, 99]
  expect left_after_entries(earlier + [:correct(correction(1, [bulb_5], 105))]) == [95, 100, 99]
}

test "what a later spill or discard left stays as it was" {
  fix = correction(1, [bulb_10, bulb_5], 105)
  expect left_after(two_steps() + [spill(stock, 2), spill(1, 40)], fix) == [2, 40, 100]
  expect left_after(two_steps() + [discard(stock), discard(1)], fix) == [0, 0, 100]

  // Even if it seemed to lose nothing.
  expect left_after(two_steps() + [spill(1, 90)], fix) == [85, 90, 100]
}

test "a draw is judged by what its source had at the time" {
  earlier = [spill(stock, 15), transfer(1, stock)]
  expect left_after(earlier, correction(1, [bulb_10, bulb_5])) == [0, 100]
  expect left_after(earlier, correction(1, [bulb_10, bulb_10])) fails :not_enough_left
}

test "a correction can't leave too little for a later draw or spill" {
  expect left_after(two_steps(), correction(1, [bulb_5], 10)) == [95, 0, 100]
  expect left_after(two_steps(), correction(1, [bulb_5], 9.9999)) fails Contradiction {
    entry: 2,
    refusal: :not_enough_left,
  }

  expect left_after(
    two_steps() + [spill(1, 89)],
    correction(1, [bulb_10], 98),
  ) fails Contradiction { entry: 3, refusal: :not_enough_left }

  siblings = [spill(stock, 20), transfer(1, stock), transfer(2, stock), rejection(2)]
  expect left_after(siblings, correction(1, [bulb_10, bulb_5])) fails Contradiction {
    entry: 3,
    refusal: :not_enough_left,
  }
}

test "a correction can't leave liquid in a flask that was used again" {
  emptied: List<Action> = [transfer(1, stock), spill(1, 10), transfer(2, 1)]
  expect left_after(emptied, correction(2, [bulb_5]), flasks: 2) == [90, 5, 100]
  expect left_after(
    emptied + [transfer(3, 2), discard(3)],
    correction(2, [bulb_5]),
    flasks: 2,
  ) fails Contradiction { entry: 4, refusal: :no_free_flask }
}

test "the first entry in the way is named, and earlier corrections count as entries" {
  earlier = entered(two_steps()) + [:correct(correction(1, [bulb_10], 105))]
  entries = earlier + entered([spill(1, 94), spill(1, 93)]) + [:correct(correction(1, [bulb_10]))]
  expect left_after_entries(entries) fails Contradiction { entry: 4, .. }
}

test "corrected amounts have to fit the glassware" {
  expect left_after(two_steps(), correction(1, [bulb("7 mL", 7, 0.02)])) fails :unknown_pipette
  expect left_after(
    two_steps(),
    correction(2, [bulb_10], each(9.9999, 110.0001)),
  ) fails :impossible_fill
}

test "only a transfer that isn't rejected can be corrected" {
  earlier = two_steps() + [rejection(each(stock, 1))]
  expect left_after(earlier, correction(stock, [bulb_10])) fails :not_a_transfer
  expect left_after(earlier, correction(2, [bulb_10])) fails :rejected_solution
  expect left_after(earlier, correction(3, [bulb_10])) fails :unknown_solution
}

test "a history with something missing isn't trusted" {
  sim.allow_panics(1)
  bench = replay(two_bulb_setup([10]), retyped(entered(two_steps() + [reading(2, 0)])))
  expect tasks.isolated(
    () => corrected(bench, correction(1, [bulb_10]), entered(two_steps()))
  ) fails tasks.StopReport { .. }
}
