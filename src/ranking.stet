// What makes one plan better than another.
import ./assessment { Assessment }
import ./bench { Bench }
import ./change { Change }
import ./plan { Plan }
import ./setup { Milliliters }

// What's wrong with a plan, worst first. Having to confirm a target again is better than missing
// another.
pub data Flaws {
  misses: Size = 0,
  confirmed_used_up: Size = 0,
  unread_used_up: Size = 0,
  transfers: Size = 0,
}

pub Flaws is Ordered

pub fn Flaws.new(plan: Plan, bench: Bench, assessed: Assessment) -> Flaws {
  claim result.misses == plan.missed.size

  // A reading or a correction can make a standard of a solution that the plan took for a spare.
  used_up = standards_used_up(plan, bench, assessed)
  Flaws {
    misses: plan.missed.size,
    confirmed_used_up: assessed.confirmed().count(number => used_up.has(number)),
    unread_used_up: assessed.unread().count(number => used_up.has(number)),
    transfers: plan.steps.count(step => step is :transfer(_)),
  }
}

// The lesser flaws are only a reason to change steps that may have been planned for a typo.
pub fn Flaws.counted_after(self, done: Change) -> Flaws {
  if done is :correct(_, _) { self } else { Flaws { ..self, unread_used_up: 0, transfers: 0 } }
}

// Compares just the worst flaw. That's enough while a plan is being made, since each search is told
// which standards to spare, and weighs its own transfers.
pub fn misses_fewer(plan: Plan, other: Plan) -> Bool { plan.missed.size < other.missed.size }

pub fn reaches_all_targets_of(plan: Plan, other: Plan) -> Bool {
  plan.missed.all(target => other.missed.has(target))
}

// The first wins a tie.
pub fn fewest_missed(plans: [Plan]) -> Plan {
  require not plans.is_empty()
  claim plans.has(result)

  var best = 0
  for at, plan in plans {
    if misses_fewer(plan, plans[best]) { best = at }
  }

  plans[best]
}

// The standards on the bench that would be poured away, or left short of their targets' volumes.
pub fn standards_used_up(plan: Plan, bench: Bench, assessed: Assessment) -> List<Size> {
  var used_up = List<Size>()
  for at, standard in assessed.standards {
    number = standard else continue
    if left_after(plan, bench, number) < bench.setup.targets[at].volume_ml { used_up.push(number) }
  }

  used_up
}

fn left_after(plan: Plan, bench: Bench, number: Size) -> Milliliters {
  var left_ml: Milliliters = bench.solutions[number].left_ml
  for step in plan.steps {
    if step is :discard(discard) and discard.solution == number { return 0 }
    if step is :transfer(transfer) and transfer.source == number { left_ml -= transfer.drawn_ml() }
  }

  left_ml
}
