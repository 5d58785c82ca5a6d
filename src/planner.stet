// Plans the steps that are left. The search only proposes them: a plan is rehearsed on a copy of
// the bench, under the same rules and exact arithmetic as recorded work, to learn what it achieves.
import server/store
import ./assessment { Assessment, assess }
import ./bench { Action, Bench }
import ./bench_rules { allows, comes_from }
import ./draft { Draft }
import ./route { Goal, Route }
import ./setup { Milliliters, Setup, Target }
import ./trim

// Far more than any route should cost.
const missed_target_cost = 1e12

// Only `rehearse` makes one.
pub type Plan {
  pub readonly steps: List<Action>,
  // the positions of the targets that would still have no standard
  pub readonly missed: List<Size>,
}

pub Plan is store.Row

// What a run can still record: how many entries, and up to which solution's number.
pub data Room { entries: Int = Int.max_value(), last_solution: Int = Int.max_value() }

pub spec fn Room.holds(self, steps: [Action]) -> Bool {
  every at, step in steps {
    at < @entries
      and (step is not :transfer(_) or step is :transfer(it) and it.solution <= @last_solution)
  }
}

fn Room.steps_that_fit(self, steps: [Action]) -> Size {
  claim result <= steps.size and @holds(steps[..result])
  claim result == steps.size or not @holds(steps[..result + 1])

  for at, step in steps {
    if at >= @entries or (step is :transfer(it) and it.solution > @last_solution) { return at }
  }

  steps.size
}

// The bench after these steps, or none if it refuses one of them.
pub spec fn after_steps(bench: Bench, steps: [Action]) -> Bench? {
  claim if result is some(end) { end.setup == bench.setup }

  last = steps.last() else return bench
  reached = try after_steps(bench, steps[..steps.size - 1])

  // The proofs about the store can't assume that a call returns, so this asks.
  if reached.after(last) returns some(next) { return next }
  none
}

// This bench accepts each step in turn, and then has a standard for just the targets that aren't
// listed as missed.
pub spec fn Plan.works_on(self, bench: Bench) -> Bool {
  end = after_steps(bench, @steps) else return false
  if assess(end) returns assessed {
    every at, standard in assessed.standards { @missed.has(at) == (standard is none) }
  }
}

// Each transfer makes a solution that's a standard once the steps are done, or an ancestor of one.
pub spec fn Plan.wastes_nothing(self, bench: Bench) -> Bool {
  end = after_steps(bench, @steps) else return false
  if assess(end) returns assessed {
    every step in @steps {
      if step is :transfer(made) {
        any standard in assessed.standards {
          standard is some(number) and comes_from(end.solutions, number, made.solution)
        }
      }
    }
  }
}

// So no step overdraws a solution, overfills a flask or is outside its pipette's range.
pub proof fn each_step_is_allowed(bench: Bench, steps: [Action], at: Size) {
  require after_steps(bench, steps) is not none, at < steps.size
  claim after_steps(bench, steps[..at]) is some(reached) and allows(reached, steps[at])

  if at < steps.size - 1 { each_step_is_allowed(bench, steps[..steps.size - 1], at) }
}

// Fails with the bench's refusal if one of the steps can't be taken.
pub fn rehearse(take bench: Bench, take steps: List<Action>) -> Plan {
  claim if succeeds { result.steps == old steps and result.works_on(old bench) }

  for done, step in steps {
    invariant after_steps(old bench, steps[..done]) == bench

    bench.apply(step)
  }

  var missed = List<Size>()
  for at, standard in assess(bench).standards {
    if standard is none { missed.push(at) }
  }

  Plan { steps, missed }
}

// Returns the bench as the steps will leave it.
pub fn Plan.outcome(self, take bench: Bench) -> Bench {
  claim after_steps(old bench, @steps) == result

  for done, step in @steps {
    invariant after_steps(old bench, @steps[..done]) == bench

    bench.apply(step) catch _ { panic("a plan has been rehearsed") }
  }

  bench
}

// The standards on the bench that would be poured away, or left short of their targets' volumes.
pub fn Plan.standards_used_up(self, bench: Bench, assessed: Assessment) -> List<Size> {
  var used_up = List<Size>()
  for at, standard in assessed.standards {
    number = standard else continue
    if @left_after(bench, number) < bench.setup.targets[at].volume_ml { used_up.push(number) }
  }

  used_up
}

fn Plan.left_after(self, bench: Bench, number: Size) -> Milliliters {
  var left_ml: Milliliters = bench.solutions[number].left_ml
  for step in @steps {
    if step is :discard(discard) and discard.solution == number { return 0 }
    if step is :transfer(transfer) and transfer.source == number { left_ml -= transfer.drawn_ml() }
  }

  left_ml
}

// Returns as much of the plan as fits. If it has to be cut short, it stops as soon as it has
// reached the most targets that it can, so that nothing is made or poured away for a step that's
// left out.
pub fn Plan.within(self, bench: Bench, room: Room) -> Plan {
  claim if @works_on(bench) { result.works_on(bench) }
  claim room.holds(result.steps)
  claim if room.holds(@steps) { result == self }

  // It gives up no target that more of the steps would have reached in the room that there is.
  claim every count in 0..@steps.size {
    if room.holds(@steps[..count])
        and not room.holds(@steps)
        and rehearse_planned(bench, @steps[..count]) returns part {
      result.missed.size <= part.missed.size
    }
  }

  fitting = room.steps_that_fit(@steps)
  if fitting == @steps.size { return self }

  var best = rehearse_planned(bench, [])
  for count in 1..=fitting {
    longer = rehearse_planned(bench, @steps[..count])
    if longer.missed.size < best.missed.size { best = longer }
  }

  best
}

// Drops the transfers that lead to no standard, and the rinses that only served those.
pub fn Plan.trimmed(self, bench: Bench, room: Room) -> Plan {
  claim result.wastes_nothing(bench)
  claim if @works_on(bench) { result.works_on(bench) }
  claim if room.holds(@steps) { room.holds(result.steps) }
  claim result.missed.size <= @missed.size

  // A solution that's no longer used up may become a standard, and so make another needless.
  var best = copy self
  loop {
    end = best.outcome(copy bench)
    standards = assess(end).standards
    if best.only_leads_to(standards, end) { return best }

    steps = trim.steps_for(copy bench, best.steps, standards.filter_map(it => it))
    shorter = rehearse_planned(bench, steps).within(bench, room)
    if shorter.missed.size > best.missed.size { panic("every standard is still made") }
    best = shorter
  }
}

// `end` is the bench as the steps will leave it.
fn Plan.only_leads_to(self, standards: [Size?], end: Bench) -> Bool {
  @steps.all(step => {
    :transfer(made) = step else return true
    descends = end.descent_from(made.solution)
    standards.any(standard => standard is some(number) and descends[number])
  })
}

fn rehearse_planned(bench: Bench, steps: [Action]) -> Plan {
  rehearse(bench, steps) catch refusal { panic("a planned step was refused: {refusal}") }
}

// Reaches as many targets as it finds a way to. It keeps the standards that are on the bench,
// unless that would miss more.
pub fn plan(bench: Bench, room: Room = Room {}) -> Plan {
  claim result.works_on(bench) and result.wastes_nothing(bench) and room.holds(result.steps)

  // A run that has had all of its transfers still takes readings, which needn't wait for a search.
  if bench.solutions.size > room.last_solution { return rehearse_planned(bench, []) }

  assessed = assess(bench)
  standards = assessed.standards.filter_map(it => it)
  confirmed = assessed.confirmed()

  // A standard may hold the flask or the liquid that another target needs, and can be made again.
  // The unread ones go first.
  sparing = search(bench, assessed, [standards, confirmed], room)
  if sparing.missed.is_empty() or confirmed.is_empty() { return sparing }
  remaking = search(bench, assessed, [[]], room)
  if remaking.missed.size >= sparing.missed.size { return sparing }
  spare_more(remaking, bench, assessed, room)
}

// Having to use up one confirmed standard is no reason to use up the rest.
fn spare_more(take best: Plan, bench: Bench, assessed: Assessment, room: Room) -> Plan {
  proved require best.works_on(bench), best.wastes_nothing(bench), room.holds(best.steps)
  claim result.works_on(bench) and result.wastes_nothing(bench) and room.holds(result.steps)

  confirmed = assessed.confirmed()
  for standard in confirmed {
    lost = best.standards_used_up(bench, assessed)
    spared = confirmed.filter(it => it == standard or not lost.has(it))

    // Sparing them all has been tried.
    if not lost.has(standard) or spared == confirmed { continue }
    other = search(bench, assessed, [spared], room, may_miss: best.missed.size)
    if other.missed.size <= best.missed.size { best = other }
  }

  best
}

// A plan, and what its search would have given a run without limits, if it ignored them.
data Finding { plan: Plan, unlimited: Plan? }

// Searches in each way until it misses few enough targets. Each choice is some standards to spare.
fn search(
  bench: Bench,
  assessed: Assessment,
  take choices: List<List<Size>>,
  room: Room,
  may_miss: Size = 0,
) -> Plan {
  claim result.works_on(bench) and result.wastes_nothing(bench) and room.holds(result.steps)

  free = bench.setup.without_limits()
  choices.dedup()
  var findings = List<Finding>()
  for way in ways_to_search(bench) {
    for spared in choices {
      steps = plan_around(bench.with_targets(way.targets), assessed.sparing(spared), room).steps
      found = settle(bench, steps, room)
      if found.missed.size <= may_miss { return found }

      unlimited: Plan? = if way == free or way == free.with_loose_limits() {
        settle(bench.with_targets(free.targets), steps, room)
      } else {
        none
      }

      findings.push(Finding { plan: found, unlimited })
    }
  }

  settle(bench, best_of(findings, bench, assessed).steps, room)
}

// A search without limits is the quickest. Limits make it try more, and lead it another way, so
// even ones that ask for nothing can gain a target or lose one.
fn ways_to_search(bench: Bench) -> List<Setup> {
  free = bench.setup.without_limits()
  var ways = List<Setup>()
  for way in [free, bench.setup, bench.setup.with_loose_limits()] { ways.push_unique(way) }

  // A new run tries all that it would without its limits, so that they cost it no target.
  if bench.solutions.size == 1 { ways.push_unique(free.with_loose_limits()) }
  ways
}

fn best_of(findings: [Finding], bench: Bench, assessed: Assessment) -> Plan {
  plans = findings.map(it => it.plan)

  // Passing a plan over could have a confirmed standard used up for no gain.
  if not assessed.confirmed().is_empty() { return fewest_missed(plans) }

  // If the limits have cost nothing so far, no target is traded for others.
  usual = fewest_missed(findings.filter_map(it => it.unlimited))
  if rehearse_planned(bench, usual.steps).missed == usual.missed {
    return fewest_missed([usual] + plans.filter(it => it.missed.all(at => usual.missed.has(at))))
  }

  heeding = findings.filter(it => it.unlimited is none).map(it => it.plan)
  fewest_missed(heeding + plans)
}

// The first wins a tie.
fn fewest_missed(plans: [Plan]) -> Plan {
  plans.min_by(it => it.missed.size) else panic("the quickest search is always made")
}

// Makes a plan for this bench from steps that may have been found under other limits.
fn settle(bench: Bench, steps: [Action], room: Room) -> Plan {
  claim result.works_on(bench) and result.wastes_nothing(bench) and room.holds(result.steps)

  rehearse_planned(bench, steps).within(bench, room).trimmed(bench, room)
}

// Spares the standards that `assessed` names, and plans the other targets.
pub fn plan_around(bench: Bench, assessed: Assessment, room: Room = Room {}) -> Plan {
  claim result.works_on(bench) and room.holds(result.steps)

  var wanted = List<Target>()
  for at, target in bench.setup.targets {
    if assessed.standards[at] is none { wanted.push(target) }
  }

  // It's best to begin with the strongest, so that weaker ones can be drawn from its surplus.
  wanted.sort_by(target => -target.strength.units)
  start = Draft(bench, assessed)
  downward = plan_in_order(bench, start, wanted, room)
  if downward.missed.is_empty() or wanted.size == 1 { return downward }

  // But if flasks are few, the weakest has to be made while there are some for its intermediates.
  upward = plan_in_order(bench, start, wanted.reversed(), room)
  if upward.missed.size < downward.missed.size { upward } else { downward }
}

fn plan_in_order(bench: Bench, start: Draft, wanted: [Target], room: Room) -> Plan {
  rehearse_planned(bench, propose(bench.setup, start, wanted)).within(bench, room)
}

data Candidate { draft: Draft, cost: F64 }

// A way to go on from a candidate. With no route, it leaves the target out.
data Move { candidate: Size, route: Route?, cost: F64 }

// The cheapest route to one target may not suit the next, so several drafts are kept side by side.
fn propose(setup: Setup, take start: Draft, wanted: [Target]) -> List<Action> {
  var candidates: List<Candidate> = [Candidate { draft: start, cost: 0 }]
  for position, target in wanted {
    width = 48.ceil_div(wanted.size)
    var moves = List<Move>()
    for at, candidate in candidates {
      later = wanted[position + 1..]
      goal = Goal {
        target,
        flask_costs: flask_costs(setup, candidate.draft, later),
        route_count: width,
        takes_care: target.has_limit() and 3 * at < width,  // It's too slow for all of them.
      }

      for found in route.search(setup, candidate.draft, goal) {
        moves.push(Move { candidate: at, route: found, cost: candidate.cost + found.cost })
      }

      moves.push(Move { candidate: at, route: none, cost: candidate.cost + missed_target_cost })
    }

    moves.sort_by(move => move.cost)
    candidates = moves.first_items(width).map(move => {
      var draft = copy candidates[move.candidate].draft
      if move.route is some(found) { follow(edit draft, setup, found, target) }
      Candidate { draft, cost: move.cost }
    })
  }

  candidates[0].draft.steps
}

fn follow(edit draft: Draft, setup: Setup, found: Route, target: Target) {
  var number = found.source
  for dilution in found.dilutions { number = draft.dilute(setup, number, dilution) }
  draft.reserve(number, target)
}

// Keeping a flask is nearly as bad as a missed target, if it leaves a later one without any.
fn flask_costs(setup: Setup, draft: Draft, later: [Target]) -> List<F64> {
  homeless = count_homeless(setup, draft.usable_flasks, later)
  List.filled_by(setup.flasks.size, flask => {
    var left = copy draft.usable_flasks
    left[flask] -= 1
    if count_homeless(setup, left, later) > homeless { missed_target_cost / 2 } else { 0 }
  })
}

// Counts the targets that get no flask, if each takes the smallest that it fits.
fn count_homeless(setup: Setup, take counts: List<Int>, targets: [Target]) -> Int {
  by_size = List.filled_by(counts.size, at => at).sorted_by(at => setup.flasks[at].size_ml)
  var homeless = 0
  for target in targets {
    match by_size.first_where(
      at => counts[at] > 0 and setup.flasks[at].size_ml >= target.volume_ml
    ) {
      some(at) => counts[at] -= 1
      none => homeless += 1
    }
  }

  homeless
}
