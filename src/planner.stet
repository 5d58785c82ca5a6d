// Plans the steps that are left, by deciding which searches to make and choosing among their plans.
import ./assessment { Assessment, assess }
import ./bench { Action, Bench }
import ./plan { Plan, Room, rehearse_planned }
import ./ranking { fewest_missed, misses_fewer, reaches_all_targets_of, standards_used_up }
import ./search
import ./way { Way, ways_to_search }

// Reaches as many targets as it finds a way to. It keeps the standards that are on the bench,
// unless that would miss more.
pub fn plan(bench: Bench, room: Room = Room {}) -> Plan {
  claim result.is_fit_to_follow(bench, room)

  // A run that has had all of its transfers still takes readings, which needn't wait for a search.
  if bench.solutions.size > room.last_solution { return rehearse_planned(bench, []) }

  assessed = assess(bench)
  confirmed = assessed.confirmed()

  // A standard may hold the flask or the liquid that another target needs, and can be made again.
  // The unread ones go first.
  sparing =
    search_for(Aim { spared: confirmed, spared_at_first: assessed.unread() }, bench, assessed, room)
  if sparing.missed.is_empty() or confirmed.is_empty() { return sparing }
  remaking = search_for(Aim { spared: [] }, bench, assessed, room)
  if not misses_fewer(remaking, sparing) { return sparing }
  spare_more(remaking, bench, assessed, room)
}

// Having to use up one confirmed standard is no reason to use up the rest.
fn spare_more(take best: Plan, bench: Bench, assessed: Assessment, room: Room) -> Plan {
  proved require best.is_fit_to_follow(bench, room)
  claim result.is_fit_to_follow(bench, room)

  confirmed = assessed.confirmed()
  for standard in confirmed {
    lost = standards_used_up(best, bench, assessed)
    spared = confirmed.filter(it => it == standard or not lost.has(it))

    // Sparing them all has been tried.
    if not lost.has(standard) or spared == confirmed { continue }
    other = search_for(Aim { spared, may_miss: best.missed.size }, bench, assessed, room)
    if not misses_fewer(best, other) { best = other }
  }

  best
}

// What a plan is asked to do. Standards are given by their solutions' numbers.
data Aim {
  spared: List<Size>,
  spared_at_first: List<Size> = [],  // given up before a slower way is tried
  may_miss: Size = 0,                // a plan that misses no more targets than this ends the search
}

// `steps` is as the search gave them, and `plan` is what they come to on the real bench.
data Finding { way: Way, steps: List<Action>, plan: Plan }

// Searches in each way until one meets the aim. If none does, it returns the best plan.
fn search_for(aim: Aim, bench: Bench, assessed: Assessment, room: Room) -> Plan {
  claim result.is_fit_to_follow(bench, room)

  var to_spare: List<List<Size>> = [aim.spared + aim.spared_at_first]
  if not aim.spared_at_first.is_empty() { to_spare.push(aim.spared) }

  var findings = List<Finding>()
  for way in ways_to_search(bench) {
    for spared in to_spare {
      steps = search.plan_around(way.view_of(bench), assessed.sparing(spared), room).steps
      found = settle(bench, steps, room)
      if found.missed.size <= aim.may_miss { return found }
      findings.push(Finding { way, steps, plan: found })
    }
  }

  settle(bench, best_of(findings, bench, assessed, room).steps, room)
}

// Chooses among plans that all miss a target.
fn best_of(findings: [Finding], bench: Bench, assessed: Assessment, room: Room) -> Plan {
  plans = findings.map(it => it.plan)

  // Passing a plan over could have a confirmed standard used up for no gain.
  if not assessed.confirmed().is_empty() { return fewest_missed(plans) }

  // If the limits cost this plan nothing, it only gives way to one with all of its targets and
  // more.
  without_limits = best_without_limits(findings, bench, room)
  meets_limits = rehearse_planned(bench, without_limits.steps).missed == without_limits.missed
  if meets_limits {
    rivals = plans.filter(it => reaches_all_targets_of(it, without_limits))
    return fewest_missed([without_limits] + rivals)
  }

  // Otherwise a plan that was searched for under the limits wins a tie.
  under_limits = findings.filter(it => it.way.heeds_limits).map(it => it.plan)
  fewest_missed(under_limits + plans)
}

// Returns the plan that these searches would have given the run if it had no limits.
fn best_without_limits(findings: [Finding], bench: Bench, room: Room) -> Plan {
  bench_without_limits = Way.quick.view_of(bench)
  ignoring_limits = findings.filter(it => not it.way.heeds_limits)
  fewest_missed(ignoring_limits.map(it => settle(bench_without_limits, it.steps, room)))
}

// Makes a plan for this bench from steps that may have been found under other limits.
fn settle(bench: Bench, steps: [Action], room: Room) -> Plan {
  claim result.is_fit_to_follow(bench, room)

  rehearse_planned(bench, steps).within(bench, room).trimmed(bench, room)
}
