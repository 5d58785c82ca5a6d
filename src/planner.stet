// Plans the steps that are left, by deciding which searches to make and choosing among their plans.
import ./assessment { Assessment, assess }
import ./bench { Action, Bench }
import ./plan { Plan, Room, rehearse_planned }
import ./ranking { fewest_missed, misses_fewer, standards_used_up }
import ./search
import ./setup { Setup }

// Reaches as many targets as it finds a way to. It keeps the standards that are on the bench,
// unless that would miss more.
pub fn plan(bench: Bench, room: Room = Room {}) -> Plan {
  claim result.is_fit_to_follow(bench, room)

  // A run that has had all of its transfers still takes readings, which needn't wait for a search.
  if bench.solutions.size > room.last_solution { return rehearse_planned(bench, []) }

  assessed = assess(bench)
  standards = assessed.standards.filter_map(it => it)
  confirmed = assessed.confirmed()

  // A standard may hold the flask or the liquid that another target needs, and can be made again.
  // The unread ones go first.
  sparing = search(bench, assessed, [standards, confirmed], room)
  if sparing.missed.is_empty() or confirmed.is_empty() { return sparing }
  remaking = search(bench, assessed, [[]], room)
  if not misses_fewer(remaking, sparing) { return sparing }
  spare_more(remaking, bench, assessed, room)
}

// Having to use up one confirmed standard is no reason to use up the rest.
fn spare_more(take best: Plan, bench: Bench, assessed: Assessment, room: Room) -> Plan {
  proved require best.is_fit_to_follow(bench, room)
  claim result.is_fit_to_follow(bench, room)

  confirmed = assessed.confirmed()
  for standard in confirmed {
    lost = standards_used_up(best, bench, assessed)
    spared = confirmed.filter(it => it == standard or not lost.has(it))

    // Sparing them all has been tried.
    if not lost.has(standard) or spared == confirmed { continue }
    other = search(bench, assessed, [spared], room, may_miss: best.missed.size)
    if not misses_fewer(best, other) { best = other }
  }

  best
}

// A plan, and what its search would have given a run without limits, if it ignored them.
data Finding { plan: Plan, unlimited: Plan? }

// Searches in each way until it misses few enough targets. Each choice is some standards to spare.
fn search(
  bench: Bench,
  assessed: Assessment,
  take choices: List<List<Size>>,
  room: Room,
  may_miss: Size = 0,
) -> Plan {
  claim result.is_fit_to_follow(bench, room)

  free = bench.setup.without_limits()
  choices.dedup()
  var findings = List<Finding>()
  for way in ways_to_search(bench) {
    for spared in choices {
      steps =
        search.plan_around(bench.with_targets(way.targets), assessed.sparing(spared), room).steps
      found = settle(bench, steps, room)
      if found.missed.size <= may_miss { return found }

      unlimited: Plan? = if way == free or way == free.with_loose_limits() {
        settle(bench.with_targets(free.targets), steps, room)
      } else {
        none
      }

      findings.push(Finding { plan: found, unlimited })
    }
  }

  settle(bench, best_of(findings, bench, assessed).steps, room)
}

// A search without limits is the quickest. Limits make it try more, and lead it another way, so
// even ones that ask for nothing can gain a target or lose one.
fn ways_to_search(bench: Bench) -> List<Setup> {
  free = bench.setup.without_limits()
  var ways = List<Setup>()
  for way in [free, bench.setup, bench.setup.with_loose_limits()] { ways.push_unique(way) }

  // A new run tries all that it would without its limits, so that they cost it no target.
  if bench.solutions.size == 1 { ways.push_unique(free.with_loose_limits()) }
  ways
}

fn best_of(findings: [Finding], bench: Bench, assessed: Assessment) -> Plan {
  plans = findings.map(it => it.plan)

  // Passing a plan over could have a confirmed standard used up for no gain.
  if not assessed.confirmed().is_empty() { return fewest_missed(plans) }

  // If the limits have cost nothing so far, no target is traded for others.
  usual = fewest_missed(findings.filter_map(it => it.unlimited))
  if rehearse_planned(bench, usual.steps).missed == usual.missed {
    return fewest_missed([usual] + plans.filter(it => it.missed.all(at => usual.missed.has(at))))
  }

  heeding = findings.filter(it => it.unlimited is none).map(it => it.plan)
  fewest_missed(heeding + plans)
}

// Makes a plan for this bench from steps that may have been found under other limits.
fn settle(bench: Bench, steps: [Action], room: Room) -> Plan {
  claim result.is_fit_to_follow(bench, room)

  rehearse_planned(bench, steps).within(bench, room).trimmed(bench, room)
}
